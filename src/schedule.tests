fn ranks_to_nine(text: Str) -> List<Int> {
  var line = source.lines(text)[0]
  schedule = parse(edit line) else every_rank
  var ranks = List<Int>()
  for rank in 0..=9 {
    if schedule.includes(rank) { ranks.push(rank) }
    expect schedule.count_to(rank) == ranks.size
  }

  ranks
}

test "each form of schedule has its ranks, and counts them" {
  expect ranks_to_nine("gives") == [1, 2, 3, 4, 5, 6, 7, 8, 9]
  expect ranks_to_nine("at 7, 2:") == [2, 7]
  expect ranks_to_nine("every 3:") == [3, 6, 9]
  expect ranks_to_nine("every 3 from 1:") == [1, 4, 7]
  expect ranks_to_nine("from 8:") == [8, 9]
}

expect ranks_to_nine("at 2, 2:") fails source.SyntaxError { line: 1, message: "2 is listed twice" }
expect ranks_to_nine("at 2 gives") fails source.SyntaxError { .. }
expect ranks_to_nine("every 0:") fails source.SyntaxError { .. }
