// Works out a character's stats and skills, and says where each point came from.
import ./ranks { Ranks }
import ./ruleset { AbilityId, Bonus, Number, NumberId, Pool, Ruleset }
import ./source { Amount }

// One character's accepted starting scores, each of which replaces its stat's base.
pub type Scores = Map<NumberId, Amount>

// A number's parts. Those in `counted` add up to `total`.
pub data Breakdown { total: Int, counted: List<Part>, outdone: List<Outdone> }

pub data Part { amount: Int, origin: Origin }

pub type Origin =
  | base
  | start
  | ranks
  | stat(NumberId)
  | modifier(NumberId, Int)  // of a stat with that total
  | bonus(Grant)
  | over_cap  // takes off what the other parts come to beyond the cap

pub data Grant { source: AbilityId, type_name: Text?, each: Int, times: Int }

// A bonus that doesn't count, since `by` gives one of the same type that's at least as large.
pub data Outdone { part: Part, by: AbilityId }

spec fn worth(bonus: Bonus, ranks: Ranks) -> Int {
  claim result >= 0

  bonus.amount * bonus.when.count_to(ranks.of(bonus.source))
}

spec fn largest_worth(bonuses: [Bonus], ranks: Ranks) -> Int {
  claim result >= 0
  claim every bonus in bonuses { worth(bonus, ranks) <= result }
  claim bonuses.size == 0 or any bonus in bonuses { worth(bonus, ranks) == result }

  last = bonuses.last() else return 0
  max(largest_worth(bonuses[..bonuses.size - 1], ranks), worth(last, ranks))
}

spec fn pool_worth(pool: Pool, ranks: Ranks) -> Int {
  if pool.stacks {
    pool.bonuses.sum(bonus => worth(bonus, ranks))
  } else {
    largest_worth(pool.bonuses, ranks)
  }
}

spec fn own_worth(rules: Ruleset, scores: Scores, ranks: Ranks, id: NumberId) -> Int {
  number = rules.numbers.get(Int(id)) else return 0
  own_ranks = if number.skill is some(skill) { ranks.of(skill) } else { 0 }
  first = scores.get(id) else number.base
  first + own_ranks + number.pools.list.sum(pool => pool_worth(pool, ranks))
}

spec fn held_to_cap(number: Number, amount: Int) -> Int {
  if number.cap is some(cap) and amount > cap { cap } else { amount }
}

// What a stat is worth to a number that adds it: its modifier if it has one, or else its total.
spec fn added_worth(rules: Ruleset, scores: Scores, ranks: Ranks, id: NumberId) -> Int {
  stat = rules.numbers.get(Int(id)) else return 0
  stat_total = held_to_cap(stat, own_worth(rules, scores, ranks, id))
  modifier = stat.modifier else return stat_total
  (stat_total - modifier.from).floor_div(modifier.per)
}

// A number's starting score or else its base, its ranks, the stats that it adds, every bonus that
// stacks, and the largest bonus of each type that doesn't.
spec fn uncapped_worth(rules: Ruleset, scores: Scores, ranks: Ranks, id: NumberId) -> Int {
  number = rules.numbers.get(Int(id)) else return 0
  own_worth(rules, scores, ranks, id)
    + number.adds.sum(added => added_worth(rules, scores, ranks, added))
}

// What a number should come to.
pub spec fn due_total(rules: Ruleset, scores: Scores, ranks: Ranks, id: NumberId) -> Int {
  number = rules.numbers.get(Int(id)) else return 0
  held_to_cap(number, uncapped_worth(rules, scores, ranks, id))
}

spec fn is_above_cap(rules: Ruleset, id: NumberId, amount: Int) -> Bool {
  rules.numbers.get(Int(id)) is some(number) and number.cap is some(cap) and amount > cap
}

// The part gives an added stat a total that's above that stat's cap.
spec fn overstates(rules: Ruleset, part: Part) -> Bool {
  match part.origin {
    :stat(id) => is_above_cap(rules, id, part.amount)
    :modifier(id, stat_total) => is_above_cap(rules, id, stat_total)
    else => false
  }
}

spec fn sum_of_parts(parts: [Part]) -> Int { parts.sum(part => part.amount) }

spec fn has_type(part: Part, type_name: Text?) -> Bool {
  part.origin is :bonus(grant) and grant.type_name == type_name
}

// What these parts credit to the pool's type is what the pool is worth, in at most one part unless
// it stacks.
spec fn credits_fairly(parts: [Part], pool: Pool, ranks: Ranks) -> Bool {
  credited = parts.filter(part => has_type(part, pool.type_name))
  sum_of_parts(credited) == pool_worth(pool, ranks) and (pool.stacks or credited.size <= 1)
}

// A bonus grows by its amount at each rank in its schedule.
fn size_of(bonus: Bonus, ranks: Ranks) -> Int {
  claim result == worth(bonus, ranks)

  bonus.amount * bonus.when.count_to(ranks.of(bonus.source))
}

fn pool_total(pool: Pool, ranks: Ranks) -> Int {
  claim result == pool_worth(pool, ranks)

  var sum = 0
  for at, bonus in pool.bonuses {
    invariant sum
      == if pool.stacks {
        pool.bonuses[..at].sum(each => worth(each, ranks))
      } else {
        largest_worth(pool.bonuses[..at], ranks)
      }

    size = size_of(bonus, ranks)
    sum = if pool.stacks { sum + size } else { max(sum, size) }
  }

  sum
}

// This is asked for every total, so a character with no scores is spared the lookup.
fn score_for(scores: Scores, id: NumberId) -> Amount? {
  if scores.is_empty() { none } else { scores.get(id) }
}

fn first_part(rules: Ruleset, scores: Scores, id: NumberId) -> Part {
  score = score_for(scores, id) else return Part { amount: rules.numbers[id].base, origin: :base }
  Part { amount: score, origin: :start }
}

fn skill_ranks(number: Number, ranks: Ranks) -> Size {
  if number.skill is some(skill) { ranks.of(skill) } else { 0 }
}

// All of a number but the stats that it adds, before any cap. It's inline for the speed of settling
// many suspended ranks.
inline fn own_total(rules: Ruleset, scores: Scores, ranks: Ranks, id: NumberId) -> Int {
  claim result == own_worth(rules, scores, ranks, id)

  number = rules.numbers[id]
  (score_for(scores, id) else number.base)
    + skill_ranks(number, ranks)
    + number.pools.list.sum(pool => pool_total(pool, ranks))
}

// The total of a stat that's added to another number, and so adds none itself.
fn added_total(rules: Ruleset, scores: Scores, ranks: Ranks, id: NumberId) -> Int {
  claim if rules.numbers[id].adds.is_empty() { result == due_total(rules, scores, ranks, id) }

  rules.numbers[id].capped(own_total(rules, scores, ranks, id))
}

// What a stat gives to a number that adds it.
fn added_amount(rules: Ruleset, scores: Scores, ranks: Ranks, id: NumberId) -> Int {
  claim result == added_worth(rules, scores, ranks, id)

  stat_total = added_total(rules, scores, ranks, id)
  if rules.numbers[id].modifier is some(modifier) { modifier.of(stat_total) } else { stat_total }
}

fn added_part(rules: Ruleset, scores: Scores, ranks: Ranks, id: NumberId) -> Part {
  amount = added_amount(rules, scores, ranks, id)
  if rules.numbers[id].modifier is none { return Part { amount, origin: :stat(id) } }
  Part { amount, origin: :modifier(id, added_total(rules, scores, ranks, id)) }
}

fn uncapped_total(rules: Ruleset, scores: Scores, ranks: Ranks, id: NumberId) -> Int {
  claim result == uncapped_worth(rules, scores, ranks, id)

  own_total(rules, scores, ranks, id)
    + rules.numbers[id].adds.sum(added => added_amount(rules, scores, ranks, added))
}

// No total is stored anywhere, so a bonus that was outdone counts again as soon as it's the
// largest, and one that was over the cap as soon as there's room.
pub fn total(rules: Ruleset, scores: Scores, ranks: Ranks, id: NumberId) -> Int {
  claim result == due_total(rules, scores, ranks, id)
  claim not is_above_cap(rules, id, result)

  rules.numbers[id].capped(uncapped_total(rules, scores, ranks, id))
}

pub fn explain(rules: Ruleset, scores: Scores, ranks: Ranks, id: NumberId) -> Breakdown {
  claim result.total == due_total(rules, scores, ranks, id)
  claim result.counted.sum(part => part.amount) == result.total

  // In the whole explanation, a type that doesn't stack counts once, and for its largest bonus.
  claim every pool in rules.numbers[id].pools.list { credits_fairly(result.counted, pool, ranks) }

  // Neither this number nor a stat that it adds is shown above its cap.
  claim not is_above_cap(rules, id, result.total)
  claim every part in result.counted { not overstates(rules, part) }

  // The cap is mentioned just if it's exceeded.
  claim result.counted.any(part => part.origin is :over_cap)
    == is_above_cap(rules, id, uncapped_worth(rules, scores, ranks, id))

  number = rules.numbers[id]
  var counted = List<Part>(), outdone = List<Outdone>()
  add_part(edit counted, first_part(rules, scores, id))
  add_part(edit counted, Part { amount: skill_ranks(number, ranks), origin: :ranks })
  spec after_ranks = sum_of_parts(counted)
  for at, added in number.adds {
    invariant sum_of_parts(counted)
      == after_ranks + number.adds[..at].sum(each => added_worth(rules, scores, ranks, each))

    // No bonus has been credited yet.
    invariant every part in counted { part.origin is not :bonus(_) }

    add_part(edit counted, added_part(rules, scores, ranks, added))
  }

  spec after_stats = sum_of_parts(counted)
  for at, pool in number.pools.list {
    invariant sum_of_parts(counted)
      == after_stats + number.pools.list[..at].sum(each => pool_worth(each, ranks))

    // The pools so far are credited fairly, and the rest not at all.
    invariant every done in number.pools.list[..at] { credits_fairly(counted, done, ranks) }
    invariant every later in number.pools.list[at..] {
      every part in counted { not has_type(part, later.type_name) }
    }

    spec before = counted
    explain_pool(pool, ranks, edit counted, edit outdone)
    prove counted == before + counted[before.size..]
    prove credits_fairly(counted, pool, ranks) by {
      only_own_type_counts(before, counted[before.size..], pool, pool, ranks)
    }

    prove every done in number.pools.list[..at] { credits_fairly(counted, done, ranks) } by {
      only_own_type_counts(before, counted[before.size..], pool, done, ranks)
    }
  }

  uncapped = uncapped_total(rules, scores, ranks, id)
  capped = number.capped(uncapped)
  add_part(edit counted, Part { amount: capped - uncapped, origin: :over_cap })
  Breakdown { total: capped, counted, outdone }
}

fn add_part(edit parts: List<Part>, take part: Part) {
  if part.amount != 0 { parts.push(part) }
}

fn explain_pool(pool: Pool, ranks: Ranks, edit counted: List<Part>, edit outdone: List<Outdone>) {
  claim sum_of_parts(counted) == sum_of_parts(old counted) + pool_worth(pool, ranks)

  // Two bonuses of a type that doesn't stack are never both credited.
  claim pool.stacks or counted.size <= (old counted).size + 1
  claim (old counted).is_prefix_of(counted)
  claim every part in counted[(old counted).size..] { has_type(part, pool.type_name) }

  if pool.stacks {
    for at, bonus in pool.bonuses {
      invariant sum_of_parts(counted)
        == sum_of_parts(old counted) + pool.bonuses[..at].sum(each => worth(each, ranks))
      invariant (old counted).is_prefix_of(counted)
      invariant every part in counted[(old counted).size..] { has_type(part, pool.type_name) }

      add_part(edit counted, part_for(pool, bonus, ranks))
    }

    return
  }

  // In a tie, the first in the ruleset counts.
  largest = pool_total(pool, ranks)
  winner = pool.bonuses.find_where(bonus => size_of(bonus, ranks) == largest) else return
  add_part(edit counted, part_for(pool, pool.bonuses[winner], ranks))
  for index, bonus in pool.bonuses {
    if index != winner and size_of(bonus, ranks) > 0 {
      outdone.push(Outdone { part: part_for(pool, bonus, ranks), by: pool.bonuses[winner].source })
    }
  }
}

fn part_for(pool: Pool, bonus: Bonus, ranks: Ranks) -> Part {
  times = bonus.when.count_to(ranks.of(bonus.source))
  grant = Grant { source: bonus.source, type_name: pool.type_name, each: bonus.amount, times }
  Part { amount: size_of(bonus, ranks), origin: :bonus(grant) }
}

proof fn only_own_type_counts(
  earlier: [Part],
  added: [Part],
  source: Pool,
  pool: Pool,
  ranks: Ranks,
) {
  require every part in added { has_type(part, source.type_name) }
  claim if pool.type_name != source.type_name and credits_fairly(earlier, pool, ranks) {
    credits_fairly(earlier + added, pool, ranks)
  }

  claim if pool.type_name == source.type_name
      and every part in earlier { not has_type(part, pool.type_name) } {
    (earlier + added).filter(part => has_type(part, pool.type_name)) == added
  }
}

// Gaining ranks never lowers a number.
pub proof fn total_only_grows(
  rules: Ruleset,
  scores: Scores,
  fewer: Ranks,
  more: Ranks,
  id: NumberId,
) {
  require fewer.is_within(more)
  claim due_total(rules, scores, fewer, id) <= due_total(rules, scores, more, id)

  own_only_grows(rules, scores, fewer, more, id)
}

proof fn own_only_grows(rules: Ruleset, scores: Scores, fewer: Ranks, more: Ranks, id: NumberId) {
  require fewer.is_within(more)
  claim own_worth(rules, scores, fewer, id) <= own_worth(rules, scores, more, id)

  if rules.numbers.get(Int(id)) is some(number) {
    prove every pool in number.pools.list { pool_worth(pool, fewer) <= pool_worth(pool, more) } by {
      pool_only_grows(pool, fewer, more)
    }
  }
}

proof fn pool_only_grows(pool: Pool, fewer: Ranks, more: Ranks) {
  require fewer.is_within(more)
  claim pool_worth(pool, fewer) <= pool_worth(pool, more)

  prove every bonus in pool.bonuses { worth(bonus, fewer) <= worth(bonus, more) }
}
