test "comments and blank lines are left out, and the rest keep their numbers" {
  found = lines("\u{feff}one # note\r\n\n  # only a note\n\ttwo\n")
  expect found.map(line => (line.number, line.is_indented)) == [(1, false), (4, true)]
}

test "a line is read a piece at a time" {
  var line = lines("Pick Épée-Master,Hunter's_Eye >=12")[0]
  expect not line.eat("pic") and line.eat("pick")
  expect line.names("a name") == ["Épée-Master", "Hunter's_Eye"]
  expect line.end() fails SyntaxError {
    line: 1,
    message: "expected the end of the line, but found `>=12`",
  }

  line.symbol(">=")
  expect line.positive() == 12
  expect line.name("a name") fails SyntaxError { line: 1, message: "expected a name" }
}

test "a name can be in any script, with its marks and digits" {
  name = each("E\u{301}pe\u{301}e", "तलवार", "斬撃ー２", "ดาบใหญ่", "Меч-2", "Giant’s-Grip")
  var line = lines("{name}, Next")[0]
  expect line.names("a name") == [name, "Next"]
}

test "an invisible letter doesn't begin a name" {
  var line = lines("\u{3164}")[0]
  expect line.name("a name") fails SyntaxError {
    line: 1,
    message: "expected a name, but found `\u{3164}`, which begins with U+3164",
  }
}

test "a number out of range is refused" {
  text = each("0", "-1", "1000001", "99999999999999999999999", "3rd")
  var line = lines(text)[0]
  expect line.positive() fails SyntaxError {
    line: 1,
    message: "expected a number from 1 to 1000000, but found `{text}`",
  }
}

expect lines("fine\nred \u{1b}[31m") fails SyntaxError { line: 2, .. }
expect key("ÉPÉE") == key("e\u{301}pe\u{301}e")

const forms_of_i: List<Text> = ["I", "i", "İ", "ı"]
const other_letters: List<Text> = ["z", "Ş", "ß", "Ï", "ị", "ﬁ"]

// These go through, below and above a letter.
const marks: List<Text> = ["\u{334}", "\u{323}", "\u{345}", "\u{301}", "\u{307}"]

// An `i` has a form for each of two spellings.
type Piece = i(u8, u8) | other(u8)

test "a name is the same with any form of i, in any case, however it's composed" (
  pieces: List<Piece>,
) {
  var name = "", respelled = ""
  for piece in pieces {
    (choices, first, second) = match piece {
      :i(one, another) => (forms_of_i, one, another)
      :other(which) => (other_letters + marks, which, which)
    }

    name.add(choices[Int(first) % choices.size])
    respelled.add(choices[Int(second) % choices.size])
  }

  apart = unicode.nfd(respelled)
  for spelling in [
    respelled,
    apart,
    unicode.nfc(apart),
    unicode.lower(apart),
    unicode.upper(apart),
  ] {
    expect key(spelling) == key(name)
  }
}

test "the forms of i are one letter under any marks" {
  added = each(marks) + each(marks)
  expect key("K{each(forms_of_i)}{added}r") == key("ki{added}r")
}

test "other accents and dots still tell names apart" {
  names = "i í í\u{307} ï ị ii l is iş iz iż ie iė".words().list()
  expect Set.of(names.map(name => key(name))).size == names.size
}
