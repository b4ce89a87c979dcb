import ./samples { bracket, read }

test "lines keep their numbers, and nothing is kept after the end" {
  expect read("%\n(slot)\ng21\nM30\n\n%").lines.value == ["", "", "G21", "M30"]
}

test "a flaw names its line" {
  expect read("") fails Flaw { line: 1, .. }
  expect read("G21\nT1 M6") fails Flaw { line: 3, .. }
  expect read("G21\n\nG0 X1\nM30") fails Flaw { line: 3, .. }
  expect read("G21\nM30\n\nG20") fails Flaw { line: 2, .. }
}

test "a flaw after the end names its own line" {
  expect read("G21\nM30\n%\n\n#") fails Flaw { line: 5, .. }
}

test "wherever an unreadable line is, the refusal names it" {
  var lines = "%\n{bracket}\n\n(the end)\n%".lines()
  at = each(0..=lines.size)
  lines.insert(at, "#")
  expect read(lines.join("\n")) fails Flaw(flaw) and flaw.line == at + 1
}

table Line      | written: Str     | has_word: Bool | begins_file: Bool {
  blank         | ""               | false          | false
  remark        | "(O1 is 50%);"   | false          | false
  tape_mark     | " % "            | false          | true
  number        | "O1"             | true           | true
  number_second | "(part) o2 (of)" | true           | true
  number_and_go | "O3 G21"         | true           | true
  label         | "N5"             | true           | false
  code          | "G21"            | true           | false
}

test "whatever a file begins with, it's refused just where a second one begins before its end" {
  count = Line.all.size
  for number in 0..count.pow(4) {
    lines = List.filled_by(4, place => Line.all[number / count.pow(place) % count])
    source = lines.map(line => line.written).join("\n") + "\nM30\n%\nO9\n%"
    first_word = lines.find_where(line => line.has_word) else lines.size - 1
    match lines[first_word + 1..].find_where(line => line.begins_file) {
      some(later) => expect read(source) fails Flaw(flaw) and flaw.line == first_word + later + 2
      none => expect read(source).lines.size == 5
    }
  }
}

test "wherever a file is cut short after its first word, no whole file can finish it" {
  whole = "{each("%\nO1", "%", "O1")}\n{bracket}\n%".lines()
  for kept in 3..whole.size - 1 {
    expect read((whole[..kept] + whole).join("\n")) fails Flaw(flaw) and flaw.line == kept + 1
  }
}

test "a height needs its units" {
  for text in ["5mm", "0.25in", "-12.5mm"] { expect Height.read(text)?.text() == text }
  for text in ["5", "mm", "5cm", "5mmin", "10000mm", "0.00001in"] {
    expect Height.read(text) is none
  }
}
