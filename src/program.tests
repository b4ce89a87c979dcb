import ./samples { bracket, read }

test "lines keep their numbers, and nothing is kept after the end" {
  expect read("%\n(slot)\ng21\nM30\n\n%").lines.value == ["", "", "G21", "M30"]
}

test "a flaw names its line" {
  expect read("") fails Flaw { line: 1, .. }
  expect read("G21\nT1 M6") fails Flaw { line: 3, .. }
  expect read("G21\n\nG0 X1\nM30") fails Flaw { line: 3, .. }
  expect read("G21\nM30\n\nG20") fails Flaw { line: 2, .. }
}

test "a flaw after the end names its own line" {
  expect read("G21\nM30\n%\n\n#") fails Flaw { line: 5, .. }
}

test "wherever an unreadable line is, the refusal names it" {
  var lines = "%\n{bracket}\n\n(the end)\n%".lines()
  at = each(0..=lines.size)
  lines.insert(at, "#")
  expect read(lines.join("\n")) fails Flaw(flaw) and flaw.line == at + 1
}

test "a height needs its units" {
  for text in ["5mm", "0.25in", "-12.5mm"] { expect Height.read(text)?.text() == text }
  for text in ["5", "mm", "5cm", "5mmin", "10000mm", "0.00001in"] {
    expect Height.read(text) is none
  }
}
