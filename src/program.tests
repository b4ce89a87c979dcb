fn read(source: Str) -> Program {
  var draft = Draft()
  for line in source.lines() { draft.add(line) }
  draft.finish()
}

test "lines keep their numbers, and nothing is kept after the end" {
  expect read("%\n(slot)\ng21\nM30\n\n%").lines.value == ["", "", "G21", "M30"]
}

test "a flaw names its line" {
  expect read("") fails Flaw { line: 1, .. }
  expect read("G21\nT1 M6") fails Flaw { line: 3, .. }
  expect read("G21\n\nG0 X1\nM30") fails Flaw { line: 3, .. }
  expect read("G21\nM30\n\nG20") fails Flaw { line: 2, .. }
}
