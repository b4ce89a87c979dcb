import ./samples { bracket, read }

fn restart_lines(source: Str, clearance: Str) -> List<Int> {
  sample = read(source, clearance)
  List.filled_by(sample.lines.size, done => find(sample, done + 1).line)
}

test "a restart goes back to the last line that begins with the tool raised" {
  expect restart_lines(bracket, "5mm")
    == [1, 1, 1, 1, 1, 6, 6, 6, 9, 10, 10, 10, 10, 10, 10, 10, 10, 18, 18, 20]
}

test "heights in different units are compared exactly" {
  expect restart_lines(bracket, "5.08mm")[17] == 18
  expect restart_lines(bracket, "5.0801mm")[17] == 1
  expect restart_lines(bracket, "0.1968in")[5] == 6
  expect restart_lines(bracket, "0.1969in")[5] == 1
}

test "a program that never rises to its clearance restarts from the beginning" {
  expect restart_lines(bracket, "2in").all(line => line == 1)
}

test "a restart isn't made while an arc is in force" {
  helix = "G21\nT1 M6\nG0 X0 Y0 Z5\nG1 Z-1 F50\nG3 Z6 I4\nG0 X9\nM2"
  expect restart_lines(helix, "5mm") == [1, 1, 1, 4, 4, 4, 7]
}
