import ./samples { bracket, plate, plate_with, read }

fn restart_lines(source: Str, clearance: Str) -> List<Int> {
  sample = read(source, clearance)
  List.filled_by(sample.lines.size, done => find(sample, done + 1).line)
}

test "a restart goes back to the last line that begins with the tool raised" {
  expect restart_lines(bracket, "5mm")
    == [1, 1, 1, 1, 1, 6, 6, 6, 9, 10, 10, 10, 10, 10, 10, 10, 10, 18, 18, 20]
}

test "heights in different units are compared exactly" {
  expect restart_lines(bracket, "5.08mm")[17] == 18
  expect restart_lines(bracket, "5.0801mm")[17] == 1
  expect restart_lines(bracket, "0.1968in")[5] == 6
  expect restart_lines(bracket, "0.1969in")[5] == 1
}

test "a program that never rises to its clearance restarts from the beginning" {
  expect restart_lines(bracket, "2in").all(line => line == 1)
}

test "a restart isn't made while an arc is in force" {
  helix = "G21\nT1 M6\nG0 X0 Y0 Z5\nG1 Z-1 F50\nG3 Z6 I4\nG0 X9\nM2"
  expect restart_lines(helix, "5mm") == [1, 1, 1, 4, 4, 4, 7]
}

test "inside a cycle, a restart is made at the starting height, and never at a lower R" {
  expect restart_lines(plate, each("5mm", "1mm")) == [1, 1, 3, 4, 5, 5, 5, 8, 9, 10]
  expect restart_lines(plate.replace("R2", "R10"), "5mm") == [1, 1, 3, 4, 5, 6, 7, 8, 9, 10]
  expect restart_lines(plate, "15mm") == [1, 1, 1, 1, 1, 1, 1, 1, 1, 10]
}

test "once a cycle has ended at R, only the clearance counts" {
  ended = plate_with(6, "G80\nM8\nM9")
  expect restart_lines(ended, "2mm")[5..7] == [5, 7]
  expect restart_lines(ended, "3mm")[5..7] == [5, 5]
}

test "a restart isn't made while G80 would bring back an arc" {
  holes = "G21 T1 M6\nG0 X0 Y0 Z5 F50\nG2 I4\nG81 Z-1 R1\nX5\nG80\nG0\nM2"
  expect restart_lines(holes, "5mm") == [1, 1, 3, 3, 3, 3, 3, 8]
}

test "a restart is made at M0 with the spindle and the coolant on, and after it with both off" {
  paused = read("G21 T1 M6\nG0 X0 Y0 Z5 S900 M3\nM8\nM0\nM30")
  (at, past) = (find(paused, 4), find(paused, 5))
  expect at.line == 4 and at.settings.spindle == :forward and at.settings.coolant == :on
  expect past.line == 5 and past.settings.spindle == :stopped and past.settings.coolant == :off
}

test "after M1, a restart goes back to it until the spindle and the coolant are known again" {
  for (before, later, lines) in [
    ("M5 M9", "X1\nX2", [5, 6, 7]),
    ("M3 M9", "X1\nM3", [4, 4, 7]),
    ("M5 M8", "M3\nM9", [4, 4, 7]),
    ("M4 M8", "M5\nM8", [4, 4, 7]),
    ("M3 M8", "M8\nS500", [4, 4, 4]),
    ("M3 M8", "M1\nM0", [4, 4, 7]),
    ("M3 M9", "M6\nX0 Y0 Z5", [4, 4, 7]),
    ("M3 M8", "M6\nX0 Y0 Z5 M3", [4, 4, 4]),
  ] {
    source = "G21 T1 M6\nG0 X0 Y0 Z5 S900\n{before}\nM1\n{later}\nM30"
    expect restart_lines(source, "5mm")[4..] == lines
  }
}
