// Programs that drill holes with canned cycles.
import server/scenarios
import ../model_mill { mill_after }
import ../samples { plate, plate_with }
import ./helpers/office { ask_offer, expect_refused, queue, upload }
import ./helpers/prompt_mill { Run }
import ./helpers/shop { send, with_server }

with scenarios

const plate_holes: List<Text> = [
  "X10 Y10 Z-8", "X20 Y10 Z-8", "X30 Y10 Z-4", "X40 Y10 Z-4", "X40 Y20 Z-4", "X40 Y30 Z-4",
  "X40 Y40 Z-4", "X35 Y40 Z-4",
]

test "cycles are sent a line for a line, and the mill drills the program's holes" {
  with_server(() => {
    queue("plate", plate)
    run = Run.begin(1)
    expect run.lines[8] == "G98 G83 X10. Y10. Z-8. R2. Q3. F100."
      and run.lines[12] == "G91 G98 Y10. L3"
    mill = mill_after(run.lines)
    expect mill.holes == plate_holes and mill.cuts.size == 8
    expect mill.position() == "X35 Y40 Z20"
  })
}

test "a cycle's code with no X or Y drills where the tool is" {
  with_server(() => {
    queue("plate", plate_with(4, "G81 Z-9 R2"))
    run = Run.begin(1)
    expect mill_after(run.lines[..10]).holes == ["X10 Y10 Z-8", "X10 Y10 Z-9"]
  })
}

test "a program begins in G98 on a mill that was left in G99, and P is sent with no point" {
  with_server(() => {
    queue("plate", plate_with(3, "G82 X10 Y10 Z-8 R2 P200 F100\nG4 P500"))
    run = Run.begin(1)
    expect run.lines[8..10] == ["G82 X10. Y10. Z-8. R2. P200 F100.", "G4 P500"]
    expect mill_after(run.lines[..9]).position() == "X10 Y10 Z10"
  })
}

test "a line that can't begin a cycle is refused by its number" {
  with_server(() => {
    for line in [
      "G81 X10 Z-8 F100",
      "G83 X10 Z-8 R2 F100",
      "G81 X10 Z-8 R2 Q3 F100",
      "G81 X10 Z2 R2 F100",
      "G81 X10 Z-8 R11 F100",
      "G81 X10 Z-8 R2",
      "G91 G81 X10 Z-8 R2 F100",
      "G0 G81 X10 Z-8 R2 F100",
      "X10 L1",
    ] {
      expect_refused(plate_with(3, line), 3)
    }

    expect upload("plate", plate_with(3, "G84 X10 Z-8 R2 F100"))
      == "ERR gcode line 3 has a code that the spool doesn't know: G84"
  })
}

test "a line that can't be in a cycle is refused by its number" {
  with_server(() => {
    for line in [
      "Z-9", "X20 Q0", "X20 L2", "G91 X10 Z-1", "G91 X5000 L2", "T2 M6", "G91 G28 Z0", "G55 X20",
      "G4 P1.", "G4 P500 Y1",
    ] {
      expect_refused(plate_with(4, line), 4)
    }
  })
}

test "a restart between two holes restores the cycle, and drills only the holes that are left" {
  with_server(() => {
    queue("plate", plate)
    Run.begin(1).stop_after(4)
    offer = ask_offer("OFFER 1")
    expect offer.heading == "OK 12 run=1 line=5 executed=4"
    mill = mill_after(offer.preamble)
    expect mill.cuts == [] and mill.position() == "X20 Y10 Z10"
    expect mill.in_force("distance retract cycle Z R Q F motion")
      == "G90 G98 G83 Z-8. R2. Q3. F100. G0"
    expect mill.starting_height == mill.at[2]

    earlier = ask_offer("OFFER 1 4")
    expect earlier.heading.contains(" line=4 ")
    expect mill_after(earlier.preamble).position() == "X10 Y10 Z10"
    expect mill_after(Run.restart(5, offer.preamble).lines).holes == plate_holes[2..]
  })
}

test "a restart at a lower R is neither offered nor approved, even above the clearance" {
  with_server(() => {
    queue("plate", plate, each("5mm", "1mm"))
    Run.begin(1).stop_after(6)
    expect ask_offer("OFFER 1").heading == "OK 12 run=1 line=5 executed=6"
    for line in [6, 7] {
      expect send("ann", "APPROVE 1 1 {line}").starts_with("ERR not_raised")
    }
  })
}

test "a restart is made in G99 where R is the starting height" {
  with_server(() => {
    queue("plate", plate.replace("R2", "R10"))
    Run.begin(1).stop_after(6)
    offer = ask_offer("OFFER 1")
    expect offer.heading == "OK 12 run=1 line=7 executed=6"
    expect mill_after(offer.preamble).in_force("retract") == "G99"
    expect mill_after(Run.restart(7, offer.preamble).lines).holes == plate_holes[4..]
  })
}

test "no restart is made in a cycle that starts below the clearance" {
  with_server(() => {
    queue("plate", plate, "15mm")
    (done, line, size) = each((8, 1, 6), (9, 10, 10))
    Run.begin(1).stop_after(done)
    offer = ask_offer("OFFER 1")
    expect offer.heading == "OK {size} run=1 line={line} executed={done}"
    expect mill_after(offer.preamble).in_force("cycle retract") == "G80 G98"
  })
}

test "a restart after repeated steps has the position, G91 and the values that were last given" {
  with_server(() => {
    queue("plate", plate)
    Run.begin(1).stop_after(7)
    offer = ask_offer("OFFER 1")
    expect offer.heading == "OK 12 run=1 line=8 executed=7"
    mill = mill_after(offer.preamble)
    expect mill.position() == "X40 Y40 Z10"
    expect mill.in_force("distance retract Z R") == "G91 G98 Z-4. R2."
    expect mill_after(Run.restart(8, offer.preamble).lines).holes == ["X35 Y40 Z-4"]
  })
}

test "a restart after a dwell or L0 has the cycle's own P, and the tool where it was left" {
  with_server(() => {
    (line, position, retract) = each(
      ("G4 P500", "X10 Y10 Z10", "G98"),
      ("G4 X1.5", "X10 Y10 Z10", "G98"),
      ("G99 X20 L0", "X20 Y10 Z10", "G99"),
    )
    queue("plate", plate_with(3, "G82 X10 Y10 Z-8 R2 P200 F100\n{line}"))
    run = Run.begin(1)
    expect mill_after(run.lines[..10]).holes == ["X10 Y10 Z-8"]
    run.stop_after(4)
    offer = ask_offer("OFFER 1")
    expect offer.heading == "OK 12 run=1 line=5 executed=4"
    mill = mill_after(offer.preamble)
    expect mill.position() == position and mill.in_force("cycle P retract") == "G82 P200 {retract}"
  })
}
