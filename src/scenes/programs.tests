// Uploading, listing and deleting programs.
import server/scenarios { close, power_loss, set_disk_fault, start, wait, write_bytes }
import ../samples { joined, slot }
import ./helpers/office { expect_refused, queue, upload }
import ./helpers/shop { connect_mill, send, sign_in, with_server }

with scenarios

test "an uploaded program survives a power cut" {
  with_server(() => {
    expect upload("slot", "G21\nM30") == "OK 2"
    power_loss()
    start([])
    sign_in("after")
    expect send("after", "UPLOAD slot 5mm\nM30\nEND").starts_with("ERR exists")
  })
}

test "an upload that can't be saved is refused, and works later" {
  with_server(() => {
    set_disk_fault(:full)
    expect upload("slot", "M30").starts_with("ERR down")
    set_disk_fault(:ok)
    expect upload("slot", "M30") == "OK 1"
  })
}

test "a program with a bad line isn't saved, and its other lines aren't taken for commands" {
  with_server(() => {
    expect upload("slot", "G21\nG84 Z-1\nG74\nM30")
      == "ERR gcode line 2 has a code that the spool doesn't know: G84"
    expect upload("slot", "M30") == "OK 1"
  })
}

test "a program with anything but comments after a semicolon is refused, and isn't saved" {
  with_server(() => {
    for line in ["X40;G0 Z5;", "X40 ; across", ";X40", "X40; (across) Y5"] {
      expect_refused(slot.replace("X40", line), 4, naming: "semicolon")
    }

    expect send("ann", "PROGRAMS") == "OK 0"
  })
}

test "a line may end with semicolons and comments, which aren't sent" {
  with_server(() => {
    line = each("X40;", "X40 ;; (across)", "X40 (across; slowly)")
    queue("slot", slot.replace("X40", line))
    connect_mill("mill")
    expect send("mill", "READY 1").lines()[10] == "LINE 10 X40."
  })
}

test "a file that was cut short is refused where another begins, and isn't saved" {
  with_server(() => {
    expect_refused(each(joined, joined.replace("%\nO2", "O2")), 6)
    expect send("ann", "PROGRAMS") == "OK 0"
    expect upload("whole", "(bracket)\n%\nO1\nG21 T1 M6\nM30\n%\n%") == "OK 5"
  })
}

test "a line with a late O number is refused for its own fault first, if it has one" {
  with_server(() => {
    expect upload("alone", "O2 M30") == "OK 1"
    for (lines, explanation) in [
      ("O2 M30", "has a % or an O number before M2 or M30, so the program may have been cut short"),
      ("O7 M0\nM30", "has an O number beside M0 or M1"),
      ("O7 G84\nM30", "has a code that the spool doesn't know: G84"),
    ] {
      expect upload("part", "G21\n{lines}") == "ERR gcode line 2 {explanation}"
    }
  })
}

test "an upload that's cut off, or has too long a line, saves nothing" {
  with_server(() => {
    for name in ["bo", "cy"] { sign_in(name) }
    expect send("bo", "UPLOAD slot 5mm\nM30") == ""
    close("bo")
    expect send("cy", "UPLOAD slot 5mm\n({"a".repeat(1_023)})\nM30\nEND")
      .starts_with("ERR too_long")
    expect send("ann", "PROGRAMS") == "OK 0"
  })
}

test "an operator may pause for two minutes in the middle of an upload" {
  with_server(() => {
    expect send("ann", "UPLOAD slot 5mm\nG21") == ""
    wait(2m)
    expect send("ann", "M30\nEND") == "OK 2"
  })
}

test "wherever an operator pauses, they're disconnected after 15 minutes and no sooner" {
  with_server(() => {
    typed = "UPLOAD slot 5mm\nM30\nEND"
    at = each(0..=typed.size)
    expect write_bytes("ann", typed[..at], 1s).bytes().is_empty()
    if each(true, false) {
      wait(14m, jumps: 2)
      expect send("ann", typed[at..]) == "OK 1"
    } else {
      wait(16m, jumps: 2)
      expect write_bytes("ann", "", 1s).is_closed()
    }
  })
}

test "programs are listed in the order of their names, which may have 64 letters" {
  with_server(() => {
    for (name, clearance) in [("b", "5.50mm"), ("a.nc", ".25in"), ("B", "-1mm")] {
      expect upload(name, "M30", clearance) == "OK 1"
    }

    expect send("ann", "PROGRAMS").lines() == [
      "OK 3",
      "B lines=1 clearance=-1mm",
      "a.nc lines=1 clearance=0.25in",
      "b lines=1 clearance=5.5mm",
    ]
    expect upload("a".repeat(64), "M30") == "OK 1"
    expect send("ann", "UPLOAD {"a".repeat(65)} 5mm").starts_with("ERR bad ")
  })
}

test "a program can be deleted once no job needs it" {
  with_server(() => {
    expect send("ann", "UPLOAD slot 0.25in\nM30\nEND\nQUEUE slot mill") == "OK 1\nOK 1"
    expect send("ann", "PROGRAMS") == "OK 1\nslot lines=1 clearance=0.25in"
    expect send("ann", "DELETE slot").starts_with("ERR in_use")
    expect send("ann", "CANCEL 1\nDELETE slot\nPROGRAMS") == "OK\nOK\nOK 0"
  })
}
