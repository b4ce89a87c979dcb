// These tests run the real main on a simulated network, disk and clock.
import tasks
import server/scenarios { power_loss, set_disk_fault, start, write_bytes }
import ./shop { send, shop_settings, sign_in }

with scenarios

// Starts the server, with an operator signed in on the connection "ann".
fn with_server(scenario: fn()) {
  scenarios.run(main, settings: shop_settings.map(setting => setting[..]), () => {
    sign_in("ann")
    scenario()
  })
}

// ## Signing in

test "without a good token, the connection is closed and nothing on it is run" {
  with_server(() => {
    for (greeting, word) in [
      ("OPERATOR guess", "denied"),
      ("OPERATOR", "sign_in"),
      ("", "sign_in"),
    ] {
      reply = write_bytes("stranger {greeting}", "{greeting}\nUPLOAD slot 5mm\nM30\nEND\n", 1s)
      expect reply.bytes().starts_with("ERR {word} ") and reply.is_closed()
    }

    expect send("ann", "UPLOAD slot 5mm\nM30\nEND") == "OK 1"
  })
}

test "a line that isn't a command closes the connection, and the lines after it aren't run" {
  with_server(() => {
    sign_in("stranger")
    reply = write_bytes("stranger", "HELLO\nUPLOAD slot 5mm\nM30\nEND\n", 1s)
    expect reply.bytes() == "ERR unknown there's no such command\n"
    expect reply.is_closed()
    expect send("ann", "UPLOAD slot 5mm\nM30\nEND") == "OK 1"
  })
}

// ## Programs

test "an uploaded program survives a power cut" {
  with_server(() => {
    expect send("ann", "UPLOAD slot 5mm\nG21\nM30\nEND") == "OK 2"
    power_loss()
    start([])
    sign_in("after")
    expect send("after", "UPLOAD slot 5mm\nM30\nEND").starts_with("ERR exists")
  })
}

test "an upload that can't be saved is refused, and works later" {
  with_server(() => {
    set_disk_fault(:full)
    expect send("ann", "UPLOAD slot 5mm\nM30\nEND").starts_with("ERR down")
    set_disk_fault(:ok)
    expect send("ann", "UPLOAD slot 5mm\nM30\nEND") == "OK 1"
  })
}

test "a program with a bad line isn't saved, and its other lines aren't taken for commands" {
  with_server(() => {
    expect send("ann", "UPLOAD slot 5mm\nG21\nG81 Z-1\nG82\nM30\nEND")
      == "ERR gcode line 2 has a code that the spool doesn't know"
    expect send("ann", "UPLOAD slot 5mm\nM30\nEND") == "OK 1"
  })
}

test "a program can be deleted once no job needs it" {
  with_server(() => {
    expect send("ann", "UPLOAD slot 0.25in\nM30\nEND\nQUEUE slot mill") == "OK 1\nOK 1"
    expect send("ann", "PROGRAMS") == "OK 1\nslot lines=1 clearance=0.25in"
    expect send("ann", "DELETE slot").starts_with("ERR in_use")
    expect send("ann", "CANCEL 1\nDELETE slot\nPROGRAMS") == "OK\nOK\nOK 0"
  })
}

// ## Queues

test "each machine has its own queue, in the order that its jobs were added" {
  with_server(() => {
    expect send("ann", "UPLOAD slot 5mm\nM30\nEND") == "OK 1"
    for id, machine in ["mill", "bridgeport", "mill", "mill"] {
      expect send("ann", "QUEUE slot {machine}") == "OK {id + 1}"
    }

    expect send("ann", "CANCEL 3") == "OK"
    expect send("ann", "JOBS mill").lines().map(line => line.cut_text(" machine").0)
      == ["OK 2", "1 queued", "4 queued"]
    expect send("ann", "STATUS 3").starts_with("OK 3 canceled machine=mill program=slot lines=1")
  })
}

test "a refused request is told why" {
  with_server(() => {
    expect send("ann", "UPLOAD slot 5mm\nM30\nEND\nQUEUE slot mill\nCANCEL 1") == "OK 1\nOK 1\nOK"
    for (request, word) in [
      ("UPLOAD slot", "bad"),
      ("UPLOAD a/b 5mm", "bad"),
      ("UPLOAD hole 5", "bad"),
      ("DELETE hole", "missing"),
      ("QUEUE hole mill", "missing"),
      ("QUEUE slot lathe", "missing"),
      ("JOBS lathe", "missing"),
      ("STATUS -1", "bad"),
      ("STATUS 99999999999999999999", "bad"),
      ("STATUS 2", "missing"),
      ("CANCEL 2", "missing"),
      ("CANCEL 1", "over"),
    ] {
      expect send("ann", request).starts_with("ERR {word} ")
    }
  })
}

test "a job is never left without its program, when one operator queues what another deletes" {
  with_server(() => {
    sign_in("bo")
    expect send("ann", "UPLOAD slot 5mm\nM30\nEND") == "OK 1"
    (queued, deleted) = simulate(only: [], () => {
      tasks.all(() => send("ann", "QUEUE slot mill"), () => send("bo", "DELETE slot"))
    })

    expect (queued == "OK 1") != (deleted == "OK")
  })
}
