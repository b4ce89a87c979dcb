// Adding jobs to the queues, listing them and canceling them.
import tasks
import server/scenarios { kill, start }
import ../samples { slot }
import ./helpers/office { queue, upload }
import ./helpers/prompt_mill { Run }
import ./helpers/shop { connect_mill, send, sign_in, with_server }

with scenarios

test "each machine has its own queue, in the order that its jobs were added" {
  with_server(() => {
    expect upload("slot", "M30") == "OK 1"
    for id, machine in ["mill", "bridgeport", "mill", "mill"] {
      expect send("ann", "QUEUE slot {machine}") == "OK {id + 1}"
    }

    expect send("ann", "CANCEL 3") == "OK"
    expect send("ann", "JOBS mill").lines().map(line => line.cut_text(" machine").0)
      == ["OK 2", "1 queued", "4 queued"]
    expect send("ann", "STATUS 3").starts_with("OK 3 canceled machine=mill program=slot lines=1")
  })
}

test "a finished job stays as it was, though its program's name is used again" {
  with_server(() => {
    queue("slot", slot)
    Run.begin(1).finish()
    expect send("ann", "DELETE slot") == "OK"
    queue("slot", "M30", id: 2)

    kill()
    start([])
    sign_in("after")
    expect send("after", "STATUS 1")
      == "OK 1 done machine=mill program=slot lines=6 runs=1 received=6 executed=6"
    expect send("after", "STATUS 2").starts_with("OK 2 queued machine=mill program=slot lines=1 ")
    expect send("after", "QUEUE slot mill") == "OK 3"
    connect_mill("again")
    expect send("again", "READY 1") == "DONE 1"
  })
}

test "a refused request is told why" {
  with_server(() => {
    expect send("ann", "UPLOAD slot 5mm\nM30\nEND\nQUEUE slot mill\nCANCEL 1") == "OK 1\nOK 1\nOK"
    for (request, word) in [
      ("UPLOAD slot", "bad"),
      ("UPLOAD a/b 5mm", "bad"),
      ("UPLOAD hole 5", "bad"),
      ("DELETE hole", "missing"),
      ("QUEUE hole mill", "missing"),
      ("QUEUE slot lathe", "missing"),
      ("JOBS lathe", "missing"),
      ("STATUS -1", "bad"),
      ("STATUS 99999999999999999999", "bad"),
      ("STATUS 2", "missing"),
      ("CANCEL 2", "missing"),
      ("CANCEL 1", "over"),
    ] {
      expect send("ann", request).starts_with("ERR {word} ")
    }
  })
}

test "a job is never left without its program, when one operator queues what another deletes" {
  with_server(() => {
    sign_in("bo")
    expect upload("slot", "M30") == "OK 1"
    (queued, deleted) = simulate(only: [], () => {
      tasks.all(() => send("ann", "QUEUE slot mill"), () => send("bo", "DELETE slot"))
    })

    expect (queued == "OK 1") != (deleted == "OK")
  })
}
