// The situations that many tests begin in. Each of these starts the server, as `with_server` does.
import ../../samples { bracket, slot }
import ./office { queue }
import ./prompt_mill { Run }
import ./shop { connect_mill, send, with_server }

// `bracket` is queued twice for "mill", as jobs 1 and 2.
pub fn with_two_brackets(scenario: fn()) {
  with_server(() => {
    queue("bracket", bracket)
    expect send("ann", "QUEUE bracket mill") == "OK 2"
    scenario()
  })
}

// The first of those was interrupted after line 12, and its mill waits on the connection "again".
pub fn with_waiting_mill(scenario: fn()) {
  with_two_brackets(() => {
    Run.begin(1).confirm_through(12)
    connect_mill("again")
    expect send("again", "READY 1") == "WAIT 1"
    scenario()
  })
}

// "slot" and "face" are queued for "mill", as jobs 1 and 2. They differ only in their tools.
pub fn with_slot_and_face(scenario: fn()) {
  with_server(() => {
    queue("slot", slot)
    queue("face", slot.replace("T1", "T2"), id: 2)
    scenario()
  })
}

pub const untouched_face =
  "OK 2 queued machine=mill program=face lines=6 runs=0 received=0 executed=0"

// The slot was stopped after line 3, and "mill" has connected again but isn't yet ready.
pub fn with_stopped_slot(scenario: fn()) {
  with_slot_and_face(() => {
    Run.begin(1).stop_after(3)
    connect_mill("mill", 256)
    scenario()
  })
}

// The slot's restart at line 3 has been approved too.
pub fn with_approved_slot(scenario: fn()) {
  with_stopped_slot(() => {
    expect send("ann", "APPROVE 1 1 3") == "OK"
    scenario()
  })
}
