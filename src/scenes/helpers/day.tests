// Plays a mill and the office against the real server, and checks each reply against a plain model
// of the queue. Jobs 1 and 2 are the mill's, with the programs "slot" and "face".
import server/scenarios { kill, start }
import ./shop { connect_mill, receive, send, sign_in }

type Id = Int where 1 <= it <= 2

pub type Event = next | ready(Id) | finish | stop | crash | approve(Id) | hold(Id) | cancel(Id)

type Stage = queued | running | interrupted | approved | done | canceled

pub type Day {
  stages: List<Stage> = [:queued, :queued],
  runs: List<Int> = [0, 0],
  named: Id? = none,  // by the mill's latest READY, until that job is begun or over
  connections: Int = 0,
  operator: Text = "ann",
}

pub fn Day.begin() -> Day {
  var day = Day {}
  day.reconnect()
  day
}

pub fn Day.perform(edit self, event: Event) {
  match event {
    :next if @running() is not none => @refuse("NEXT", "order")
    :next => {
      job = if @oldest() is some(id) { "{id} {program(id)}" } else { "none" }
      expect send(@mill(), "NEXT") == "NEXT {job}"
    }
    :ready(id) => @ready(id)
    :finish => {
      id = @running() else return
      expect send(@mill(), "RECEIVED 12\nEXECUTED 12") == "DONE {id}"
      @stages[id - 1] = :done
    }
    :stop => {
      expect send(@mill(), "STOP") == "STOPPED"
      @reconnect()
    }
    :crash => {
      kill()
      start([])
      @reconnect()
      @operator = "operator {@connections}"
      sign_in(@operator)
    }
    :approve(id) => {
      refusal = if @stages[id - 1] is :interrupted | :approved { "" } else { "not_held" }
      @ask("APPROVE {id} {@runs[id - 1]} 1", refusal, id, :approved)
    }
    :hold(id) => @ask("HOLD {id}", hold_refusal(@stages[id - 1]), id, :interrupted)
    :cancel(id) => @ask("CANCEL {id}", cancel_refusal(@stages[id - 1]), id, :canceled)
  }

  for index, stage in @stages {
    status = send(@operator, "STATUS {index + 1}")
    expect status.starts_with("OK {index + 1} {stage.name} ")
    expect status.contains(" runs={@runs[index]} ")
    expect status.ends_with(" line=1") == (stage is :approved)
  }
}

table hold_refusal(stage: Stage) -> Str {
  :interrupted or :approved => ""
  :queued                   => "not_held"
  :running                  => "running"
  :done or :canceled        => "over"
}

table cancel_refusal(stage: Stage) -> Str {
  :running           => "running"
  :done or :canceled => "over"
  else               => ""
}

fn program(id: Id) -> Str {
  if id == 1 { "slot" } else { "face" }
}

fn Day.mill(self) -> Text { "mill {@connections}" }
fn Day.running(self) -> Id? { try @stages.find(:running) + 1 }

fn Day.oldest(self) -> Id? {
  try @stages.find_where(stage => stage is not :done | :canceled) + 1
}

fn Day.reconnect(edit self) {
  if @running() is some(id) { @stages[id - 1] = :interrupted }
  @named = none
  @connections += 1
  connect_mill(@mill())
}

fn Day.refuse(edit self, report: Str, word: Str) {
  expect send(@mill(), report).starts_with("ERR {word} ")
  @reconnect()
}

fn Day.ready(edit self, id: Id) {
  if @running() is not none { return @refuse("READY {id}", "order") }
  if @oldest() is some(oldest) and id > oldest and @stages[id - 1] is :queued {
    return @refuse("READY {id}", "not_next")
  }

  was_waiting = @named == id
  @named = id
  told = send(@mill(), "READY {id}")
  if @stages[id - 1] is :interrupted and not was_waiting {
    expect told == "WAIT {id}"
  } else {
    @hear(told)
  }
}

// Sends an operator's request, which moves the job to `stage` unless there's a refusal.
fn Day.ask(edit self, request: Str, refusal: Str, id: Id, stage: Stage) {
  reply = send(@operator, request)
  if refusal.is_empty() {
    expect reply == "OK"
    @stages[id - 1] = stage
  } else {
    expect reply.starts_with("ERR {refusal} ")
  }

  @hear(receive(@mill()))
}

// The mill only ever hears of the job that it named.
fn Day.hear(edit self, told: Str) {
  id = @named else {
    expect told == ""
    return
  }

  if @stages[id - 1] is not :interrupted { @named = none }
  match @stages[id - 1] {
    :interrupted => expect told == ""
    :done => expect told == "DONE {id}"
    :canceled => expect told == "CANCELED {id}"
    else => {
      expect told.starts_with("JOB {id} {program(id)} from=1 ") and told.contains(" T{id} M6\n")
      @stages[id - 1] = :running
      @runs[id - 1] += 1
    }
  }
}
