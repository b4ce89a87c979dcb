// Whole jobs and whole days, with generated reports, interruptions and requests.
import server/scenarios
import ./helpers/day { Day, Event }
import ./helpers/openings { with_slot_and_face, with_two_brackets }
import ./helpers/rehearsal { Aside, Mishap, Rehearsal, Step }
import ./helpers/shop { status }

with scenarios

fn rehearse(steps: [Step]) {
  with_two_brackets(() => {
    var play = Rehearsal.begin()
    for step in steps { play.perform(step) }
    play.finish()
    expect status(1) == "done received=20 executed=20"
    expect status(2) == "queued received=0 executed=0"
  })
}

type Steps = List<Step> where it.size <= 24
type Rounds = Int where 0 <= it <= 8

// Random steps seldom get far into the program, so some rounds of steady cutting come first.
test "whatever a mill reports and however it's interrupted, it cuts the same part" (
  rounds: Rounds,
  steps: Steps,
) {
  rehearse(cutting(rounds) + steps)
}

fn cutting(rounds: Int) -> List<Step> {
  round: List<Step> = [:execute(9), :report_space]
  List.filled(rounds, round).flat_map(steps => steps)
}

test "a job that's interrupted again and again, further on each time, cuts the same part" {
  mishap: List<Step> = [:overrun, :interrupt(each(Mishap.all), 0, 6, [])]
  rehearse(cutting(3) + mishap + cutting(4) + mishap + cutting(1) + mishap + cutting(5) + mishap)
}

test "whatever a mill says while it waits, a restart sends all that it has room for, and no more" {
  choices: List<Aside> = [:ready, :space(0), :space(4)]
  asides = [choices[each(0..3)], choices[each(0..3)]]
  restart: List<Step> = [:interrupt(:stop, 0, 6, asides)]
  rehearse(cutting(3) + restart)
}

type Events = List<Event> where it.size <= 16

// Random events seldom leave a mill waiting, so most days begin that way.
test "whatever a mill and the office do in turn, it's fed just the job that it last named" (
  events: Events,
) {
  opening: List<Event> =
    each([], [:ready(1), :stop, :ready(1)], [:ready(1), :finish, :ready(2), :stop, :ready(2)])

  with_slot_and_face(() => {
    var today = Day.begin()
    for event in opening + events { today.perform(event) }
  })
}
