// Shares out a host that limits its rate. A call that it refuses is repeated when it says, and the
// less urgent calls that it has refused stay away until that one has had its turn. Nothing waits
// here unless it has been refused.
import tasks

// The most urgent comes first.
pub type Priority =
  | high    // the minutes and their removal, a listing, and the last attempt at any other call
  | medium  // the withdrawal of attachments
  | low     // the removal of leftovers

// How long the host is kept free once a refused call is due again.
const turn = 1s

// A call that's always refused mustn't hold the others up for good.
const longest_deferral = 5s

shared port Turns = Reservations { reserve, taken_until }
default Turns = Reservations {}

type Reservations { ends: Map<Priority, MonotonicTime> = Map() }

fn Reservations.reserve(edit self, priority: Priority, until: MonotonicTime) {
  @ends[priority] = max(@ends.get(priority) else until, until)
}

// When the turns of the more urgent calls are over.
fn Reservations.taken_until(self, priority: Priority) -> MonotonicTime {
  ahead = Priority.all.filter(other => Int(other) < Int(priority))
  ahead.filter_map(other => @ends.get(other)).max() else MonotonicTime.distant_past()
}

// Takes note that a refused call will be repeated after `pause`.
pub fn reserve(priority: Priority, pause: Duration) {
  Turns.reserve(priority, Clock.monotonic() + pause + turn)
}

// Waits out a refusal, and then the turns of the more urgent calls.
pub fn wait_for_turn(priority: Priority, pause: Duration) {
  reserve(priority, pause)
  latest = Clock.monotonic() + pause + longest_deferral
  var left = pause
  while left > 0s and tasks.sleep(left) is :woke {
    left = min(Turns.taken_until(priority), latest) - Clock.monotonic()
  }
}
