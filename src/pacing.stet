// Shares out a host that limits its rate. A call that it refuses is repeated when it says, and the
// less urgent calls that it has refused stay away until that one has had its turn. Nothing waits
// here unless it has been refused.
import tasks

// The most urgent comes first. What the minutes wait for, such as a listing, goes with them.
pub type Lane = minutes | attachments | leftovers

// How long the host is kept free once a refused call is due again.
const turn = 1s

// A call that's always refused mustn't hold the others up for good.
const longest_deferral = 5s

shared port Turns = Reservations { reserve, taken_until }
default Turns = Reservations {}

type Reservations { ends: Map<Lane, MonotonicTime> = Map() }

fn Reservations.reserve(edit self, lane: Lane, until: MonotonicTime) {
  @ends[lane] = max(@ends.get(lane) else until, until)
}

// When the turns of the lanes ahead of this one are over.
fn Reservations.taken_until(self, lane: Lane) -> MonotonicTime {
  ahead = Lane.all.filter(other => Int(other) < Int(lane))
  ahead.filter_map(other => @ends.get(other)).max() else MonotonicTime.distant_past()
}

// Takes note that a refused call will be repeated after `pause`.
pub fn reserve(lane: Lane, pause: Duration) {
  Turns.reserve(lane, Clock.monotonic() + pause + turn)
}

// Waits out a refusal, and then the turns of the more urgent lanes.
pub fn wait_for_turn(lane: Lane, pause: Duration) {
  reserve(lane, pause)
  latest = Clock.monotonic() + pause + longest_deferral
  var left = pause
  while left > 0s and tasks.sleep(left) is :woke {
    left = min(Turns.taken_until(lane), latest) - Clock.monotonic()
  }
}
