// Finds out whether this run's minutes are still served, and whether another run's have replaced
// them.
import tasks
import ./host { DocumentHost }
import ./job { Job, now }
import ./ledger { Ledger }
import ./presence { Presence }
import ./progress { say }

shared port SharedChecks = Checks { begin, end, ended }
default SharedChecks = Checks {}

type Checks { is_under_way: Bool = false, count: Int = 0 }

// Returns false if one is already under way.
fn Checks.begin(edit self) -> Bool { not replace(edit @is_under_way, true) }

fn Checks.end(edit self) {
  @is_under_way = false
  @count += 1
}

fn Checks.ended(self) -> Int { @count }

const check_ended = tasks.Notify.new()

// Tasks that ask at the same time get one check between them. With one each, they could use up all
// the calls that the host allows.
pub fn share_check(job: Job) {
  ended_before = SharedChecks.ended()
  if SharedChecks.begin() {
    check_minutes(job)
    SharedChecks.end()
    check_ended.wake_all()
  } else {
    _ = check_ended.wait_until(forever, () => SharedChecks.ended() > ended_before)
  }
}

// A check that fails holds nothing back, so the caller goes by what the ledger already had.
pub fn check_minutes(job: Job) {
  try_check(job) catch _ {}
}

// Until the run's own minutes have been out, any others are an earlier run's.
pub fn try_check(job: Job) {
  claim after DocumentHost.served_minutes(_) returned some(digest) {
    Ledger.note_served(digest: digest) called
  }

  claim after DocumentHost.served_minutes(_) returned none { Presence.note_missing called }
  claim before Presence.note_missing(dated) { last now returned dated }

  claim before Presence.note_found(dated) {
    last DocumentHost.served_minutes returned some(_)
      and last now returned dated
      and after now returned _ { DocumentHost.served_minutes returned _ }
  }

  // Minutes can land while the reply is on its way back, so the check is dated from before it.
  claim before Ledger.note_served(digest, dated) {
    Ledger.has_published returned true
      and last DocumentHost.served_minutes returned some(digest)
      and last now returned dated
      and after now returned _ { DocumentHost.served_minutes returned _ }
  }

  if not Ledger.has_published() { return }

  began_at = now()
  digest = job.host.served_minutes() else {
    Presence.note_missing(began_at)
    return
  }

  Presence.note_found(began_at)
  was_superseded = Ledger.is_superseded()
  Ledger.note_served(digest, began_at)
  if not Ledger.is_superseded() { return }

  ledger.changed.wake_all()
  if not was_superseded {
    say("This run is superseded: other minutes replaced its own, so it won't send any again.")
  }
}
