// Finds out whether another run's minutes have replaced this run's.
import tasks
import ./host { DocumentHost }
import ./job { Job, now }
import ./ledger { Ledger }
import ./progress { say }

// Runs until it's canceled. It has a task of its own, so a slow host can't delay a look at the
// agenda.
pub fn watch_minutes(job: Job) {
  while tasks.sleep(job.poll) is :woke { check_minutes(job) }
}

// Until the run's own minutes have been out, any others are an earlier run's.
pub fn check_minutes(job: Job) {
  claim after DocumentHost.served_minutes(_) returned digest {
    Ledger.note_served(digest: digest) called
  }

  // Minutes can land while the reply is on its way back, so the check is dated from before it.
  claim before Ledger.note_served(digest, dated) {
    Ledger.has_published returned true
      and last DocumentHost.served_minutes returned digest
      and last now returned dated
      and after now returned _ { DocumentHost.served_minutes returned _ }
  }

  if not Ledger.has_published() { return }

  began_at = now()
  digest = job.host.served_minutes() catch _ { return }
  was_superseded = Ledger.is_superseded()
  Ledger.note_served(digest, began_at)
  if not Ledger.is_superseded() { return }

  ledger.changed.wake_all()
  if not was_superseded {
    say("This run is superseded: other minutes replaced its own, so it won't send any again.")
  }
}
