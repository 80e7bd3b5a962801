// Finds what earlier runs left on the host. The worker saves nothing, so it supposes that the last
// one was killed just as this one began, with calls still on their way.
import tasks
import ./job { Job }
import ./ledger { Ledger }

// Lists the host's files until it has a listing from after those calls have settled.
pub fn find_earlier_files(job: Job) {
  loop {
    began_at = Clock.monotonic()
    var pause = job.poll
    {
      record_listing(job)
      if began_at > Ledger.earlier_calls_settle_at() { Ledger.set_survey(:complete) }
    } catch trouble {
      if tasks.is_canceled() { return }
      Ledger.set_survey(:incomplete("the host's files can't be listed: {trouble.reason}"))
      Ledger.note_failed_listing()
      pause = max(pause, trouble.retry_after)
    }

    ledger.changed.wake_all()
    if Ledger.survey() is :complete or tasks.sleep(pause) is not :woke { return }
  }
}

fn record_listing(job: Job) {
  for file in job.host.list() { Ledger.record_file(file.name, file.items, Clock.monotonic()) }
  Ledger.note_listing()
  Ledger.set_survey(ledger.survey_under_way)
}
