// Finds what earlier runs left on the host. The worker saves nothing, so it supposes that the last
// one was killed just as this one began, with calls still on their way.
import tasks
import ./job { Job }
import ./ledger { Ledger }

// Lists the host's files until it has a listing from after those calls have settled.
pub fn find_earlier_files(job: Job) {
  settles_at = Clock.monotonic() + job.settle
  var presumed = Set<Text>(), has_listing = false
  loop {
    began_at = Clock.monotonic()
    var pause = job.poll
    {
      record_listing(job)
      has_listing = true
      if began_at > settles_at { Ledger.set_survey(:complete) }
    } catch trouble {
      if tasks.is_canceled() { return }
      Ledger.set_survey(:incomplete("the host's files can't be listed: {trouble.reason}"))
      if not has_listing { presume_uploaded(job, edit presumed, settles_at) }
      pause = max(pause, trouble.retry_after)
    }

    ledger.changed.wake_all()
    if Ledger.survey() is :complete or tasks.sleep(pause) is not :woke { return }
  }
}

fn record_listing(job: Job) {
  for file in job.host.list() { Ledger.record_file(file.name, file.items, Clock.monotonic()) }
  Ledger.set_survey(ledger.survey_under_way)
}

// With no listing, a confidential item's attachments are withdrawn in case they're there. That's
// done once for each item, or their removal would never stay confirmed.
fn presume_uploaded(job: Job, edit presumed: Set<Text>, settles_at: MonotonicTime) {
  for item in job.packet.items {
    if Ledger.is_confidential(item.id) and presumed.add(item.id) {
      for file in item.files() {
        Ledger.record_file(file.hosted_name(), [item.id], settles_at)
      }
    }
  }
}
