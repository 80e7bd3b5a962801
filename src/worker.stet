// One run from start to finish. Publishing is in the foreground, and withdrawing goes on beside it.
import tasks
import ./host
import ./job { Job }
import ./ledger { Ledger }
import ./publishing
import ./report { Exposure, Report }
import ./uploads
import ./withdrawing

pub fn run(job: Job) -> Report {
  problem = tasks.cancel_when(
    () => {
      outcome = publish(job)
      wind_down(job)
      outcome
    },
    () => {
      _ = tasks.all(
        () => withdrawing.watch_agenda(job),
        () => withdrawing.remove_exposed_files(job),
      )
    },
  )

  withheld = job.packet.items.map(item => Text(item.id)).filter(id => Ledger.is_confidential(id))
  Report { minutes: state_of_minutes(job, problem), withheld, exposed: exposures(job) }
}

// Returns what kept the minutes from being published, if anything did.
fn publish(job: Job) -> Text? {
  publishing.publish_and_watch(job, uploads.upload_all(job)) catch trouble { return trouble.reason }

  none
}

// Every upload has ended by now, so the ledger has all the files that this run may have stored.
fn wind_down(job: Job) {
  _ = withdrawing.wait_until(job, () => Ledger.exposed().is_empty())
}

// The minutes may have been withdrawn while the run was winding down.
fn state_of_minutes(job: Job, problem: Text?) -> report.Minutes {
  link = job.host.link(host.minutes_name)
  may_be_up = Ledger.may_be_hosted(host.minutes_name) and not Ledger.is_exposed(host.minutes_name)
  if may_be_up and problem is none { return :published(link) }

  reason = problem else "an item in the minutes became confidential as the run was ending"
  if may_be_up { :uncertain(link, reason) } else { :unpublished(reason) }
}

fn exposures(job: Job) -> List<Exposure> {
  files = Ledger.files()
  Ledger.exposed().sorted().map(name => Exposure {
    link: job.host.link(name),
    items: files[name].items.filter(item => Ledger.is_confidential(item)),
    reason: files[name].problem else "there wasn't time to confirm that it's gone for good",
  })
}
