// One run from start to finish. Publishing is in the foreground, and withdrawing goes on beside it.
import tasks
import ./host
import ./job { Job }
import ./ledger { Ledger }
import ./publishing
import ./report { Exposure, Report }
import ./uploads
import ./withdrawing

pub fn run(job: Job) -> Report {
  minutes = tasks.cancel_when(
    () => {
      outcome = publish(job)
      wind_down(job)
      outcome
    },
    () => {
      _ = tasks.all(
        () => withdrawing.watch_agenda(job),
        () => withdrawing.remove_exposed_files(job),
      )
    },
  )

  withheld = job.packet.items.map(item => Text(item.id)).filter(id => Ledger.is_confidential(id))
  Report { minutes, withheld, exposed: exposures(job) }
}

fn publish(job: Job) -> report.Minutes {
  publishing.publish(job, uploads.upload_all(job)) catch trouble {
    return :unfinished(trouble.reason)
  }

  :published(job.host.link(host.minutes_name))
}

// Every upload has ended by now, so the ledger has all the files that this run may have stored.
fn wind_down(job: Job) {
  _ = withdrawing.wait_until(job, () => Ledger.exposed().is_empty())
}

fn exposures(job: Job) -> List<Exposure> {
  files = Ledger.files()
  Ledger.exposed().sorted().map(name => Exposure {
    link: job.host.link(name),
    items: files[name].items.filter(item => Ledger.is_confidential(item)),
    reason: files[name].problem else "there wasn't time to confirm that it's gone for good",
  })
}
