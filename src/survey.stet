// Finds what other runs left on the host. The worker saves nothing, so it supposes that the last
// one was killed just as this one began, with calls still on their way.
import tasks
import ./host { DocumentHost, ListedFile, Trouble }
import ./job { Job, now, retrying }
import ./ledger { Ledger }

// How long to try for a listing after a reclassification. The new minutes wait meanwhile.
const relisting_limit = 20s

// Runs until it's canceled.
pub fn find_other_runs_files(job: Job) {
  _ = list_until_complete(job)
  while not tasks.is_canceled()
      and ledger.changed.wait_until(forever, () => Ledger.survey() is :incomplete(_)) {
    known = Ledger.reclassifications()
    was_listed =
      tasks.cancel_when(() => list_until_complete(job), () => { _ = tasks.sleep(relisting_limit) })
    if not was_listed and Ledger.reclassifications() == known { Ledger.abandon_survey() }
    ledger.changed.wake_all()
  }
}

// Lists the host's files until it has a listing from after earlier runs' calls have settled, and
// after the latest reclassification. Returns false if it was canceled.
fn list_until_complete(job: Job) -> Bool {
  loop {
    pause = try_listing(job) catch _ { return false }
    ledger.changed.wake_all()
    if Ledger.survey() is :complete { return true }
    if tasks.sleep(pause) is not :woke { return false }
  }
}

// Returns how long to wait before the next listing. It fails only if it was canceled.
fn try_listing(job: Job) -> Duration {
  // Noting a listing ends the supposing, so what it found has to be in the ledger by then.
  claim before Ledger.note_listing() { is_listing_recorded() }

  claim before Ledger.set_survey(survey) {
    survey is not :complete
      or (is_listing_recorded()
        and last have_earlier_calls_settled returned true
        and after have_earlier_calls_settled returned _ { DocumentHost.list returned _ })
  }

  // Each listing is noted as what it was.
  claim after DocumentHost.list(_) returned _ { Ledger.note_listing called }
  claim after DocumentHost.list(_) returned files { Ledger.note_leftovers(files: files) called }
  claim if succeeds {
    Ledger.note_listing called or Ledger.note_failed_listing called
  }

  claim before Ledger.note_failed_listing() { DocumentHost.list failed _ }

  known = Ledger.reclassifications()
  remained = Set.of(Ledger.leftovers())
  asked_at = now()
  has_settled = have_earlier_calls_settled()
  files = job.host.list() catch trouble {
    if tasks.is_canceled() { fail trouble }
    Ledger.set_survey(:incomplete(cant_list(trouble)))
    Ledger.note_failed_listing()
    Ledger.note_failed_relisting(asked_at)
    return max(job.poll, trouble.retry_after)
  }

  record_listed(files)
  Ledger.note_leftovers(files, remained)
  record_other_minutes(files, asked_at)
  Ledger.account_for_minutes(known)
  Ledger.account_for_repeats(known)
  Ledger.note_listing()
  if has_settled and Ledger.reclassifications() > known { return 0s }

  Ledger.set_survey(if has_settled { :complete } else { ledger.survey_under_way })
  job.poll
}

// A preview goes by what's on the host now.
pub fn list_without_settling(job: Job) {
  claim before Ledger.note_listing() { is_listing_recorded() }

  files = retrying(() => job.host.list()) catch trouble {
    fail Trouble { reason: cant_list(trouble) }
  }

  record_listed(files)
  Ledger.note_leftovers(files, remained: Set())
  Ledger.note_listing()
}

fn cant_list(trouble: Trouble) -> Text { "the host's files can't be listed: {trouble.reason}" }

fn record_listed(files: [ListedFile]) {
  // While an earlier run's uploads can land, a removal that began before the listing came could
  // have missed the file, so it mustn't count.
  claim before Ledger.record_file(_, _, dated) {
    now returned dated or Ledger.earlier_calls_settle_at returned dated
  }

  landed_by = min(now(), Ledger.earlier_calls_settle_at())
  for file in files { Ledger.record_file(file.name, file.items, landed_by) }
}

fn record_other_minutes(files: [ListedFile], asked_at: MonotonicTime) {
  file = files.first_where(listed => listed.name == host.minutes_name) else return
  if Ledger.is_superseded() and file.items.any(item => Ledger.is_confidential(item)) {
    Ledger.record_other_minutes(file.items, asked_at)
  }
}

spec fn is_listing_recorded() -> Bool {
  last DocumentHost.list returned files and every file in files {
    Ledger.record_file(name: file.name, items: file.items) called
  }
}

fn have_earlier_calls_settled() -> Bool {
  claim last now returned time
    and last Ledger.earlier_calls_settle_at returned settles_at
    and result == (time > settles_at)

  now() > Ledger.earlier_calls_settle_at()
}
