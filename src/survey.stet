// Finds what other runs left on the host. The worker saves nothing, so it supposes that the last
// one was killed just as this one began, with calls still on their way.
import tasks
import ./host { DocumentHost, ListedFile, Trouble }
import ./job { Job, now, retrying }
import ./ledger { Ledger }
import ./pacing

// How long to try for a listing after a reclassification. The new minutes wait meanwhile.
const relisting_limit = 20s

// How long to try for a follow-up, if the watch doesn't last longer.
const follow_up_limit = 20s

// Runs until it's canceled.
pub fn find_other_runs_files(job: Job) {
  _ = list_until_complete(job)
  loop {
    // The listings for a new reclassification also serve as any follow-up that's due meanwhile.
    tasks.cancel_when(
      () => follow_up(job),
      () => {
        _ = ledger.changed.wait_until(forever, () => Ledger.survey() is :incomplete(_))
      },
    )
    if tasks.is_canceled() { return }

    known = Ledger.reclassifications()
    was_listed =
      tasks.cancel_when(() => list_until_complete(job), () => { _ = tasks.sleep(relisting_limit) })
    if not was_listed and Ledger.reclassifications() == known { Ledger.abandon_survey() }
    ledger.changed.wake_all()
  }
}

// Lists the host's files once the settling time has passed since each reclassification. Runs until
// it's canceled.
fn follow_up(job: Job) {
  var pause = 0s
  while tasks.sleep(pause) is :woke
      and ledger.changed.wait_for_item(() => Ledger.awaited_follow_ups().first()) is :ok(due_at) {
    pause = due_at - now()
    if pause > 0s { continue }

    pause = try_listing(job) catch _ { return }
    ledger.changed.wake_all()
  }
}

// Once the watch is over, waits until the follow-ups have worked, or have been tried for long
// enough.
pub fn wait_for_follow_ups(job: Job) {
  while Ledger.awaited_follow_ups().last() is some(due_at) {
    time_left = due_at + follow_up_limit - now()
    has_moved =
      ledger.changed.wait_until(time_left, () => Ledger.awaited_follow_ups().last() != due_at)
    if tasks.is_canceled() { return }
    if not has_moved { Ledger.abandon_follow_ups() }
  }
}

// Lists the host's files until it has a listing from after earlier runs' calls have settled, and
// after the latest reclassification. Returns false if it was canceled.
fn list_until_complete(job: Job) -> Bool {
  loop {
    pause = try_listing(job) catch _ { return false }
    ledger.changed.wake_all()
    if Ledger.survey() is :complete { return true }
    if tasks.sleep(pause) is not :woke { return false }
  }
}

// Returns how long to wait before the next listing. It fails only if it was canceled.
fn try_listing(job: Job) -> Duration {
  // Noting a listing ends the supposing, so what it found has to be in the ledger by then.
  claim before Ledger.note_listing() { is_listing_recorded() }

  claim before Ledger.set_survey(survey) {
    survey is not :complete
      or (is_listing_recorded()
        and last have_earlier_calls_settled returned true
        and after have_earlier_calls_settled returned _ { DocumentHost.list returned _ })
  }

  // A follow-up is a listing that was asked for a whole settling time after its reclassification.
  claim before Ledger.note_follow_up(files, dated) {
    last DocumentHost.list returned files
      and last now returned dated
      and after now returned _ { DocumentHost.list returned _ }
  }

  // Each listing is noted as what it was.
  claim after DocumentHost.list(_) returned _ { Ledger.note_listing called }
  claim after DocumentHost.list(_) returned files { Ledger.note_leftovers(files: files) called }
  claim if succeeds {
    Ledger.note_listing called or Ledger.note_failed_listing called
  }

  claim before Ledger.note_failed_listing() { DocumentHost.list failed _ }

  known = Ledger.reclassifications()
  remained = Set.of(Ledger.remaining_leftovers())
  has_settled = have_earlier_calls_settled()
  is_just_follow_up = Ledger.survey() is not :incomplete(_)
  asked_at = now()
  files = job.host.list() catch trouble {
    if tasks.is_canceled() { fail trouble }
    Ledger.note_failed_listing()
    Ledger.note_failed_follow_up(cant_list(trouble))
    if not is_just_follow_up {
      Ledger.set_survey(:incomplete(cant_list(trouble)))
      Ledger.note_failed_relisting(asked_at)
    }

    if not trouble.is_busy() { return next_pause(job, asked_at) }

    pacing.reserve(:high, trouble.retry_after)
    return trouble.retry_after
  }

  removals_count_from = Ledger.removals_count_from(asked_at)
  Ledger.note_follow_up(files, asked_at)
  record_listed(files, removals_count_from)
  Ledger.note_leftovers(files, remained)
  record_other_minutes(files, asked_at)
  Ledger.account_for_minutes(known)
  Ledger.account_for_repeats(known)
  Ledger.note_listing()
  if has_settled and Ledger.reclassifications() > known { return 0s }

  Ledger.set_survey(if has_settled { :complete } else { ledger.survey_under_way })
  next_pause(job, asked_at)
}

// It's a poll, unless a follow-up that wasn't due at `asked_at` is due sooner.
fn next_pause(job: Job, asked_at: MonotonicTime) -> Duration {
  due_at = Ledger.awaited_follow_ups().first_where(due_at => due_at > asked_at) else return job.poll
  min(job.poll, due_at - now())
}

// A preview goes by what's on the host now.
pub fn list_without_settling(job: Job) {
  claim before Ledger.note_listing() { is_listing_recorded() }

  files = retrying(() => job.host.list()) catch trouble {
    fail Trouble { reason: cant_list(trouble) }
  }

  record_listed(files, MonotonicTime.distant_past())
  Ledger.note_leftovers(files, remained: Set())
  Ledger.note_listing()
}

fn cant_list(trouble: Trouble) -> Text { "the host's files can't be listed: {trouble.reason}" }

fn record_listed(files: [ListedFile], removals_count_from: MonotonicTime) {
  // While an earlier run's uploads can land, a removal that began before the listing came could
  // have missed the file, so it mustn't count.
  claim before Ledger.record_listed_file(_, dated) {
    last now returned time
      and last Ledger.earlier_calls_settle_at returned settles_at
      and dated >= min(time, settles_at)
  }

  landed_by = max(min(now(), Ledger.earlier_calls_settle_at()), removals_count_from - 1us)
  for file in files { Ledger.record_listed_file(file, landed_by) }
}

fn record_other_minutes(files: [ListedFile], asked_at: MonotonicTime) {
  file = files.first_where(listed => listed.name == host.minutes_name) else return
  if Ledger.is_superseded() and file.items.any(item => Ledger.is_confidential(item)) {
    Ledger.record_other_minutes(file.items, asked_at)
  }
}

spec fn is_listing_recorded() -> Bool {
  last DocumentHost.list returned files
    and every file in files { Ledger.record_listed_file(listed: file) called }
}

fn have_earlier_calls_settled() -> Bool {
  claim last now returned time
    and last Ledger.earlier_calls_settle_at returned settles_at
    and result == (time > settles_at)

  now() > Ledger.earlier_calls_settle_at()
}
