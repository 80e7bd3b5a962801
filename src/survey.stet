// Lists the host, to find what other runs have put there. ledger/listings.stet says what a survey
// and a follow-up are. The worker saves nothing, so it supposes that the last run was killed just
// as this one began, with calls still on their way.
import tasks
import ./host { DocumentHost, Trouble }
import ./job { Job, now, retrying }
import ./ledger { Ledger }
import ./ledger/listings { Request, Verdict }
import ./pacing

// How long to try for a survey after the first. The new minutes wait meanwhile.
const later_survey_limit = 20s

// How long to try for a follow-up, if the watch doesn't last longer.
const follow_up_limit = 20s

// Runs until it's canceled.
pub fn find_other_runs_files(job: Job) {
  _ = complete_survey(job)
  loop {
    // A new survey's listings also serve as any follow-up that's due meanwhile.
    tasks.cancel_when(
      () => follow_up(job),
      () => {
        _ = ledger.changed.wait_until(forever, () => Ledger.survey() is :incomplete(_))
      },
    )
    if tasks.is_canceled() { return }

    survey_again(job)
  }
}

// ## Surveys

// A reclassification that comes meanwhile gets the whole time again.
fn survey_again(job: Job) {
  count_before = Ledger.reclassifications()
  is_complete =
    tasks.cancel_when(() => complete_survey(job), () => { _ = tasks.sleep(later_survey_limit) })
  if not is_complete and Ledger.reclassifications() == count_before { Ledger.abandon_survey() }
  ledger.changed.wake_all()
}

// Lists the host's files until it has a listing from after earlier runs' calls have settled, and
// after the latest reclassification. Returns false if it was canceled.
fn complete_survey(job: Job) -> Bool {
  loop {
    pause = try_survey(job) catch _ { return false }
    ledger.changed.wake_all()
    if Ledger.survey() is :complete { return true }
    if tasks.sleep(pause) is not :woke { return false }
  }
}

// Returns how long to wait before the next listing. It fails only if it was canceled.
fn try_survey(job: Job) -> Duration {
  claim before list(_, dated) { last now returned dated }
  claim if succeeds {
    Ledger.note_listing called or Ledger.note_failed_survey called
  }

  claim before Ledger.note_failed_survey(_, _) { DocumentHost.list failed _ }

  asked_at = now()
  verdict = list(job, asked_at) catch trouble {
    if tasks.is_canceled() { fail trouble }
    Ledger.note_failed_survey(cant_list(trouble), asked_at)
    return pause_after_failure(job, trouble, asked_at)
  }

  if verdict is :outdated { 0s } else { next_pause(job, asked_at) }
}

// ## Follow-ups

// Lists the host's files as each follow-up falls due. Runs until it's canceled.
fn follow_up(job: Job) {
  var pause = 0s
  while tasks.sleep(pause) is :woke
      and ledger.changed.wait_for_item(() => Ledger.awaited_follow_ups().first()) is :ok(due_at) {
    pause = due_at - now()
    if pause > 0s { continue }

    pause = try_follow_up(job) catch _ { return }
    ledger.changed.wake_all()
  }
}

// Returns how long to wait before the next listing. It fails only if it was canceled.
fn try_follow_up(job: Job) -> Duration {
  claim before list(_, dated) { last now returned dated }
  claim if succeeds {
    Ledger.note_listing called or Ledger.note_failed_follow_up called
  }

  claim before Ledger.note_failed_follow_up(_) { DocumentHost.list failed _ }

  asked_at = now()
  _ = list(job, asked_at) catch trouble {
    if tasks.is_canceled() { fail trouble }
    Ledger.note_failed_follow_up(cant_list(trouble))
    return pause_after_failure(job, trouble, asked_at)
  }

  next_pause(job, asked_at)
}

// Once the watch is over, waits until the follow-ups have worked, or have been tried for long
// enough.
pub fn wait_for_follow_ups() {
  while Ledger.awaited_follow_ups().last() is some(due_at) {
    time_left = due_at + follow_up_limit - now()
    has_moved =
      ledger.changed.wait_until(time_left, () => Ledger.awaited_follow_ups().last() != due_at)
    if tasks.is_canceled() { return }
    if not has_moved { Ledger.abandon_follow_ups() }
  }
}

// ## Any listing

// A preview goes by what's on the host now.
pub fn list_without_settling(job: Job) {
  claim before list(_, dated) { last now returned dated }

  _ = retrying(() => list(job, now())) catch trouble { fail Trouble { reason: cant_list(trouble) } }
}

// Asks for one listing, and records it if it works.
fn list(job: Job, asked_at: MonotonicTime) -> Verdict {
  claim after DocumentHost.list(_) returned files { Ledger.note_listing(files: files) called }
  claim before Ledger.note_listing(request, files, received_at) {
    request.asked_at == asked_at
      and last DocumentHost.list returned files
      and last now returned received_at
  }

  request = Request {
    asked_at,
    reclassifications: Ledger.reclassifications(),
    leftovers: Set.of(Ledger.remaining_leftovers()),
  }

  files = job.host.list()
  Ledger.note_listing(request, files, now())
}

fn cant_list(trouble: Trouble) -> Text { "the host's files can't be listed: {trouble.reason}" }

// A busy host says when to ask again, and removals then make way.
fn pause_after_failure(job: Job, trouble: Trouble, asked_at: MonotonicTime) -> Duration {
  if not trouble.is_busy() { return next_pause(job, asked_at) }

  pacing.reserve(:high, trouble.retry_after)
  trouble.retry_after
}

// It's a poll, unless a follow-up that wasn't due at `asked_at` is due sooner.
fn next_pause(job: Job, asked_at: MonotonicTime) -> Duration {
  due_at = Ledger.awaited_follow_ups().first_where(due_at => due_at > asked_at) else return job.poll
  min(job.poll, due_at - now())
}
