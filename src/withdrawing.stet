// Watches the agenda, and takes whatever is confidential off the host.
import tasks
import ./host { DocumentHost }
import ./job { Job, now, say }
import ./ledger { Ledger }

// Removals have slots of their own, so they never wait behind uploads.
const max_removals = 8

// How much longer than the settling time to wait for a removal to be confirmed.
const removal_patience = 30s

// Runs until it's canceled.
pub fn watch_agenda(job: Job) {
  var was_reachable = true
  while tasks.sleep(job.poll) is :woke {
    _ = job.check_agenda() catch trouble {
      if was_reachable and not tasks.is_canceled() { say("Warning: {trouble.reason}.") }
      was_reachable = false
      continue
    }

    was_reachable = true
  }
}

// Runs until it's canceled. Each round removes every exposed file again, which both retries the
// removals that failed and catches the uploads that have landed since.
pub fn remove_exposed_files(job: Job) {
  var tried = Set<Text>()
  while not tasks.is_canceled() {
    // The minutes go first, since they lead readers to the rest.
    names = Ledger.exposed().sorted_by(name => name != host.minutes_name)
    for name in names {
      if not tried.has(name) {
        say("Withdrawing {name}. It may be exposed until that's confirmed.")
      }
    }

    pauses = tasks.map(names, max_tasks: max_removals, name => remove_file(job, name))
    ledger.changed.wake_all()

    // A file that this round didn't try starts the next one at once.
    tried = Set.of(Ledger.exposed()).intersection(Set.of(names))
    pause = max(job.poll, pauses.max() else 0s)
    _ = ledger.changed.wait_until(pause, () => Ledger.exposed().any(name => not tried.has(name)))
  }
}

// Returns how long the host has asked to be left alone.
fn remove_file(job: Job, name: Str) -> Duration {
  try_remove(job, name) catch trouble {
    if not tasks.is_canceled() and Ledger.note_problem(name, trouble.reason) {
      say("Warning: can't confirm the removal of {name}: {trouble.reason}.")
    }

    return trouble.retry_after
  }

  0s
}

fn try_remove(job: Job, name: Str) {
  claim before Ledger.confirm_removal(confirmed, _) {
    confirmed == name
      and DocumentHost.remove(name: name) returned _
      and after DocumentHost.remove(_, _) returned _ {
        DocumentHost.check_gone(name: name) returned _
      }
  }

  // An upload can land while the DELETE is on its way back, so the removal is dated from before it.
  claim before Ledger.confirm_removal(_, dated) {
    last now returned dated and after now returned _ { DocumentHost.remove(name: name) returned _ }
  }

  claim before DocumentHost.remove(_, removed) { removed == name }

  began_at = now()
  job.host.remove(name) catch trouble {
    if trouble.may_take_effect { Ledger.expect_late_removal(name, now() + job.settle) }

    fail trouble
  }

  job.host.check_gone(name)
  if Ledger.confirm_removal(name, began_at) { say("Withdrew {name}.") }
}

// Waits until `is_done`, for as long as the withdrawals are getting somewhere. Returns false if it
// gave up or was canceled.
pub fn wait_until(job: Job, is_done: nonblocking fn() -> Bool) -> Bool {
  patience = job.settle + job.poll + removal_patience
  while not is_done() {
    before = Ledger.exposed()
    has_moved = ledger.changed.wait_until(patience, () => is_done() or Ledger.exposed() != before)
    if not has_moved { return false }
  }

  true
}
