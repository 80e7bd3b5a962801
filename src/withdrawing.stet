// Watches the agenda, and takes whatever is confidential off the host. In an amending run, it takes
// the leftovers off too.
import tasks
import ./host { DocumentHost, Trouble }
import ./job { Job, now }
import ./ledger { Ledger }
import ./progress { say }
import ./succession

// Each lane has this many slots of its own, so it never waits behind uploads or another lane.
const max_removals = 8

// How much longer than the settling time to wait for a removal to be confirmed.
const removal_patience = 30s

// How long a removal of the minutes waits to hear whose they are.
const check_patience = 1s

// Runs until it's canceled.
pub fn watch_agenda(job: Job) {
  var was_reachable = true
  while tasks.sleep(job.poll) is :woke {
    _ = job.check_agenda() catch trouble {
      if was_reachable and not tasks.is_canceled() { say("Warning: {trouble.reason}.") }
      was_reachable = false
      continue
    }

    was_reachable = true
  }
}

// Runs until it's canceled. The minutes have rounds of their own, since they lead readers to the
// rest, and their replacement waits for them.
pub fn remove_exposed_files(job: Job) {
  _ = tasks.all(() => remove_in_rounds(job, :minutes), () => remove_in_rounds(job, :attachments))
}

// Runs until it's canceled, or the run stops amending. That cancels the removals that are under
// way.
pub fn remove_leftovers(job: Job) {
  tasks.cancel_when(
    () => remove_in_rounds(job, :leftovers),
    () => {
      _ = ledger.changed.wait_until(forever, () => not Ledger.is_amending())
    },
  )
}

type Lane = minutes | attachments | leftovers

// The files that the lane has to remove, apart from these.
fn Lane.newly_due(self, known: Set<Text>) -> List<Text> {
  due = match self {
    :minutes => Ledger.exposed().filter(name => name == host.minutes_name)
    :attachments => Ledger.exposed().filter(name => name != host.minutes_name)
    :leftovers => Ledger.removable_leftovers()
  }

  due.filter(name => not known.has(name))
}

fn Lane.is_due(self, name: Str) -> Bool {
  if self is :leftovers { Ledger.is_removable_leftover(name) } else { Ledger.is_exposed(name) }
}

// Each round removes every file that's due again, which both retries the removals that failed and
// catches the uploads that have landed since. A file that's newly due cuts the round short, so that
// it doesn't wait behind removals that hang.
fn remove_in_rounds(job: Job, lane: Lane) {
  var names = List<Text>()
  while not tasks.is_canceled() {
    added = lane.newly_due(Set.of(names))
    for name in added {
      if lane is :leftovers {
        say("Removing {name}, which is no longer in the packet.")
      } else {
        say("Withdrawing {name}. It may be exposed until that's confirmed.")
      }
    }

    names = taking_turns(added) + names
    attempts = tasks
      .cancel_when(
        () => tasks.map(names, max_tasks: max_removals, name => remove_file(job, lane, name)),
        () => wait_for_another_file(lane, names, forever),
      )
      .filter_map(attempt => attempt)
    ledger.changed.wake_all()

    // A file that was skipped counts as new if it's due again, so it doesn't wait for a poll.
    names = attempts.map(attempt => attempt.name).filter(name => lane.is_due(name))
    pause = attempts.map(attempt => attempt.pause).max() else 0s
    wait_for_another_file(lane, names, max(job.poll, pause))
  }
}

// Every item's first file, then every item's second, and so on.
fn taking_turns(names: [Text]) -> List<Text> {
  var counts = Map<Text, Int>(), turns = List<(Int, Text)>()
  for name in names {
    (item, _) = name.cut('_')
    turns.push((counts.get(item) else 0, name))
    counts.increment(item)
  }

  turns.sorted_by(((turn, _)) => turn).map(((_, name)) => name)
}

expect taking_turns(["1_a", "1_b", "1_c", "10_a", "2_a", "2_b"])
  == ["1_a", "10_a", "2_a", "1_b", "2_b", "1_c"]

fn wait_for_another_file(lane: Lane, names: [Text], timeout: Duration) {
  known = Set.of(names)
  _ = ledger.changed.wait_until(timeout, () => not lane.newly_due(known).is_empty())
}

// `pause` is how long the host has asked to be left alone.
type Attempt { name: Text, pause: Duration = 0s }

// Returns none if the file was skipped.
fn remove_file(job: Job, lane: Lane, name: Str) -> Attempt? {
  // A file can stop being due after its round was planned.
  claim before try_remove(_, removed) {
    if lane is :leftovers {
      last Ledger.is_removable_leftover(removed) returned true
    } else {
      last Ledger.is_exposed(removed) returned true
    }
  }

  // Another run's minutes may have come since the last poll, and may link to a leftover.
  if lane is :leftovers { succession.check_minutes(job) }

  // Such minutes themselves go by the listing.
  if name == host.minutes_name and not Ledger.are_own_minutes_gone() {
    tasks.limit_waits(check_patience, () => succession.check_minutes(job))
  }

  if not lane.is_due(name) { return none }

  try_remove(job, name) catch trouble {
    if not tasks.is_canceled() and Ledger.note_problem(name, trouble.reason) {
      say("Warning: can't confirm the removal of {name}: {trouble.reason}.")
    }

    return Attempt { name, pause: trouble.retry_after }
  }

  Attempt { name }
}

fn try_remove(job: Job, name: Str) {
  claim before Ledger.confirm_removal(confirmed, _) {
    confirmed == name
      and DocumentHost.remove(name: name) returned _
      and after DocumentHost.remove(_, _) returned _ {
        DocumentHost.check_gone(name: name) returned _
      }
  }

  // An upload can land while the DELETE is on its way back, so the removal is dated from before it.
  claim before Ledger.confirm_removal(_, dated) {
    last now returned dated and after now returned _ { DocumentHost.remove(name: name) returned _ }
  }

  claim before DocumentHost.remove(_, removed) { removed == name }

  known = Ledger.reclassifications()
  began_at = now()
  job.host.remove(name) catch trouble {
    if trouble.may_take_effect { Ledger.expect_late_removal(name, now() + job.settle) }

    fail trouble
  }

  Ledger.expect_late_removal(name, began_at)
  job.host.check_gone(name)
  if name == host.minutes_name {
    Ledger.note_minutes_gone()
    Ledger.account_for_minutes(known)
  }

  verb = if Ledger.is_exposed(name) { "Withdrew" } else { "Removed" }
  if Ledger.confirm_removal(name, began_at) { say("{verb} {name}.") }
}

// Waits until no removal that's on its way could take down a new file of this name.
pub fn wait_for_late_removals(name: Str) {
  quiet_at = Ledger.removals_settle_at(name)
  time = Clock.monotonic()
  if time < quiet_at and tasks.sleep(quiet_at - time) is not :woke {
    fail Trouble { reason: "it was interrupted" }
  }
}

// Waits until `is_done`, for as long as the withdrawals are getting somewhere. Returns false if it
// gave up or was canceled.
pub fn wait_until(job: Job, is_done: nonblocking fn() -> Bool) -> Bool {
  wait_while_moving(job, () => Ledger.exposed(), is_done)
}

// The same, for as long as the files that `pending` names keep changing.
pub fn wait_while_moving(
  job: Job,
  pending: nonblocking fn() -> List<Text>,
  is_done: nonblocking fn() -> Bool,
) -> Bool {
  patience = job.settle + job.poll + removal_patience
  while not is_done() {
    before = pending()
    has_moved = ledger.changed.wait_until(patience, () => is_done() or pending() != before)
    if not has_moved { return false }
  }

  true
}
