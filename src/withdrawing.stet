// Takes whatever is confidential off the host. In an amending run, it takes the leftovers off too.
import tasks
import ./host { DocumentHost }
import ./job { Job, now }
import ./ledger { Ledger }
import ./pacing { Lane }
import ./progress { say }
import ./removals { Removals }
import ./succession

// Each lane has this many slots of its own, so it never waits behind uploads or another lane.
const max_removals = 8

// How long a removal of the minutes waits to hear whose they are.
const check_patience = 1s

// After this many refusals in a row it doesn't ask, since that may use up the only call it gets.
const max_checked_refusals = 2

// Runs until it's canceled. The minutes have rounds of their own, since they lead readers to the
// rest, and their replacement waits for them.
pub fn remove_exposed_files(job: Job) {
  _ = tasks.all(() => remove_in_rounds(job, :minutes), () => remove_in_rounds(job, :attachments))
}

// Runs until it's canceled, or the run stops amending. That cancels the removals that are under
// way.
pub fn remove_leftovers(job: Job) {
  tasks.cancel_when(
    () => remove_in_rounds(job, :leftovers),
    () => {
      _ = ledger.changed.wait_until(forever, () => not Ledger.is_amending())
    },
  )
}

// The files that the lane has to remove, apart from these.
fn newly_due(lane: Lane, known: Set<Text>) -> List<Text> {
  due = match lane {
    :minutes => Ledger.exposed().filter(name => name == host.minutes_name)
    :attachments => Ledger.exposed().filter(name => name != host.minutes_name)
    :leftovers => Ledger.removable_leftovers()
  }

  due.filter(name => not known.has(name))
}

fn is_due(lane: Lane, name: Str) -> Bool {
  if lane is :leftovers { Ledger.is_removable_leftover(name) } else { Ledger.is_exposed(name) }
}

// Each round removes every file that's due again, which both retries the removals that failed and
// catches the uploads that have landed since. A file that's newly due cuts the round short, so that
// it doesn't wait behind removals that hang.
fn remove_in_rounds(job: Job, lane: Lane) {
  var names = List<Text>(), refused_rounds = 0
  while not tasks.is_canceled() {
    added = newly_due(lane, Set.of(names))
    for name in added {
      if lane is :leftovers {
        say("Removing {name}, which is no longer in the packet.")
      } else {
        say("Withdrawing {name}. It may be exposed until that's confirmed.")
      }
    }

    names = taking_turns(added) + names
    may_check = refused_rounds < max_checked_refusals
    attempts = tasks
      .cancel_when(
        () => tasks.map(
          names,
          max_tasks: max_removals,
          name => remove_file(job, lane, name, may_check),
        ),
        () => wait_for_another_file(lane, names, forever),
      )
      .filter_map(attempt => attempt)
    ledger.changed.wake_all()

    // A file that was skipped counts as new if it's due again, so it doesn't wait for a poll.
    names = attempts.map(attempt => attempt.name).filter(name => is_due(lane, name))
    if attempts.any(attempt => attempt.was_refused) {
      // The refusals have been waited out. What's certainly still public gets the next calls.
      refused_rounds += 1
      names.sort_by(name => Removals.deleted_at(name) is not none)
    } else {
      refused_rounds = 0
      wait_for_another_file(lane, names, job.poll)
    }
  }
}

// Every item's first file, then every item's second, and so on.
fn taking_turns(names: [Text]) -> List<Text> {
  var counts = Map<Text, Int>(), turns = List<(Int, Text)>()
  for name in names {
    (item, _) = name.cut('_')
    turns.push((counts.get(item) else 0, name))
    counts.increment(item)
  }

  turns.sorted_by(((turn, _)) => turn).map(((_, name)) => name)
}

expect taking_turns(["1_a", "1_b", "1_c", "10_a", "2_a", "2_b"])
  == ["1_a", "10_a", "2_a", "1_b", "2_b", "1_c"]

fn wait_for_another_file(lane: Lane, names: [Text], timeout: Duration) {
  known = Set.of(names)
  _ = ledger.changed.wait_until(timeout, () => not newly_due(lane, known).is_empty())
}

type Attempt { name: Text, was_refused: Bool = false }

// Returns none if the file was skipped. If the host is busy, it keeps its slot until it's the
// lane's turn again.
fn remove_file(job: Job, lane: Lane, name: Str, may_check: Bool) -> Attempt? {
  // A file can stop being due after its round was planned.
  claim before try_remove(_, removed) {
    if lane is :leftovers {
      last Ledger.is_removable_leftover(removed) returned true
    } else {
      last Ledger.is_exposed(removed) returned true
    }
  }

  if not needs_only_check(name) {
    // Another run's minutes may have come since the last poll, and may link to a leftover.
    if lane is :leftovers { succession.share_check(job) }

    // Such minutes themselves go by the listing.
    if lane is :minutes and may_check and not Ledger.are_own_minutes_gone() {
      tasks.limit_waits(check_patience, () => succession.check_minutes(job))
    }
  }

  if not is_due(lane, name) { return none }

  try_remove(job, name) catch trouble {
    // Another lane may have confirmed the removal meanwhile.
    is_relevant = not tasks.is_canceled() and Ledger.may_be_hosted(name)
    if is_relevant and Removals.note_problem(name, trouble.reason) {
      say("Warning: can't confirm the removal of {name}: {trouble.reason}.")
    }

    if trouble.is_busy() { pacing.wait_for_turn(lane, trouble.retry_after) }
    return Attempt { name, was_refused: trouble.is_busy() }
  }

  Attempt { name }
}

fn try_remove(job: Job, name: Str) {
  claim before Ledger.confirm_removal(confirmed, dated) {
    confirmed == name
      and last Removals.deleted_at(name) returned some(dated)
      and after Removals.deleted_at(_) returned _ { DocumentHost.check_gone(name: name) returned _ }
  }

  claim before DocumentHost.remove(_, removed) { removed == name }

  known = Ledger.reclassifications()
  if not needs_only_check(name) { delete(job, name) }

  began_at = Removals.deleted_at(name) else panic("its DELETE has been noted")
  checked_at = now()
  job.host.check_gone(name) catch trouble {
    Removals.note_failed_check(name, trouble.is_busy())
    fail trouble
  }

  if name == host.minutes_name {
    Ledger.note_missing(checked_at)
    Ledger.note_minutes_gone()
    Ledger.account_for_minutes(known)
  }

  verb = if Ledger.is_exposed(name) { "Withdrew" } else { "Removed" }
  if Ledger.confirm_removal(name, began_at) {
    Removals.finish(name)
    say("{verb} {name}.")
  }
}

// A busy host's few calls mustn't be spent on deleting a file again. But a DELETE that an upload
// could have landed behind has to be repeated, however busy the host is.
fn needs_only_check(name: Str) -> Bool {
  Removals.is_check_refused(name)
    and Removals.deleted_at(name) is some(began_at)
    and Ledger.has_settled_by(name, began_at)
}

fn delete(job: Job, name: Str) {
  // An upload can land while the DELETE is on its way back, so it's dated from before it was sent.
  claim before Removals.note_delete(deleted, dated) {
    deleted == name
      and last now returned dated
      and after now returned _ { DocumentHost.remove(name: name) returned _ }
  }

  began_at = now()
  job.host.remove(name) catch trouble {
    if trouble.may_take_effect { Removals.note_unanswered_delete(name, now() + job.settle) }

    fail trouble
  }

  Removals.note_delete(name, began_at)
}
