// Takes whatever is confidential off the host. In an amending run, it takes the leftovers off too.
import tasks
import ./deleting
import ./job { Job }
import ./lanes { Lane }
import ./ledger { Ledger }
import ./pacing
import ./removals { Removals }

// How many files each lane removes at once.
const max_removals = 8

// Runs until it's canceled.
pub fn remove_exposed_files(job: Job) {
  _ = tasks.all(() => remove_in_rounds(job, :minutes), () => remove_in_rounds(job, :attachments))
}

// Runs until it's canceled, or the run stops amending. That cancels the removals that are under
// way.
pub fn remove_leftovers(job: Job) {
  tasks.cancel_when(
    () => remove_in_rounds(job, :leftovers),
    () => {
      _ = ledger.changed.wait_until(forever, () => not Ledger.is_amending())
    },
  )
}

// One attempt at each file that's due in a lane.
type Round {
  lane: Lane,
  names: List<Text> = [],
  refusals_in_a_row: Int = 0,  // how many rounds just before this one met a busy host
}

type Outcome =
  | skipped  // the file was no longer due
  | tried    // whether or not it worked
  | refused  // the host was busy, and that has been waited out

// Each round removes every file that's due again, which both retries the removals that failed and
// catches the uploads that have landed since.
fn remove_in_rounds(job: Job, lane: Lane) {
  var round = Round { lane }
  while not tasks.is_canceled() {
    round.add_new_files()
    outcomes = round.run(job)
    ledger.changed.wake_all()
    round.plan_next(outcomes)

    // A refusal sets the pace in place of the poll.
    if round.refusals_in_a_row == 0 { round.wait_for_new_file(job.poll) }
  }
}

fn Round.add_new_files(edit self) {
  added = new_files(@lane, Set.of(@names))
  for name in added { @lane.announce(name) }
  @names = taking_turns(added) + @names
}

fn Round.wait_for_new_file(self, timeout: Duration) {
  planned = Set.of(@names)
  _ = ledger.changed.wait_until(timeout, () => not new_files(@lane, planned).is_empty())
}

fn new_files(lane: Lane, planned: Set<Text>) -> List<Text> {
  lane.due_files().filter(name => not planned.has(name))
}

// Every item's first file, then every item's second, and so on.
fn taking_turns(names: [Text]) -> List<Text> {
  var counts = Map<Text, Int>(), turns = List<(Int, Text)>()
  for name in names {
    (item, _) = name.cut('_')
    turns.push((counts.get(item) else 0, name))
    counts.increment(item)
  }

  turns.sorted_by(((turn, _)) => turn).map(((_, name)) => name)
}

expect taking_turns(["1_a", "1_b", "1_c", "10_a", "2_a", "2_b"])
  == ["1_a", "10_a", "2_a", "1_b", "2_b", "1_c"]

// A file that's newly due cuts the round short, so that it doesn't wait behind removals that hang.
fn Round.run(self, job: Job) -> List<(Text, Outcome)> {
  tasks.cancel_when(
    () => tasks.map(@names, max_tasks: max_removals, name => (copy name, @remove_file(job, name))),
    () => @wait_for_new_file(forever),
  )
}

// If the host is busy, the file keeps its place among the lane's tasks until it's their turn again.
fn Round.remove_file(self, job: Job, name: Str) -> Outcome {
  // A file can stop being due after its round was planned.
  claim before deleting.try_remove(_, removed) {
    if @lane is :leftovers {
      last Ledger.is_removable_leftover(removed) returned true
    } else {
      last Ledger.is_exposed(removed) returned true
    }
  }

  if not deleting.needs_only_check(name) { @lane.check_before_delete(job, @refusals_in_a_row) }
  if not @lane.is_still_due(name) { return :skipped }

  deleting.try_remove(job, name) catch trouble {
    deleting.warn_of_failure(name, trouble)
    if not trouble.is_busy() { return :tried }

    pacing.wait_for_turn(@lane.priority, trouble.retry_after)
    return :refused
  }

  :tried
}

// A file that was skipped counts as new if it's due again, so it doesn't wait for a poll.
fn Round.plan_next(edit self, outcomes: [(Text, Outcome)]) {
  @names = outcomes
    .filter(((name, outcome)) => outcome is not :skipped and @lane.is_still_due(name))
    .map(((name, _)) => name)

  if outcomes.any(((_, outcome)) => outcome is :refused) {
    // A busy host's next calls go to the files that are certainly still public.
    @names.sort_by(name => Removals.deleted_at(name) is not none)
    @refusals_in_a_row += 1
  } else {
    @refusals_in_a_row = 0
  }
}
