// The waits for removals, by the tasks that upload, publish and end the run.
import tasks
import ./host { Trouble }
import ./job { Job }
import ./ledger { Ledger }
import ./removals { Removals }

// How much longer than the settling time to wait for a removal to be confirmed.
const removal_patience = 30s

// Waits until no removal that's on its way could take down a new file of this name.
pub fn wait_for_late_removals(name: Str) {
  quiet_at = Removals.settles_at(name)
  time = Clock.monotonic()
  if time < quiet_at and tasks.sleep(quiet_at - time) is not :woke {
    fail Trouble { reason: "it was interrupted" }
  }
}

// Waits until `is_done`, for as long as the withdrawals are getting somewhere. Returns false if it
// gave up or was canceled.
pub fn wait_until(job: Job, is_done: nonblocking fn() -> Bool) -> Bool {
  wait_while_moving(job, () => Ledger.exposed(), is_done)
}

// The same, for as long as the files that `pending` names keep changing, or more are deleted. A
// busy host may take many DELETEs before it confirms any.
pub fn wait_while_moving(
  job: Job,
  pending: nonblocking fn() -> List<Text>,
  is_done: nonblocking fn() -> Bool,
) -> Bool {
  patience = job.settle + job.poll + removal_patience
  while not is_done() {
    before = (pending(), Removals.unconfirmed_count())
    has_moved = ledger.changed.wait_until(
      patience,
      () => is_done() or (pending(), Removals.unconfirmed_count()) != before,
    )
    if not has_moved { return false }
  }

  true
}
