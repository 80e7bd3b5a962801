// The three kinds of removal, and all that differs between them. Each has rounds and tasks of its
// own, so none waits behind another, or behind the uploads.
import tasks
import ./host
import ./job { Job }
import ./ledger { Ledger }
import ./pacing { Priority }
import ./progress { say }
import ./succession

// The minutes come first, since they lead readers to the rest, and new ones wait for their removal.
pub table Lane | priority: Priority {
  minutes      | :high
  attachments  | :medium
  leftovers    | :low
}

// How long a removal of the minutes waits to hear whose they are.
const check_patience = 1s

// After this many refusals in a row it doesn't ask, since that may use up the only call it gets.
const max_checked_refusals = 2

pub fn Lane.due_files(self) -> List<Text> {
  match self {
    :minutes => Ledger.exposed().filter(name => name == host.minutes_name)
    :attachments => Ledger.exposed().filter(name => name != host.minutes_name)
    :leftovers => Ledger.removable_leftovers()
  }
}

pub fn Lane.is_still_due(self, name: Str) -> Bool {
  match self {
    :minutes | :attachments => Ledger.is_exposed(name)
    :leftovers => Ledger.is_removable_leftover(name)
  }
}

pub fn Lane.announce(self, name: Str) {
  match self {
    :minutes | :attachments => say("Withdrawing {name}. It may be exposed until that's confirmed.")
    :leftovers => say("Removing {name}, which is no longer in the packet.")
  }
}

// Another run's minutes may have come since the last poll. Those are withdrawn only as a listing
// says, and may link to a leftover, so finding them can call off a DELETE.
pub fn Lane.check_before_delete(self, job: Job, refusals_in_a_row: Int) {
  match self {
    :minutes => if refusals_in_a_row < max_checked_refusals and not Ledger.are_own_minutes_gone() {
      tasks.limit_waits(check_patience, () => succession.check_minutes(job))
    }
    :attachments => {}
    :leftovers => succession.share_check(job)
  }
}
