// One attempt to remove one file, which is a DELETE and then a check that the file's link is gone.
import tasks
import ./host { DocumentHost, Trouble }
import ./job { Job, now }
import ./ledger { Ledger }
import ./presence { Presence }
import ./progress { say }
import ./removals { Removals }

pub fn try_remove(job: Job, name: Str) {
  claim before Ledger.confirm_removal(confirmed, dated) {
    confirmed == name
      and last Removals.deleted_at(name) returned some(dated)
      and after Removals.deleted_at(_) returned _ { DocumentHost.check_gone(name: name) returned _ }
  }

  claim before DocumentHost.remove(_, removed) { removed == name }

  count_before = Ledger.reclassifications()
  if not needs_only_check(name) { delete(job, name) }

  began_at = Removals.deleted_at(name) else panic("its DELETE has been noted")
  checked_at = now()
  job.host.check_gone(name) catch trouble {
    Removals.note_failed_check(name, trouble.is_busy())
    fail trouble
  }

  if name == host.minutes_name {
    Presence.note_missing(checked_at)
    Ledger.note_minutes_gone(count_before)
  }

  verb = if Ledger.is_exposed(name) { "Withdrew" } else { "Removed" }
  if Ledger.confirm_removal(name, began_at) {
    Removals.finish(name)
    say("{verb} {name}.")
  }
}

// A busy host's few calls mustn't be spent on deleting a file again. But a DELETE that an upload
// could have landed behind has to be repeated, however busy the host is.
pub fn needs_only_check(name: Str) -> Bool {
  Removals.is_check_refused(name)
    and Removals.deleted_at(name) is some(began_at)
    and Ledger.has_settled_by(name, began_at)
}

fn delete(job: Job, name: Str) {
  // An upload can land while the DELETE is on its way back, so it's dated from before it was sent.
  claim before Removals.note_delete(deleted, dated) {
    deleted == name
      and last now returned dated
      and after now returned _ { DocumentHost.remove(name: name) returned _ }
  }

  began_at = now()
  job.host.remove(name) catch trouble {
    if trouble.may_take_effect { Removals.note_unanswered_delete(name, now() + job.settle) }

    fail trouble
  }

  Removals.note_delete(name, began_at)
}

// Tells the clerk of each new problem, unless another lane has confirmed the removal meanwhile.
pub fn warn_of_failure(name: Str, trouble: Trouble) {
  if tasks.is_canceled() or not Ledger.may_be_hosted(name) { return }
  if Removals.note_problem(name, trouble.reason) {
    say("Warning: can't confirm the removal of {name}: {trouble.reason}.")
  }
}
