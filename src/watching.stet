// The two looks that a run takes at every poll. Each has a task of its own, so a slow host can't
// delay a look at the agenda.
import tasks
import ./job { Job }
import ./progress { say }
import ./succession

// Runs until it's canceled.
pub fn watch_agenda(job: Job) {
  var was_reachable = true
  while tasks.sleep(job.poll) is :woke {
    _ = job.check_agenda() catch trouble {
      if was_reachable and not tasks.is_canceled() { say("Warning: {trouble.reason}.") }
      was_reachable = false
      continue
    }

    was_reachable = true
  }
}

// Runs until it's canceled.
pub fn watch_minutes(job: Job) {
  var pause = job.poll
  while tasks.sleep(pause) is :woke {
    pause = job.poll
    succession.try_check(job) catch trouble { pause = max(job.poll, trouble.retry_after) }
  }
}
