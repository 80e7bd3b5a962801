// One run from start to finish. Publishing is in the foreground, and withdrawing goes on beside it.
import sockets { SignalQueue }
import tasks
import ./agenda { Answer }
import ./exposure { exposures, lists_exposed, name_exposed_files }
import ./host
import ./job { Job }
import ./ledger { Ledger }
import ./presence { Presence }
import ./progress { say }
import ./publishing
import ./removals { Removals }
import ./report { Changes, Concern, Report }
import ./survey
import ./uploads { Tally }
import ./waiting
import ./watching
import ./withdrawing

pub fn run(job: Job, signals: SignalQueue) -> Report {
  claim last Ledger.at_worst returned records and lists_exposed(result.exposed, records, job.host)

  claim last Ledger.other_minutes returned other
    and (other is not none) == (result.minutes is :superseded(_, _))

  claim if result.minutes is :published(_) { last Presence.are_minutes_missing returned false }

  claim last Ledger.general_warning(:every_listing, _) returned reason
    and result.general_warning == reason

  // An amending run exits with 0 only if the ledger ends with no leftover.
  claim if job.amends and result.exit_code() == 0 {
    last Ledger.remaining_leftovers returned names and names.is_empty()
  }

  claim after run_tasks(_, _) returned _ { Ledger.remaining_leftovers called }

  // The ledger is read once every task has ended, so nothing is recorded behind the report.
  claim after run_tasks(_, _) returned _ { Ledger.at_worst called }
  claim never uses Job.check_agenda except [run_tasks]
  claim never uses Job.recording except [run_tasks]

  // These stop every task for as long as nobody reads what they write. main's pool is quiet.
  claim never uses Log except [Http]
  claim never uses Stderr
  claim never uses Console

  (problem, answer) = run_tasks(job, signals)
  exposed = exposures(job)
  unverified = unverified_files(job, answer)

  Report {
    minutes: state_of_minutes(job, problem),
    withheld: job.withheld_items(),
    changes: if job.amends { changes_made() } else { none },
    leftovers: leftovers_besides(job, exposed + unverified),
    exposed,
    unverified,
    general_warning: Ledger.general_warning(
      :every_listing,
      has_agenda_answered: answer is not none,
    ),
  }
}

fn run_tasks(job: Job, signals: SignalQueue) -> (Text?, Answer?) {
  tasks.cancel_when(() => publish_and_wind_down(job, signals), () => guard(job))
}

// A signal stops the publishing, the amending and the follow-ups, but not the withdrawals. Returns
// what kept the minutes from being published, and the agenda's last answer.
fn publish_and_wind_down(job: Job, signals: SignalQueue) -> (Text?, Answer?) {
  claim not SignalQueue.next returned some(_) or name_exposed_files returned _
  claim before wait_for_abort(_, _, told) { told or not SignalQueue.next returned some(_) }

  (problem, signal) = tasks.race(() => publish(job), () => signals.next())
  was_stopped = signal is not none
  answer = tasks.cancel_when(() => wind_down(job), () => wait_for_abort(job, signals, was_stopped))
  (problem, answer)
}

// Returns at a Ctrl-C that follows another signal. A repeated SIGTERM or SIGHUP needn't come from a
// person, so it doesn't count.
fn wait_for_abort(job: Job, signals: SignalQueue, was_stopped: Bool) {
  claim if was_stopped { name_exposed_files returned _ }
  claim not SignalQueue.next returned some(_) or name_exposed_files returned _

  if not was_stopped and signals.next() is none { return }

  Ledger.note_signal()
  ledger.changed.wake_all()

  // Whoever sent the signal may kill the process before the report, so the list comes now too.
  say("Stopping once the withdrawals are confirmed. Press Ctrl-C to stop without waiting.")
  name_exposed_files(job)

  while signals.next() is some(signal) {
    if signal is :int { return }
  }
}

// Runs until it's canceled.
fn guard(job: Job) {
  _ = tasks.all(
    () => watching.watch_agenda(job),
    () => watching.watch_minutes(job),
    () => withdrawing.remove_exposed_files(job),
    () => withdrawing.remove_leftovers(job),
    () => survey.find_other_runs_files(job),
  )
}

// Returns what kept the minutes from being published, if anything did.
fn publish(job: Job) -> Text? {
  publishing.publish_and_watch(job, uploads.upload_all(job)) catch trouble {
    if tasks.is_canceled() { return report.told_to_stop }
    return trouble.reason
  }
}

// Every upload has ended by now. Lets the follow-ups and the removals finish, and takes a last look
// at the agenda. Returns the agenda's answer, or none if it couldn't be had.
fn wind_down(job: Job) -> Answer? {
  var answer = look_at_agenda(job)
  while awaits_follow_up() or not is_wound_down() {
    survey.wait_for_follow_ups()
    gave_up = not waiting.wait_while_moving(job, files_to_remove, is_wound_down)

    // The earlier answer is stale, and the agenda may have gone down during the wait.
    count_before = Ledger.reclassifications()
    latest = look_at_agenda(job)
    if tasks.is_canceled() { break }
    answer = latest
    if gave_up and Ledger.reclassifications() == count_before and not awaits_follow_up() { break }
  }

  answer
}

fn look_at_agenda(job: Job) -> Answer? {
  some(job.check_agenda()) catch _ { none }
}

fn files_to_remove() -> List<Text> { Ledger.exposed() + Ledger.removable_leftovers() }

fn awaits_follow_up() -> Bool { not Ledger.awaited_follow_ups().is_empty() }

// The survey is only worth waiting for if something is known to be confidential.
fn is_wound_down() -> Bool {
  files_to_remove().is_empty()
    and (Ledger.survey() is not :incomplete(_) or not Ledger.has_confidential())
}

fn changes_made() -> Changes {
  Changes { sent: Tally.sent(), removed: Ledger.removed_leftovers(), unchanged: Tally.unchanged() }
}

// The minutes may have been withdrawn while the run was winding down.
fn state_of_minutes(job: Job, problem: Text?) -> report.Minutes {
  link = job.host.link(host.minutes_name)
  if Ledger.other_minutes(Removals.settles_at(host.minutes_name)) is some(other) {
    return :superseded(link, other)
  }

  may_be_up = Ledger.may_be_hosted(host.minutes_name) and not Ledger.is_exposed(host.minutes_name)
  if may_be_up and problem is none {
    return if Presence.are_minutes_missing() { :missing(link) } else { :published(link) }
  }

  reason = problem else "an item in the minutes became confidential as the run was ending"
  if may_be_up { :uncertain(link, reason) } else { :unpublished(reason) }
}

// The files that aren't known to be confidential, but that the last look didn't show to be public.
fn unverified_files(job: Job, answer: Answer?) -> List<Concern> {
  reason = if answer is none { "the agenda can't be checked" } else { "not on the agenda" }
  var concerns = List<Concern>()
  for name, file in Ledger.files() {
    items = file.items.filter(item => answer?.is_public(item) != true)
    if not items.is_empty() and not Ledger.is_exposed(name) {
      concerns.push(Concern { link: job.host.link(name), items, reason })
    }
  }

  concerns.sorted_by(concern => concern.link[..])
}

// The leftovers that remain, apart from those that the report already names.
fn leftovers_besides(job: Job, named: [Concern]) -> List<Concern> {
  claim last Ledger.remaining_leftovers returned names and every name in names {
    any concern in result { concern.link == job.host.link(name) }
      or any concern in named { concern.link == job.host.link(name) }
  }

  links = Set.of(named.map(concern => concern.link))
  files = Ledger.files()
  problems = Removals.problems()
  Ledger.remaining_leftovers()
    .map(name => {
      file = files.get(name) else panic("a leftover is in the ledger until it's gone")
      Concern {
        link: job.host.link(name),
        items: file.items,
        reason: problems.get(name) else "left by an earlier run",
      }
    })
    .filter(concern => not links.has(concern.link))
    .sorted_by(concern => concern.link[..])
}
