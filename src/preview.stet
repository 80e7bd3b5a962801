// Says what amending would do, and changes nothing on the host.
import sockets { SignalQueue }
import tasks
import web
import ./agenda { Answer }
import ./comparing
import ./exposure { exposures, lists_exposed }
import ./job { Job }
import ./ledger { Ledger }
import ./ledger/inventory { HostedFile }
import ./packet { Attachment }
import ./report { Changes, Plan, Preview }
import ./survey

pub fn run(job: Job, signals: SignalQueue) -> Preview {
  claim last Ledger.at_worst returned records and lists_exposed(result.exposed, records, job.host)

  // The only calls that it makes are ones that read.
  claim before web.Client.send(_, _, call) { call.method == "GET" or call.method == "HEAD" }
  claim never uses Http except [web.Client.send, agenda.Agenda.ask]

  (outcome, _) = tasks.race(() => look(job), () => signals.next())
  (plan, has_agenda_answered) = outcome
  Preview {
    withheld: job.withheld_items(),
    plan,
    exposed: exposures(job, "a preview doesn't withdraw it"),
    general_warning: Ledger.general_warning(:one_listing, has_agenda_answered),
  }
}

type Reply = answered(Answer) | failed(reason: Text)

// Also returns whether the agenda answered.
fn look(job: Job) -> (Plan, Bool) {
  (reply, listing_problem) = tasks.all(() => ask_agenda(job), () => list_host(job))
  plan: Plan = match (reply, listing_problem) {
    (:answered(answer), none) => make_plan(job, answer)
    (:answered(_), some(reason)) | (:failed(reason), none) => :unknown(reason)
    (:failed(first), some(second)) => :unknown("{first}, and {second}")
  }

  // The checks that a signal cut short say nothing about the files.
  (if tasks.is_canceled() { :unknown(report.told_to_stop) } else { plan }, reply is :answered(_))
}

fn ask_agenda(job: Job) -> Reply {
  answer = job.check_agenda() catch trouble { return :failed(trouble.reason) }
  :answered(answer)
}

// Returns why the host can't be listed, if it can't.
fn list_host(job: Job) -> Text? {
  survey.list_without_settling(job) catch trouble { return trouble.reason }
  none
}

fn make_plan(job: Job, answer: Answer) -> Plan {
  items = job.packet.items.filter(item => not Ledger.is_confidential(item.id))
  files = items.flat_map(item => item.files())
  listed = Ledger.files()
  states = tasks.map(
    files,
    max_tasks: job.max_uploads,
    file => state_of(job, file, listed.get(file.hosted_name())),
  )

  var sent = List<Text>(), unchanged = List<Text>(), unreadable = List<Text>()
  for at, file in files {
    match states[at] {
      :unreadable => unreadable.push(file.path)
      _ if not answer.is_public(file.item) => {}
      :changed => sent.push(file.hosted_name())
      :unchanged => unchanged.push(file.hosted_name())
    }
  }

  removed = Ledger.remaining_leftovers().filter(name => not Ledger.is_exposed(name))
  off_agenda = items.map(item => Text(item.id)).filter(id => not answer.is_public(id))
  :made(Changes { sent, removed, unchanged: unchanged.size }, off_agenda, unreadable)
}

type FileState = changed | unchanged | unreadable

fn state_of(job: Job, file: Attachment, listed: HostedFile?) -> FileState {
  same = comparing.digest_if_unchanged(job, file, listed) catch _ { return :unreadable }
  if same is none { :changed } else { :unchanged }
}
