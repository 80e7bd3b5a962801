// publish-packet FOLDER
//
// AGENDA_URL and DOCUMENTS_URL say where the two services are, and AGENDA_TOKEN and DOCUMENTS_TOKEN
// are their tokens.
must only panic explicitly

import cli
import client
import io
import sockets { SignalQueue }
import system
import ./agenda
import ./deleting
import ./host
import ./job { Job }
import ./ledger { Ledger }
import ./packet
import ./presence { Presence }
import ./preview
import ./progress
import ./publishing
import ./removals { Removals }
import ./succession
import ./survey
import ./uploads
import ./withdrawing
import ./worker

// The only ways to put something on the host are the two that check the agenda first.
claim never uses host.DocumentHost.store_attachment except [uploads.try_upload]
claim never uses host.DocumentHost.store_minutes except [publishing.try_publish]

// Every file that's uploaded is one of the packet's attachments.
claim never uses uploads.try_upload except [uploads.upload_all]

// Every edition that's sent is made from the ledger's confidential items.
claim never uses publishing.try_publish except [publishing.publish]

// No task can see a reclassification and drop it.
claim never uses agenda.Agenda.ask except [Job.check_agenda]

// Nothing is removed behind the ledger's back.
claim never uses host.DocumentHost.remove except [deleting.delete]
claim never uses deleting.delete except [deleting.try_remove]
claim never uses deleting.try_remove except [withdrawing.Round.remove_file]

// A file leaves the ledger only by way of a removal that's checked.
claim never uses Removals.note_delete except [deleting.delete]
claim never uses Ledger.confirm_removal except [deleting.try_remove]

// A file loses an item only by way of a replacement that's checked.
claim never uses Ledger.confirm_own_minutes except [publishing.publish_edition]
claim never uses Ledger.confirm_own_attachment except [uploads.replace_other_items_copy]

// No task can see whose minutes are served and drop it, and nothing else supersedes a run.
claim never uses host.DocumentHost.served_minutes except [succession.try_check]
claim never uses Ledger.note_served except [succession.try_check]

// Only a check that finds the minutes makes up for one that didn't.
claim never uses Presence.note_found except [succession.try_check, publishing.check_own_minutes]

// Only a listing says what earlier runs left.
claim never uses Ledger.note_listing except [survey.list]

claim never uses survey.list except [
  survey.try_survey,
  survey.try_follow_up,
  survey.list_without_settling,
]

claim never uses Ledger.note_failed_survey except [survey.try_survey]

// Publishes a meeting's minutes and attachments, and withdraws whatever becomes confidential.
data Options {
  folder: cli.File,          // holds packet.json and the attachments
  amend: Bool,               // send only what has changed, and remove what the packet no longer has
  preview: Bool,             // with --amend, say what it would do, and change nothing
  uploads: UploadCount = 4,  // how many files to upload at once
  watch: Wait = 1m,          // how long to go on watching the agenda once the minutes are out
  poll: Period = 2s,         // how often to look at the agenda
  settle: Period = 30s,      // how long the host may take to act on a call that it didn't answer
} where amend or not preview, "--preview needs --amend"

type UploadCount = Int where it >= 1, "must be at least 1"
type Wait = Duration where it >= 0s, "can't be negative"
type Period = Duration where it > 0s, "must be more than 0s"

Options is cli.Cli { folder as "FOLDER" }

fn prepare(options: Options) -> Job {
  folder = io.Folder.open_to_read(options.folder.path())
  contents = packet.parse(folder.read(packet.index_name))

  Job {
    agenda: agenda.from_env(contents.meeting),
    host: host.from_env(contents.meeting),
    packet: contents,
    folder,
    amends: options.amend,
    max_uploads: options.uploads,
    watch: options.watch,
    poll: options.poll,
    settle: options.settle,
  }
}

// What the clerk is told at the end of a run or a preview.
data Ending { report: Text, exit_code: u8 }

fn work(job: Job, is_preview: Bool, signals: SignalQueue) -> Ending {
  claim if is_preview {
    last preview.run returned outcome
      and result.report == outcome.text()
      and result.exit_code == outcome.exit_code()
  } else {
    last worker.run returned outcome
      and result.report == outcome.text()
      and result.exit_code == outcome.exit_code()
  }

  if is_preview {
    outcome = preview.run(job, signals)
    Ending { report: outcome.text(), exit_code: outcome.exit_code() }
  } else {
    outcome = worker.run(job, signals)
    Ending { report: outcome.text(), exit_code: outcome.exit_code() }
  }
}

// The report may be the only list of exposed files, so neither a signal nor a closed output may
// lose it.
fn run(job: Job, is_preview: Bool) -> u8 {
  claim if succeeds {
    last work(_, is_preview, _) returned ending
      and result == ending.exit_code
      and (io.write_stdout(ending.report.bytes) returned _ or io.print_error(ending.report) called)
  }

  sockets.receive_signals([:int, :term, :hup], signals => {
    ending = progress.showing(() => work(job, is_preview, signals))
    io.write_stdout(ending.report) catch _ { io.print_error(ending.report) }
    ending.exit_code
  })
}

fn main() -> u8 {
  claim if succeeds {
    every run returned code { result == code }
  }

  // With --preview, nothing runs but the preview.
  claim before worker.run(_, _) {
    any prepare(given) returned _ { not given.preview }
  }

  claim never uses Http except [worker.run, preview.run]

  // Earlier runs' calls get a whole settling time from the start of this one.
  claim before ledger.Records.new(items, started_at, settle, amends) {
    last job.now returned started_at and any prepare(_) returned given {
      items == given.packet.items and settle == given.settle and amends == given.amends
    }
  }

  options = cli.read<Options>("publish-packet") catch e { return cli.report(e) }
  prepared = prepare(options) catch e {
    return io.report(2, "publish-packet: {system.unquoted_line("{e}")}")
  }

  records = ledger.Records.new(prepared.packet.items, job.now(), prepared.settle, prepared.amends)

  // The pool is quiet because each failure is reported in the clerk's terms.
  with Ledger = take records, Http = client.new_pool(quiet: true) { run(prepared, options.preview) }
}
