// Uploads the attachments, several at a time.
import tasks
import ./host { Digest, DocumentHost, Trouble }
import ./job { Job, is_recorded, retrying }
import ./ledger { Ledger }
import ./packet { Attachment }
import ./progress { say }

// Returns what was stored under each name, and skips the files of confidential items. The first
// file that can't be uploaded stops the rest, since the minutes can't go out without it.
pub fn upload_all(job: Job) -> Map<Text, Digest> {
  retrying(() => check_items_are_listed(job))

  files = job.packet.files()
  digests = tasks.map(files, max_tasks: job.max_uploads, file => upload_unless_withheld(job, file))

  var stored = Map<Text, Digest>()
  for at, file in files {
    if digests[at] is some(digest) { stored[file.hosted_name()] = digest }
  }

  stored
}

// An item that the agenda doesn't know is probably a typo, so nothing is sent.
fn check_items_are_listed(job: Job) {
  answer = job.check_agenda()
  for item in job.packet.items {
    if not answer.is_public(item.id) and not Ledger.is_confidential(item.id) {
      fail Trouble { reason: "item {item.id} isn't on the agenda", is_lasting: true }
    }
  }
}

fn upload_unless_withheld(job: Job, file: Attachment) -> Digest? {
  if Ledger.is_confidential(file.item) { return none }

  digest = tasks.cancel_when(
    () => retrying(() => try_upload(job, file)),
    () => {
      _ = ledger.changed.wait_until(forever, () => Ledger.is_confidential(file.item))
    },
  ) catch trouble {
    if Ledger.is_confidential(file.item) { return none }
    fail Trouble { ..trouble, reason: "can't upload {file.path}: {trouble.reason}" }
  }

  say("Uploaded {file.path}.")
  digest
}

fn try_upload(job: Job, file: Attachment) -> Digest {
  claim before DocumentHost.store_attachment(_, name, item, _) {
    name == file.hosted_name()
      and item == file.item
      and last Job.check_agenda returned answer
      and answer.is_public(item)
      and last Ledger.is_confidential(item) returned false
  }

  claim after DocumentHost.store_attachment(_, name, item, _) returned _ {
    is_recorded(name, [item], 0s)
  }

  claim after DocumentHost.store_attachment(_, name, item, _) failed trouble {
    not trouble.may_take_effect or is_recorded(name, [item], job.settle)
  }

  name = file.hosted_name()
  items: List<Text> = [file.item]
  content = job.folder.open(file.path) catch e { fail Trouble { reason: "{e}", is_lasting: true } }
  job.require_public(items)
  job.recording(name, items, () => job.host.store_attachment(name, file.item, content))
}
