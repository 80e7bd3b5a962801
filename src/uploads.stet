// Uploads the attachments, several at a time.
import tasks
import ./comparing
import ./host { Digest, DocumentHost, Trouble }
import ./job { Job, is_recorded, retrying }
import ./ledger { Ledger }
import ./ledger/inventory { HostedFile }
import ./packet { Attachment }
import ./progress { say }
import ./waiting

// What has become of the attachments. It's kept apart from the results, so that the report has it
// even if the uploading fails or is stopped.
pub shared port Tally = Outcomes { note_sent, note_unchanged, sent, unchanged }
default Tally = Outcomes {}

pub type Outcomes { sent_names: List<Text> = [], unchanged_names: List<Text> = [] }

fn Outcomes.note_sent(edit self, take name: Text) { @sent_names.push(name) }

fn Outcomes.note_unchanged(edit self, take name: Text) { @unchanged_names.push(name) }

pub fn Outcomes.sent(self) -> List<Text> { @sent_names }

pub fn Outcomes.unchanged(self) -> Int { @unchanged_names.size }

// Returns what the host has under each name, and skips the files of confidential items. The first
// file that can't be uploaded stops the rest, since the minutes can't go out without it.
pub fn upload_all(job: Job) -> Map<Text, Digest> {
  // A file is only sent as an attachment of its own item, so pointing to it makes no second copy.
  claim before try_upload(_, file) { job.packet.attaches(file) }

  retrying(() => check_items_are_listed(job))

  listed = if job.amends { first_listed_files() } else { Map<Text, HostedFile>() }
  files = job.packet.files()
  digests = tasks.map(
    files,
    max_tasks: job.max_uploads,
    file => upload_unless_withheld(job, file, listed.get(file.hosted_name())),
  )

  var stored = Map<Text, Digest>()
  for at, file in files {
    if digests[at] is some(digest) { stored[file.hosted_name()] = digest }
  }

  stored
}

// An item that the agenda doesn't know is probably a typo, so nothing is sent.
fn check_items_are_listed(job: Job) {
  answer = job.check_agenda()
  for item in job.packet.items {
    if not answer.is_public(item.id) and not Ledger.is_confidential(item.id) {
      fail Trouble { reason: "item {item.id} isn't on the agenda", is_lasting: true }
    }
  }
}

// It's empty if the listing failed. These come from the ledger, so a file that isn't sent again is
// still withdrawn with its item.
fn first_listed_files() -> Map<Text, HostedFile> {
  _ = ledger.changed.wait_until(forever, () => Ledger.first_listing() is not :awaited)
  if Ledger.first_listing() is :received { Ledger.files() } else { Map() }
}

fn upload_unless_withheld(job: Job, file: Attachment, listed: HostedFile?) -> Digest? {
  if Ledger.is_confidential(file.item) { return none }

  tasks.cancel_when(
    () => upload_if_changed(job, file, listed),
    () => {
      _ = ledger.changed.wait_until(forever, () => Ledger.is_confidential(file.item))
    },
  ) catch trouble {
    if Ledger.is_confidential(file.item) { return none }
    fail Trouble { ..trouble, reason: "can't upload {file.path}: {trouble.reason}" }
  }
}

fn upload_if_changed(job: Job, file: Attachment, listed: HostedFile?) -> Digest {
  claim if succeeds {
    DocumentHost.store_attachment returned _
      or last comparing.digest_if_unchanged(_, file, _) returned some(same) and same == result
  }

  entry = listed else return upload(job, file)

  // If the file can't be read, its upload says why.
  same = comparing.digest_if_unchanged(job, file, listed) catch _ { none }
  if same is some(digest) {
    Tally.note_unchanged(file.hosted_name())
    return digest
  }

  if entry.items.any(item => item != file.item) { return replace_other_items_copy(job, file) }

  upload(job, file)
}

// The host's copy is withdrawn with any of its items, and the new one mustn't be. So it's sent once
// nothing can remove it or bring the old copy back, and the ledger then forgets the other items.
fn replace_other_items_copy(job: Job, file: Attachment) -> Digest {
  claim before Ledger.confirm_own_attachment(confirmed, item) {
    confirmed == file.hosted_name()
      and item == file.item
      and last upload returned sent
      and DocumentHost.check_link(name: confirmed, digest: sent) returned _
  }

  name = file.hosted_name()
  is_clear = waiting.wait_until(
    job,
    () => Ledger.survey() is not :incomplete(_) and not Ledger.is_exposed(name),
  )
  waiting.wait_for_late_removals(name)
  digest = upload(job, file)

  // If the link doesn't work, the check before the minutes says so.
  retrying(() => job.host.check_link(name, digest)) catch _ { return digest }
  if is_clear { Ledger.confirm_own_attachment(name, file.item) }
  digest
}

fn upload(job: Job, file: Attachment) -> Digest {
  digest = retrying(() => try_upload(job, file))
  Tally.note_sent(file.hosted_name())
  say("Uploaded {file.path}.")
  digest
}

fn try_upload(job: Job, file: Attachment) -> Digest {
  claim before DocumentHost.store_attachment(_, name, item, _) {
    name == file.hosted_name()
      and item == file.item
      and last Job.check_agenda returned answer
      and answer.is_public(item)
      and last Ledger.is_confidential(item) returned false
  }

  claim after DocumentHost.store_attachment(_, name, item, _) returned _ {
    is_recorded(name, [item], 0s)
  }

  claim after DocumentHost.store_attachment(_, name, item, _) failed trouble {
    not trouble.may_take_effect or is_recorded(name, [item], job.settle)
  }

  name = file.hosted_name()
  items: List<Text> = [file.item]
  content = job.folder.open(file.path) catch e { fail Trouble { reason: "{e}", is_lasting: true } }
  job.require_public(items)
  job.recording(name, items, () => job.host.store_attachment(name, file.item, content))
}
