// Finds out whether the host already has an attachment.
import io
import ./host { Digest, DocumentHost }
import ./job { Job }
import ./ledger/inventory { HostedFile }
import ./packet { Attachment }

// Returns the file's hash if the host has it just as it would be sent. A check that fails counts as
// a difference, but a file that can't be read is a failure.
pub fn digest_if_unchanged(job: Job, file: Attachment, listed: HostedFile?) -> Digest? {
  claim if succeeds and result is some(digest) {
    listed is some(entry)
      and entry.items == [file.item]
      and not entry.is_mislabeled
      and last read_digest(_, file) returned digest
      and DocumentHost.check_link(name: file.hosted_name(), digest: digest) returned _
  }

  digest = read_digest(job, file) catch io.Error(e) {
    if host.may_pass(e) { return none }
    fail e
  }

  entry = try listed
  if entry.items != [file.item] or entry.is_mislabeled { return none }

  job.host.check_link(file.hosted_name(), digest) catch _ { return none }
  digest
}

fn read_digest(job: Job, file: Attachment) -> Digest {
  host.digest_of_file(job.folder.open(file.path))
}
