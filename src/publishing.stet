// Publishes the minutes, and replaces them when an item in them becomes confidential.
import tasks
import ./exposure { name_exposed_files }
import ./host { Digest, DocumentHost, Trouble }
import ./job { Job, is_recorded, now, retrying }
import ./ledger { Ledger, News }
import ./minutes { Edition }
import ./packet { Attachment }
import ./presence { Presence }
import ./progress { say }
import ./report
import ./succession
import ./survey
import ./waiting

// Publishes the minutes, and then tries again after each reclassification, until the time to watch
// is over, and after each follow-up that finds confidential minutes. `stored` has what was uploaded
// for every item that isn't confidential. Returns why the latest try failed, if it did.
pub fn publish_and_watch(job: Job, stored: Map<Text, Digest>) -> Text? {
  // Once the minutes have been published, no failure ends the watch.
  claim if fails { publish never returned _ }

  var handled = publish(job, stored), problem: Text? = none
  deadline = Clock.monotonic() + job.watch
  loop {
    if not wait_for_news(handled, deadline - Clock.monotonic())
        and not has_late_news(job, handled) {
      return problem
    }

    if Ledger.is_superseded() {
      _ = tasks.sleep(deadline - Clock.monotonic())
      return problem
    }

    problem = none
    handled = publish(job, stored) catch trouble {
      if tasks.is_canceled() { return report.told_to_stop }
      if Ledger.is_superseded() { continue }

      problem = trouble.reason
      say("Warning: can't publish new minutes: {trouble.reason}.")
      name_exposed_files(job)
      Ledger.news()
    }
  }
}

// Whether the minutes still have to be replaced, now that the time to watch is over.
fn has_late_news(job: Job, handled: News) -> Bool {
  // A last look at the agenda. If it's down, the minutes stay as they are.
  _ = job.check_agenda() catch _ {}
  if Ledger.news() != handled { return true }

  tasks.cancel_when(
    () => survey.wait_for_follow_ups(),
    () => {
      _ = ledger.changed.wait_until(
        forever,
        () => Ledger.news().late_minutes > handled.late_minutes,
      )
    },
  )
  Ledger.news().late_minutes > handled.late_minutes
}

// Returns the news that the edition that went out took account of.
fn publish(job: Job, stored: Map<Text, Digest>) -> News {
  // Each edition is made from the packet, and from what the ledger last said was confidential.
  claim before try_publish(_, sent, _) {
    last Ledger.confidential returned ids and sent == minutes.edition(job.packet, ids)
  }

  loop {
    handled = Ledger.news()
    edition = minutes.edition(job.packet, Ledger.confidential())

    // News cancels the work on this edition, and isn't counted as a failure.
    tasks.cancel_when(
      () => publish_edition(job, edition, stored),
      () => { _ = wait_for_news(handled, forever) },
    ) catch trouble {
      if Ledger.news() != handled and not Ledger.is_superseded() { continue }
      fail trouble
    }

    Ledger.note_minutes_replaced(handled.reclassifications)
    say("Published the minutes.")
    return handled
  }
}

fn publish_edition(job: Job, edition: Edition, stored: Map<Text, Digest>) {
  claim if succeeds { DocumentHost.store_minutes returned _ }

  // What the old minutes showed is forgotten only once the public is served the new ones.
  claim before Ledger.confirm_own_minutes() {
    last try_publish returned sent
      and DocumentHost.check_link(name: host.minutes_name, digest: sent) returned _
  }

  wait_for_survey(job)
  wait_for_older_minutes(job)
  digest = retrying(is_urgent: true, () => try_publish(job, edition, stored))
  retrying(is_urgent: true, () => check_own_minutes(job, digest)) catch trouble {
    fail Trouble { ..trouble, reason: "the link to the minutes doesn't work: {trouble.reason}" }
  }

  Ledger.confirm_own_minutes()
  ledger.changed.wake_all()
}

fn check_own_minutes(job: Job, digest: Digest) {
  claim if succeeds {
    DocumentHost.check_link(name: host.minutes_name, digest: digest) returned _
  }

  claim before Presence.note_found(dated) {
    last now returned dated
      and after now returned _ { DocumentHost.check_link(name: host.minutes_name) returned _ }
  }

  began_at = now()
  job.host.check_link(host.minutes_name, digest)
  Presence.note_found(began_at)
}

// Until then, a call from an earlier run could overwrite the minutes, or break one of their links.
fn wait_for_survey(job: Job) {
  if Ledger.survey() is not :incomplete(_) { return }

  say("Waiting for the host to settle before publishing the minutes.")
  _ = waiting.wait_until(job, () => Ledger.survey() is not :incomplete(_))
  if Ledger.survey() is :incomplete(reason) { fail Trouble { reason } }
}

// Every edition has the same address. So a new one waits until those that have to be withdrawn are
// gone for good, and no removal of theirs is still on its way.
fn wait_for_older_minutes(job: Job) {
  if not waiting.wait_until(job, () => not Ledger.is_exposed(host.minutes_name)) {
    fail Trouble { reason: "the earlier minutes aren't confirmed to be withdrawn" }
  }

  waiting.wait_for_late_removals(host.minutes_name)
}

// Each attempt makes every check again. The agenda comes last, so that its answer is the freshest.
fn try_publish(job: Job, edition: Edition, stored: Map<Text, Digest>) -> Digest {
  claim before DocumentHost.store_minutes(_, _, _) {
    every file in edition.links() { check_attachment(file: file) returned _ }
  }

  claim before DocumentHost.store_minutes(_, _, _) {
    check_links returned _ and after check_links(_, _, _) returned _ {
      last Job.check_agenda returned answer
        and every item in edition.items() { answer.is_public(item) }
    }
  }

  claim before DocumentHost.store_minutes(_, items, _) {
    every item in items { Ledger.is_confidential(item: item) returned false }
  }

  // A superseded run sends nothing, and no run is superseded by a page of its own.
  claim before DocumentHost.store_minutes(_, _, page) {
    Ledger.note_sending(host.digest_of(page)) called
      and last Ledger.is_superseded returned false
      and after Job.check_agenda(_) returned _ { Ledger.is_superseded returned false }
  }

  // What's sent is the edition that was checked.
  claim before DocumentHost.store_minutes(_, items, page) {
    items == edition.items() and page == page_of(edition, job.host)
  }

  claim after DocumentHost.store_minutes(_, items, _) returned _ {
    is_recorded(host.minutes_name, items, 0s)
  }

  claim after DocumentHost.store_minutes(_, items, _) failed trouble {
    not trouble.may_take_effect or is_recorded(host.minutes_name, items, job.settle)
  }

  items = edition.items()
  page = page_of(edition, job.host)
  Ledger.note_sending(host.digest_of(page))
  check_links(job, edition.links(), stored)
  succession.check_minutes(job)
  job.require_public(items)
  if Ledger.is_superseded() {
    fail Trouble { reason: "other minutes replaced this run's", is_lasting: true }
  }

  job.recording(host.minutes_name, items, () => job.host.store_minutes(items, page)) catch trouble {
    fail Trouble { ..trouble, reason: "can't store the minutes: {trouble.reason}" }
  }
}

// It's given nothing of the packet but the edition.
fn page_of(edition: Edition, documents: DocumentHost) -> Text {
  claim before DocumentHost.link(_, name) {
    any file in edition.links() { file.hosted_name() == name }
  }

  edition.html(file => documents.link(file.hosted_name())).text()
}

fn check_links(job: Job, files: [Attachment], stored: Map<Text, Digest>) {
  claim if succeeds {
    every file in files { check_attachment(file: file) returned _ }
  }

  _ = tasks.map(files, max_tasks: job.max_uploads, file => check_attachment(job, file, stored))
}

fn check_attachment(job: Job, file: Attachment, stored: Map<Text, Digest>) {
  claim if succeeds {
    stored.get(file.hosted_name()) is some(digest)
      and DocumentHost.check_link(name: file.hosted_name(), digest: digest) returned _
  }

  claim if succeeds { Ledger.is_exposed(name: file.hosted_name()) returned false }

  // The host may have listed it with another item, and it's withdrawn with any of them.
  name = file.hosted_name()
  if Ledger.is_exposed(name) {
    fail Trouble {
      reason: "the link to {file.path} doesn't work: it's being withdrawn with another item",
      is_lasting: true,
    }
  }

  digest = stored.get(name) else panic("an item that was skipped stays confidential")
  retrying(is_urgent: true, () => job.host.check_link(name, digest)) catch trouble {
    fail Trouble {
      reason: "the link to {file.path} doesn't work: {trouble.reason}",
      is_lasting: true,
    }
  }
}

// Returns true as soon as there's more news than what has been `handled`, or the run is superseded.
fn wait_for_news(handled: News, timeout: Duration) -> Bool {
  ledger.changed.wait_until(timeout, () => Ledger.news() != handled or Ledger.is_superseded())
}
