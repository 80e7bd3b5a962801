// Harms that the ledger is proved to rule out, whatever its rules are meant to be.
part of ledger

// A file drops off the list of exposed ones while its upload could still land.
pub proof fn a_straggler_stays_exposed(
  records: Records,
  name: Text,
  item: Text,
  lands_at: MonotonicTime,
  removed_at: MonotonicTime,
) {
  require removed_at <= lands_at
  claim after_early_removal(records, name, item, lands_at, removed_at).is_exposed(name)
}

fn after_early_removal(
  take records: Records,
  name: Text,
  item: Text,
  lands_at: MonotonicTime,
  removed_at: MonotonicTime,
) -> Records {
  _ = records.withhold(item, removed_at)
  records.record_upload(name, [item], lands_at)
  _ = records.confirm_removal(name, removed_at)
  records
}

// An item becomes confidential in a run that has had no listing, and the run ends
// without naming a file that could show it.
pub proof fn an_unlisted_file_is_named(
  records: Records,
  item: Item,
  seen_at: MonotonicTime,
  listing_then_fails: Bool,
) {
  require records.listings.first is not :received
  require records.inventory.packet_items.has(item)
    and not records.classifications.confidential.has(item.id)

  spec reported = after_withholding(records, item.id, seen_at, listing_then_fails)
  claim reported.is_exposed(host.minutes_name)
  claim every file in item.files() { reported.is_exposed(file.hosted_name()) }

  prove reported.inventory.packet_items == records.inventory.packet_items
    and reported.classifications.confidential.has(item.id)
  prove reported.inventory.supposes(item.id)
  prove every file in item.files() { reported.inventory.holds(file.hosted_name(), item.id) }
}

fn after_withholding(
  take records: Records,
  id: Str,
  seen_at: MonotonicTime,
  listing_then_fails: Bool,
) -> Records {
  _ = records.withhold(id, seen_at)
  if listing_then_fails { records.note_failed_survey("", seen_at) }
  records.at_worst()
}

// An item becomes confidential, and because another run's minutes are seen before or after
// that, the run ends without naming the minutes.
pub proof fn superseding_hides_nothing(
  records: Records,
  id: Text,
  digest: Digest,
  seen_at: MonotonicTime,
) {
  require not records.classifications.confidential.has(id)
  require records.is_superseded() or not records.authorship.own_pages.has(digest)
  claim after_both(records, id, digest, seen_at).is_exposed(host.minutes_name)
}

fn after_both(take records: Records, id: Str, digest: Digest, seen_at: MonotonicTime) -> Records {
  _ = records.withhold(id, seen_at)
  records.note_served(digest, seen_at)
  records.at_worst()
}

// A withheld item is public for a while, and when it's confidential again, the run ends
// without naming the files that another run may have put back.
pub proof fn a_repeat_is_named(records: Records, id: Text, seen_at: MonotonicTime) {
  require records.classifications.confidential.has(id)
    and not records.classifications.is_reclassified_since(id, records.classifications.count)
  claim after_repeat(records, id, seen_at).inventory.supposes(id)
  claim after_repeat(records, id, seen_at).general_warning(:every_listing, true) is not none
}

fn after_repeat(take records: Records, id: Text, seen_at: MonotonicTime) -> Records {
  records.note_public([id], records.reclassifications())
  _ = records.withhold(id, seen_at)
  records.at_worst()
}

// Amending takes down something that the clerk's packet needs, or that the minutes on the
// host may still link to.
pub proof fn amending_spares_what_is_linked(records: Records, name: Text) {
  require records.is_removable_leftover(name)
  claim records.leftovers.amends and records.has_published() and not records.is_superseded()
  claim name != host.minutes_name
  claim every item in records.inventory.packet_items {
    every file in item.files() { file.hosted_name() != name }
  }
}
