// What the run knows of the agenda and the host. Each field of Records has a module in ledger/ that
// holds one subject. The steps that tie those together are here, and in ledger/steps/.
part ledger/steps/listing, ledger/steps/minutes, ledger/steps/supposing, ledger/harms

import tasks
import ./host { Digest, ListedFile }
import ./ledger/authorship { Authorship, OtherMinutes }
import ./ledger/classifications { Classifications }
import ./ledger/inventory { HostedFile, Inventory, just_before }
import ./ledger/leftovers { Leftovers }
import ./ledger/listings { FirstListing, Listings, Need, Request, Survey, Verdict }
import ./packet { Item }

// Woken when an item becomes confidential, when the run publishes, is superseded or is told to
// stop, and when the exposed files, the leftovers, the survey or the follow-ups change.
pub const changed = tasks.Notify.new()

pub shared port Ledger = Records {
  // Items
  withhold,
  note_public,
  reclassifications,
  news,
  confidential,
  has_confidential,
  is_confidential,

  // Files
  record_upload,
  has_settled_by,
  confirm_removal,
  confirm_own_attachment,
  may_be_hosted,
  files,
  is_exposed,
  exposed,
  at_worst,

  // Leftovers
  remaining_leftovers,
  is_amending,
  note_signal,
  is_removable_leftover,
  removable_leftovers,
  removed_leftovers,

  // Listings
  first_listing,
  survey,
  note_listing,
  note_failed_survey,
  abandon_survey,
  awaited_follow_ups,
  note_failed_follow_up,
  abandon_follow_ups,
  general_warning,

  // The minutes
  has_published,
  is_superseded,
  are_own_minutes_gone,
  note_sending,
  confirm_own_minutes,
  note_served,
  note_minutes_gone,
  note_minutes_replaced,
  other_minutes,
}

pub type Records {
  classifications: Classifications,  // which items are confidential
  inventory: Inventory,              // which files may be on the host
  listings: Listings,                // what still awaits a listing
  authorship: Authorship,            // whose minutes are out
  leftovers: Leftovers,              // what the packet no longer has
}
  // A run stays superseded, and so never sends minutes again.
  claim every method {
    if (old self).is_superseded() { @authorship.is_superseded() }
  }

  // An item is never public again.
  claim every method {
    every id in old @classifications.confidential { @classifications.confidential.has(id) }
  }

  // Only a confidential item is owed a follow-up.
  claim @listings.follow_ups.owed.is_empty() or not @classifications.confidential.is_empty()

  // Neither the minutes nor an attachment is ever taken for a leftover.
  claim every name in @leftovers.remaining {
    name != host.minutes_name and not @inventory.owners.has(name)
  }

  // What the run began with never changes.
  claim every method {
    identical(@inventory.packet_items, old @inventory.packet_items)
      and @inventory.earlier_calls_settle_at == old @inventory.earlier_calls_settle_at
      and @listings.follow_ups.settle == old @listings.follow_ups.settle
  }

  // A leftover is forgotten only along with its record, which takes a confirmed removal.
  claim every method {
    every name in old @leftovers.remaining {
      @leftovers.remaining.has(name) or not @inventory.files.has(name)
    }
  }

pub fn Records.new(
  take packet_items: List<Item>,
  started_at: MonotonicTime,
  settle: Duration,
  amends: Bool = false,
) -> Records {
  claim result.inventory.earlier_calls_settle_at == started_at + settle
  claim result.listings.follow_ups.settle == settle
  claim identical(result.inventory.packet_items, old packet_items)
  claim result.is_amending() == amends and not result.has_published()

  Records {
    classifications: Classifications(),
    inventory: Inventory(packet_items, started_at + settle),
    listings: Listings(settle),
    authorship: Authorship(),
    leftovers: Leftovers(amends),
  }
}

// ## Items

// Returns true if that's a reclassification. The item stays withheld, whatever the agenda says
// later.
pub fn Records.withhold(edit self, item: Str, seen_at: MonotonicTime) -> Bool {
  claim result
    == (not (old @classifications).confidential.has(item)
      or (old @classifications).seen_as_public.has(item))
  claim if result {
    @classifications.is_reclassified_since(item, (old self).reclassifications())
  }

  claim if (old @classifications).seen_as_public.has(item) {
    @listings.follow_ups.owed.has(seen_at)
  }

  claim every id: Text {
    @classifications.confidential.has(id)
      == (id == item or (old @classifications).confidential.has(id))
  }

  claim if @listings.first is not :failed and not @authorship.are_own_gone() {
    identical(@inventory.files, old @inventory.files)
  }

  claim if @listings.first is :failed and result { @inventory.supposes(item) }
  claim if not @authorship.are_own_gone() { @inventory.forgets_nothing(old @inventory) }
  claim @only_defers(old @inventory)

  // Another run may have added to the item since the host was listed.
  claim if result {
    @listings.survey is :incomplete(_) and @listings.items_maybe_in_minutes.has(item)
  }

  reclassification = @classifications.note_confidential(item) else return false
  @listings.note_reclassification(reclassification, seen_at)
  if @authorship.are_own_gone() { @defer_to_listing(item) }
  if @listings.first is :failed { @inventory.suppose([item]) }
  true
}

// Takes note of an answer that was asked for after `count_before` reclassifications.
pub fn Records.note_public(edit self, items: [Text], count_before: Int) {
  claim every item in items {
    if not @classifications.is_reclassified_since(item, count_before) {
      @classifications.seen_as_public.has(item)
    }
  }

  @classifications.note_public(items, count_before)
}

pub fn Records.reclassifications(self) -> Int { @classifications.count }

// Counts of the two things that call for new minutes.
pub data News {
  reclassifications: Int,
  late_minutes: Int,  // the follow-ups that found minutes with a confidential item
}

pub fn Records.news(self) -> News {
  News {
    reclassifications: @classifications.count,
    late_minutes: @listings.follow_ups.with_confidential_minutes,
  }
}

pub fn Records.confidential(self) -> Set<Text> {
  claim every id: Text { result.has(id) == @is_confidential(id) }

  @classifications.confidential
}

pub fn Records.has_confidential(self) -> Bool { not @classifications.confidential.is_empty() }

pub fn Records.is_confidential(self, item: Str) -> Bool { @classifications.confidential.has(item) }

// ## Files

// Takes note of an upload by this run, which may land until `settles_at`.
pub fn Records.record_upload(edit self, name: Str, items: [Text], settles_at: MonotonicTime) {
  claim @inventory.has_record(name, items, settles_at)
    and @inventory.forgets_nothing(old @inventory)
  claim if name == host.minutes_name { @authorship.own_settle_at >= settles_at }
  claim identical(self, Records { ..old self, inventory: @inventory, authorship: @authorship })

  @inventory.record(name, items, settles_at)
  if name == host.minutes_name { @authorship.note_sent(settles_at) }
}

pub fn Records.has_settled_by(self, name: Str, time: MonotonicTime) -> Bool {
  @inventory.has_settled_by(name, time)
}

// Takes note of a removal that began at `began_at` and succeeded. Returns true if the file is now
// gone for good, and false if an upload could have landed behind the removal.
pub fn Records.confirm_removal(edit self, name: Str, began_at: MonotonicTime) -> Bool {
  claim result == ((old @inventory).files.get(name) is some(file) and file.settles_at < began_at)
  claim if result { not @inventory.files.has(name) }
  claim every other, file in old @inventory.files {
    (result and other == name) or @inventory.files.get(other) == file
  }

  claim identical(@classifications.confidential, old @classifications.confidential)

  if not @inventory.has_settled_by(name, began_at) { return false }

  @leftovers.note_gone(name, was_exposed: @shows_confidential(name))
  @inventory.forget(name)
  true
}

// Takes note that this run's attachment has replaced the host's copy, and so shows only its own
// item. One that's being withdrawn stays exposed, since a DELETE may be on its way.
pub fn Records.confirm_own_attachment(edit self, name: Str, item: Str) {
  claim every other, before in old @inventory.files {
    @inventory.files.get(other) is some(file)
      and file.settles_at == before.settles_at
      and every id in before.items {
        file.items.has(id)
          or (other == name and id != item and not @classifications.confidential.has(id))
      }
  }

  @inventory.keep_items(name, id => id == item or @classifications.confidential.has(id))
}

pub fn Records.may_be_hosted(self, name: Str) -> Bool { @inventory.files.has(name) }

pub fn Records.files(self) -> Map<Text, HostedFile> { @inventory.files }

pub fn Records.is_exposed(self, name: Str) -> Bool { @shows_confidential(name) }

// The ledger's own steps ask this, since claims about the callers count the calls of `is_exposed`.
fn Records.shows_confidential(self, name: Str) -> Bool {
  @inventory.files.get(name) is some(file) and @classifications.any_confidential(file.items)
}

// The names of the files that disclose a confidential item, and aren't known to be gone.
pub fn Records.exposed(self) -> List<Text> {
  claim every name: Text {
    result.has(name)
      == (@inventory.files.get(name) is some(file)
        and any item in file.items { @classifications.confidential.has(item) })
  }

  @inventory.files.keys().filter(name => @is_exposed(name))
}

// ## Leftovers

// A superseded run has none, since the other minutes may link to them.
pub fn Records.is_leftover(self, name: Str) -> Bool {
  @leftovers.remaining.has(name) and not @authorship.is_superseded()
}

// The leftovers that aren't known to be gone.
pub fn Records.remaining_leftovers(self) -> List<Text> {
  claim every name: Text {
    result.has(name) == (@leftovers.remaining.has(name) and not @authorship.is_superseded())
  }

  @leftovers.remaining.keys().filter(name => @is_leftover(name))
}

pub fn Records.is_amending(self) -> Bool { @leftovers.amends and not @authorship.is_superseded() }

// A signal ends the amending and the follow-ups, but not the withdrawals.
pub fn Records.note_signal(edit self) {
  claim not @is_amending() and @listings.follow_ups.owed == old @listings.follow_ups.owed
  claim identical(self, Records { ..old self, leftovers: @leftovers, listings: @listings })

  @leftovers.stop_amending()
  @listings.follow_ups.stop()
}

// The old minutes may link to a leftover until the run's own have replaced them. One that's exposed
// is withdrawn instead.
pub fn Records.is_removable_leftover(self, name: Str) -> Bool {
  @is_amending() and @has_published() and @is_leftover(name) and not @shows_confidential(name)
}

pub fn Records.removable_leftovers(self) -> List<Text> {
  @leftovers.remaining.keys().filter(name => @is_removable_leftover(name))
}

pub fn Records.removed_leftovers(self) -> List<Text> {
  @leftovers.removed.keys().filter(name => not @is_leftover(name))
}
