// What the ledger makes of the minutes being sent, found or removed.
part of ledger

pub fn Records.has_published(self) -> Bool { @authorship.has_published }

pub fn Records.is_superseded(self) -> Bool { @authorship.is_superseded() }

pub fn Records.are_own_minutes_gone(self) -> Bool { @authorship.are_own_gone() }

// Takes note of a page that's about to be sent.
pub fn Records.note_sending(edit self, digest: Digest) {
  claim every page: Digest {
    @authorship.own_pages.has(page) == (page == digest or (old @authorship).own_pages.has(page))
  }

  claim identical(self, Records { ..old self, authorship: @authorship })

  @authorship.note_sending(digest)
}

// Takes note that this run's minutes have replaced any other run's, and so show only items from its
// packet. Minutes that are being withdrawn stay exposed, since a DELETE may be on its way.
pub fn Records.confirm_own_minutes(edit self) {
  claim every name, before in old @inventory.files {
    @inventory.files.get(name) is some(file)
      and file.settles_at == before.settles_at
      and every id in before.items {
        file.items.has(id)
          or (name == host.minutes_name
            and not @classifications.confidential.has(id)
            and every item in @inventory.packet_items { item.id != id })
      }
  }

  @authorship.note_published()
  packet_ids = Set.of(@inventory.packet_items.map(item => Text(item.id)))
  @inventory.keep_items(
    host.minutes_name,
    id => @classifications.confidential.has(id) or packet_ids.has(id),
  )
}

// Takes note of the minutes that were found by a check that began at `began_at`.
pub fn Records.note_served(edit self, digest: Digest, began_at: MonotonicTime) {
  claim @authorship.is_superseded()
    == ((old self).is_superseded() or not (old @authorship).own_pages.has(digest))
  claim @only_defers(old @inventory)
  claim every id in old @listings.items_maybe_in_minutes {
    @listings.items_maybe_in_minutes.has(id) or @inventory.shows(host.minutes_name, id)
  }

  claim identical(@classifications.confidential, old @classifications.confidential)

  if @authorship.own_pages.has(digest) { return }

  was_superseded = @authorship.is_superseded()
  were_gone = @authorship.are_own_gone()
  @authorship.note_others(began_at)

  // If the agenda can't be checked at the end, the report has to name these minutes too.
  if not @inventory.files.has(host.minutes_name) {
    public = @inventory.packet_items
      .map(item => Text(item.id))
      .filter(id => not @classifications.confidential.has(id))
    @inventory.record(host.minutes_name, public, @inventory.earlier_calls_settle_at)
  }

  if was_superseded and were_gone == @authorship.are_own_gone() { return }

  // The items that are already confidential may be in these minutes, whatever the last ones showed.
  if @authorship.are_own_gone() {
    for id in @classifications.confidential.keys() { @defer_to_listing(id) }
  }

  if @has_confidential() {
    @listings.reopen_survey("it hasn't been listed since other minutes appeared")
  }

  if @listings.has_survey_failed { @suppose_other_minutes(began_at) }
}

// The other run may have replaced its minutes, so it takes a listing to say if they show the item.
fn Records.defer_to_listing(edit self, id: Str) {
  if @inventory.files.get(host.minutes_name)?.items.has(id) != true { return }

  @inventory.keep_items(host.minutes_name, item => item != id)
  @listings.doubt_minutes(id)
}

// Nothing has been forgotten since `earlier`, but for items of the minutes that await a listing.
spec fn Records.only_defers(self, earlier: Inventory) -> Bool {
  every name, before in earlier.files {
    @inventory.files.get(name) is some(file)
      and file.settles_at >= before.settles_at
      and every id in before.items {
        file.items.has(id)
          or (name == host.minutes_name
            and @authorship.are_own_gone()
            and @listings.items_maybe_in_minutes.has(id))
      }
  }
}

// Takes note that the minutes were deleted after `count_before` reclassifications, and are gone.
pub fn Records.note_minutes_gone(edit self, count_before: Int) {
  claim @still_doubts_minutes(old @listings, count_before)
  claim identical(self, Records { ..old self, authorship: @authorship, listings: @listings })

  @authorship.note_removed()
  @listings.account_for_minutes(@classifications, count_before)
}

// The same for minutes that the run made after `count_before` reclassifications, and has published.
pub fn Records.note_minutes_replaced(edit self, count_before: Int) {
  claim @still_doubts_minutes(old @listings, count_before)
  claim identical(self, Records { ..old self, listings: @listings })

  @listings.account_for_minutes(@classifications, count_before)
}

// A call says nothing about the items that were reclassified after it was made.
spec fn Records.still_doubts_minutes(self, earlier: Listings, count_before: Int) -> Bool {
  every id in earlier.items_maybe_in_minutes {
    if @classifications.is_reclassified_since(id, count_before) {
      @listings.items_maybe_in_minutes.has(id)
    }
  }
}

// It's none unless the run is superseded. None of its DELETEs of the minutes can act after
// `deletes_settle_at`.
pub fn Records.other_minutes(self, deletes_settle_at: MonotonicTime) -> OtherMinutes? {
  claim (result is not none) == @authorship.is_superseded()

  @authorship.other_minutes(deletes_settle_at)
}
