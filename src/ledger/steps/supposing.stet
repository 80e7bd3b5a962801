// What the ledger supposes to be on the host, when there's no listing to say.
part of ledger

// What to tell the clerk from. A listing that's still awaited is no reason to remove anything, but
// the run may end without it.
pub fn Records.at_worst(self) -> Records {
  claim every name in @exposed() { result.is_exposed(name) }
  claim result.inventory.forgets_nothing(@inventory)
    and identical(result.classifications.confidential, @classifications.confidential)
  claim if @listings.first is :awaited {
    every id in @classifications.confidential {
      result.is_exposed(host.minutes_name) and result.inventory.supposes(id)
    }
  }

  claim if @authorship.is_superseded() {
    every id in @listings.items_maybe_in_minutes { result.inventory.shows(host.minutes_name, id) }
  }

  claim every id in @listings.items_maybe_put_back { result.inventory.supposes(id) }
  claim every id in @classifications.confidential {
    if @inventory.supposes(id) { result.inventory.supposes(id) }
  }

  claim if @listings.first is not :awaited
      and @listings.items_maybe_put_back.is_empty()
      and (not @authorship.is_superseded() or @listings.items_maybe_in_minutes.is_empty()) {
    identical(result, self)
  }

  var worst = copy self
  worst.suppose_what_is_in_doubt(@inventory.earlier_calls_settle_at)
  prove every name: Text {
    if @is_exposed(name) { worst.is_exposed(name) }
  }

  worst
}

// Every item that was in doubt in `earlier` has its files recorded.
spec fn Records.has_supposed(self, earlier: Records) -> Bool {
  for_first_listing = if earlier.listings.first is :awaited {
    @listings.first is :failed
      and every id in earlier.classifications.confidential { @inventory.supposes(id) }
  }

  for_other_minutes = if earlier.authorship.is_superseded() {
    every id in earlier.listings.items_maybe_in_minutes { @inventory.shows(host.minutes_name, id) }
  }

  for_first_listing
    and for_other_minutes
    and every id in earlier.listings.items_maybe_put_back { @inventory.supposes(id) }
}

// Records the files that only a listing could have ruled out.
fn Records.suppose_what_is_in_doubt(edit self, asked_at: MonotonicTime) {
  claim @has_supposed(old self) and @inventory.forgets_nothing(old @inventory)

  if @listings.first is :awaited {
    @listings.give_up_on_first()
    @inventory.suppose(@classifications.confidential.keys())
  }

  if not @listings.items_maybe_put_back.is_empty() {
    @inventory.suppose(@listings.take_items_maybe_put_back())
  }

  @suppose_other_minutes(asked_at)
}

fn Records.suppose_other_minutes(edit self, asked_at: MonotonicTime) {
  claim if @authorship.is_superseded() {
    every id in old @listings.items_maybe_in_minutes { @inventory.shows(host.minutes_name, id) }
  }

  claim if not @authorship.is_superseded() or (old @listings).items_maybe_in_minutes.is_empty() {
    identical(self, old self)
  }

  claim @inventory.forgets_nothing(old @inventory)

  if not @authorship.is_superseded() or @listings.items_maybe_in_minutes.is_empty() { return }

  @inventory.record_other_minutes(@listings.take_items_maybe_in_minutes(), asked_at)
}
