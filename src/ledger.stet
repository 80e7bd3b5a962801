// What the run knows: which items are confidential, and which files may be on the host.
import tasks
import ./host { Digest, ListedFile }
import ./ledger/authorship { Authorship, OtherMinutes }
import ./ledger/classifications { Classifications }
import ./ledger/inventory { HostedFile, Inventory, just_before }
import ./ledger/leftovers { Leftovers }
import ./ledger/listings { FirstListing, Listings, Need, Request, Survey, Verdict }
import ./packet { Item }

// Woken when an item becomes confidential, when the run publishes, is superseded or is told to
// stop, and when the exposed files, the leftovers, the survey or the follow-ups change.
pub const changed = tasks.Notify.new()

pub shared port Ledger = Records {
  withhold,
  note_public,
  reclassifications,
  confidential,
  has_confidential,
  is_confidential,
  record_upload,
  has_settled_by,
  confirm_removal,
  confirm_own_minutes,
  confirm_own_attachment,
  may_be_hosted,
  first_listing,
  note_listing,
  note_failed_survey,
  survey,
  abandon_survey,
  files,
  exposed,
  is_exposed,
  at_worst,
  has_published,
  is_superseded,
  are_own_minutes_gone,
  note_sending,
  note_served,
  note_minutes_gone,
  note_minutes_replaced,
  other_minutes,
  news,
  awaited_follow_ups,
  note_failed_follow_up,
  abandon_follow_ups,
  general_warning,
  remaining_leftovers,
  is_amending,
  note_signal,
  is_removable_leftover,
  removable_leftovers,
  removed_leftovers,
}

// Counts of the two things that call for new minutes.
pub data News {
  reclassifications: Int,
  late_minutes: Int,  // the follow-ups that found minutes with a confidential item
}

pub type Records {
  classifications: Classifications,
  inventory: Inventory,
  listings: Listings,
  authorship: Authorship,
  leftovers: Leftovers,
}
  // A run stays superseded, and so never sends minutes again.
  claim every method {
    if (old self).is_superseded() { @authorship.is_superseded() }
  }

  // An item is never public again.
  claim every method {
    every id in old @classifications.confidential { @classifications.confidential.has(id) }
  }

  // Only a confidential item is owed a follow-up.
  claim @listings.follow_ups.owed.is_empty() or not @classifications.confidential.is_empty()

  // Neither the minutes nor an attachment is ever taken for a leftover.
  claim every name in @leftovers.remaining {
    name != host.minutes_name and not @inventory.owners.has(name)
  }

  claim every method {
    identical(@inventory.packet_items, old @inventory.packet_items)
  }

  // A leftover is forgotten only along with its record, which takes a confirmed removal.
  claim every method {
    every name in old @leftovers.remaining {
      @leftovers.remaining.has(name) or not @inventory.files.has(name)
    }
  }

pub fn Records.new(
  take packet_items: List<Item>,
  started_at: MonotonicTime,
  settle: Duration,
  amends: Bool = false,
) -> Records {
  claim result.inventory.earlier_calls_settle_at == started_at + settle
  claim result.listings.follow_ups.settle == settle
  claim identical(result.inventory.packet_items, old packet_items)
  claim result.is_amending() == amends and not result.has_published()

  Records {
    classifications: Classifications(),
    inventory: Inventory(packet_items, started_at + settle),
    listings: Listings(settle),
    authorship: Authorship(),
    leftovers: Leftovers(amends),
  }
}

// Nothing has been forgotten since `earlier`, but for items of the minutes that await a listing.
spec fn Records.only_defers(self, earlier: Inventory) -> Bool {
  every name, before in earlier.files {
    @inventory.files.get(name) is some(file)
      and file.settles_at >= before.settles_at
      and every id in before.items {
        file.items.has(id)
          or (name == host.minutes_name
            and @authorship.are_own_gone()
            and @listings.items_maybe_in_minutes.has(id))
      }
  }
}

// Returns true if that's a reclassification. The item stays withheld, whatever the agenda says
// later.
pub fn Records.withhold(edit self, item: Str, seen_at: MonotonicTime) -> Bool {
  claim result
    == (not (old @classifications).confidential.has(item)
      or (old @classifications).seen_as_public.has(item))
  claim if result {
    @classifications.is_reclassified_since(item, (old self).reclassifications())
  }

  claim if (old @classifications).seen_as_public.has(item) {
    @listings.follow_ups.owed.has(seen_at)
  }

  claim every id: Text {
    @classifications.confidential.has(id)
      == (id == item or (old @classifications).confidential.has(id))
  }

  claim if @listings.first is not :failed and not @authorship.are_own_gone() {
    identical(@inventory.files, old @inventory.files)
  }

  claim if @listings.first is :failed and result { @inventory.supposes(item) }
  claim if not @authorship.are_own_gone() { @inventory.forgets_nothing(old @inventory) }
  claim @only_defers(old @inventory)

  // Another run may have added to the item since the host was listed.
  claim if result {
    @listings.survey is :incomplete(_) and @listings.items_maybe_in_minutes.has(item)
  }

  reclassification = @classifications.note_confidential(item) else return false
  @listings.note_reclassification(reclassification, seen_at)
  if @authorship.are_own_gone() { @defer_to_listing(item) }
  if @listings.first is :failed { @inventory.suppose([item]) }
  true
}

// Takes note of an answer that was asked for after `count_before` reclassifications.
pub fn Records.note_public(edit self, items: [Text], count_before: Int) {
  claim every item in items {
    if not @classifications.is_reclassified_since(item, count_before) {
      @classifications.seen_as_public.has(item)
    }
  }

  @classifications.note_public(items, count_before)
}

pub fn Records.reclassifications(self) -> Int { @classifications.count }

pub fn Records.confidential(self) -> Set<Text> {
  claim every id: Text { result.has(id) == @is_confidential(id) }

  @classifications.confidential
}

pub fn Records.has_confidential(self) -> Bool { not @classifications.confidential.is_empty() }

pub fn Records.is_confidential(self, item: Str) -> Bool { @classifications.confidential.has(item) }

// Takes note of an upload by this run, which may land until `settles_at`.
pub fn Records.record_upload(edit self, name: Str, items: [Text], settles_at: MonotonicTime) {
  claim @inventory.has_record(name, items, settles_at)
    and @inventory.forgets_nothing(old @inventory)
  claim if name == host.minutes_name { @authorship.own_settle_at >= settles_at }
  claim identical(self, Records { ..old self, inventory: @inventory, authorship: @authorship })

  @inventory.record(name, items, settles_at)
  if name == host.minutes_name { @authorship.note_sent(settles_at) }
}

pub fn Records.has_settled_by(self, name: Str, time: MonotonicTime) -> Bool {
  @inventory.has_settled_by(name, time)
}

// Takes note of a removal that began at `began_at` and succeeded. Returns true if the file is now
// gone for good, and false if an upload could have landed behind the removal.
pub fn Records.confirm_removal(edit self, name: Str, began_at: MonotonicTime) -> Bool {
  claim result == ((old @inventory).files.get(name) is some(file) and file.settles_at < began_at)
  claim if result { not @inventory.files.has(name) }
  claim every other, file in old @inventory.files {
    (result and other == name) or @inventory.files.get(other) == file
  }

  claim identical(@classifications.confidential, old @classifications.confidential)

  if not @inventory.has_settled_by(name, began_at) { return false }

  @leftovers.note_gone(name, was_exposed: @shows_confidential(name))
  @inventory.forget(name)
  true
}

// Takes note that this run's minutes have replaced any other run's, and so show only items from its
// packet. Minutes that are being withdrawn stay exposed, since a DELETE may be on its way.
pub fn Records.confirm_own_minutes(edit self) {
  claim every name, before in old @inventory.files {
    @inventory.files.get(name) is some(file)
      and file.settles_at == before.settles_at
      and every id in before.items {
        file.items.has(id)
          or (name == host.minutes_name
            and not @classifications.confidential.has(id)
            and every item in @inventory.packet_items { item.id != id })
      }
  }

  @authorship.note_published()
  packet_ids = Set.of(@inventory.packet_items.map(item => Text(item.id)))
  @inventory.keep_items(
    host.minutes_name,
    id => @classifications.confidential.has(id) or packet_ids.has(id),
  )
}

// The same for an attachment, which then shows only its own item.
pub fn Records.confirm_own_attachment(edit self, name: Str, item: Str) {
  claim every other, before in old @inventory.files {
    @inventory.files.get(other) is some(file)
      and file.settles_at == before.settles_at
      and every id in before.items {
        file.items.has(id)
          or (other == name and id != item and not @classifications.confidential.has(id))
      }
  }

  @inventory.keep_items(name, id => id == item or @classifications.confidential.has(id))
}

pub fn Records.may_be_hosted(self, name: Str) -> Bool { @inventory.files.has(name) }

pub fn Records.files(self) -> Map<Text, HostedFile> { @inventory.files }

pub fn Records.is_exposed(self, name: Str) -> Bool { @shows_confidential(name) }

// The ledger's own steps ask this, since claims about the callers count the calls of `is_exposed`.
fn Records.shows_confidential(self, name: Str) -> Bool {
  @inventory.files.get(name) is some(file) and @classifications.any_confidential(file.items)
}

// The names of the files that disclose a confidential item, and aren't known to be gone.
pub fn Records.exposed(self) -> List<Text> {
  claim every name: Text {
    result.has(name)
      == (@inventory.files.get(name) is some(file)
        and any item in file.items { @classifications.confidential.has(item) })
  }

  @inventory.files.keys().filter(name => @is_exposed(name))
}

// What to tell the clerk from. A listing that's still awaited is no reason to remove anything, but
// the run may end without it.
pub fn Records.at_worst(self) -> Records {
  claim every name in @exposed() { result.is_exposed(name) }
  claim result.inventory.forgets_nothing(@inventory)
    and identical(result.classifications.confidential, @classifications.confidential)
  claim if @listings.first is :awaited {
    every id in @classifications.confidential {
      result.is_exposed(host.minutes_name) and result.inventory.supposes(id)
    }
  }

  claim if @authorship.is_superseded() {
    every id in @listings.items_maybe_in_minutes { result.inventory.shows(host.minutes_name, id) }
  }

  claim every id in @listings.items_maybe_put_back { result.inventory.supposes(id) }
  claim every id in @classifications.confidential {
    if @inventory.supposes(id) { result.inventory.supposes(id) }
  }

  claim if @listings.first is not :awaited
      and @listings.items_maybe_put_back.is_empty()
      and (not @authorship.is_superseded() or @listings.items_maybe_in_minutes.is_empty()) {
    identical(result, self)
  }

  var worst = copy self
  worst.suppose_what_is_in_doubt(@inventory.earlier_calls_settle_at)
  prove every name: Text {
    if @is_exposed(name) { worst.is_exposed(name) }
  }

  worst
}

// Every item that was in doubt in `earlier` has its files recorded.
spec fn Records.has_supposed(self, earlier: Records) -> Bool {
  for_first_listing = if earlier.listings.first is :awaited {
    @listings.first is :failed
      and every id in earlier.classifications.confidential { @inventory.supposes(id) }
  }

  for_other_minutes = if earlier.authorship.is_superseded() {
    every id in earlier.listings.items_maybe_in_minutes { @inventory.shows(host.minutes_name, id) }
  }

  for_first_listing
    and for_other_minutes
    and every id in earlier.listings.items_maybe_put_back { @inventory.supposes(id) }
}

// Records the files that only a listing could have ruled out.
fn Records.suppose_what_is_in_doubt(edit self, asked_at: MonotonicTime) {
  claim @has_supposed(old self) and @inventory.forgets_nothing(old @inventory)

  if @listings.first is :awaited {
    @listings.give_up_on_first()
    @inventory.suppose(@classifications.confidential.keys())
  }

  if not @listings.items_maybe_put_back.is_empty() {
    @inventory.suppose(@listings.take_items_maybe_put_back())
  }

  @suppose_other_minutes(asked_at)
}

fn Records.suppose_other_minutes(edit self, asked_at: MonotonicTime) {
  claim if @authorship.is_superseded() {
    every id in old @listings.items_maybe_in_minutes { @inventory.shows(host.minutes_name, id) }
  }

  claim if not @authorship.is_superseded() or (old @listings).items_maybe_in_minutes.is_empty() {
    identical(self, old self)
  }

  claim @inventory.forgets_nothing(old @inventory)

  if not @authorship.is_superseded() or @listings.items_maybe_in_minutes.is_empty() { return }

  @inventory.record_other_minutes(@listings.take_items_maybe_in_minutes(), asked_at)
}

// ## Whose minutes are out

pub fn Records.has_published(self) -> Bool { @authorship.has_published }

pub fn Records.is_superseded(self) -> Bool { @authorship.is_superseded() }

pub fn Records.are_own_minutes_gone(self) -> Bool { @authorship.are_own_gone() }

// Takes note of a page that's about to be sent.
pub fn Records.note_sending(edit self, digest: Digest) {
  claim every page: Digest {
    @authorship.own_pages.has(page) == (page == digest or (old @authorship).own_pages.has(page))
  }

  claim identical(self, Records { ..old self, authorship: @authorship })

  @authorship.note_sending(digest)
}

// Takes note of the minutes that were found by a check that began at `began_at`.
pub fn Records.note_served(edit self, digest: Digest, began_at: MonotonicTime) {
  claim @authorship.is_superseded()
    == ((old self).is_superseded() or not (old @authorship).own_pages.has(digest))
  claim @only_defers(old @inventory)
  claim every id in old @listings.items_maybe_in_minutes {
    @listings.items_maybe_in_minutes.has(id) or @inventory.shows(host.minutes_name, id)
  }

  claim identical(@classifications.confidential, old @classifications.confidential)

  if @authorship.own_pages.has(digest) { return }

  was_superseded = @authorship.is_superseded()
  were_gone = @authorship.are_own_gone()
  @authorship.note_others(began_at)

  // If the agenda can't be checked at the end, the report has to name these minutes too.
  if not @inventory.files.has(host.minutes_name) {
    public = @inventory.packet_items
      .map(item => Text(item.id))
      .filter(id => not @classifications.confidential.has(id))
    @inventory.record(host.minutes_name, public, @inventory.earlier_calls_settle_at)
  }

  if was_superseded and were_gone == @authorship.are_own_gone() { return }

  // The items that are already confidential may be in these minutes, whatever the last ones showed.
  if @authorship.are_own_gone() {
    for id in @classifications.confidential.keys() { @defer_to_listing(id) }
  }

  if @has_confidential() {
    @listings.reopen_survey("it hasn't been listed since other minutes appeared")
  }

  if @listings.has_survey_failed { @suppose_other_minutes(began_at) }
}

// The other run may have replaced its minutes, so it takes a listing to say if they show the item.
fn Records.defer_to_listing(edit self, id: Str) {
  if @inventory.files.get(host.minutes_name)?.items.has(id) != true { return }

  @inventory.keep_items(host.minutes_name, item => item != id)
  @listings.doubt_minutes(id)
}

// Takes note that the minutes were deleted after `count_before` reclassifications, and are gone.
pub fn Records.note_minutes_gone(edit self, count_before: Int) {
  claim @still_doubts_minutes(old @listings, count_before)
  claim identical(self, Records { ..old self, authorship: @authorship, listings: @listings })

  @authorship.note_removed()
  @listings.account_for_minutes(@classifications, count_before)
}

// Takes note that the run has published minutes that it made after `count_before` of them.
pub fn Records.note_minutes_replaced(edit self, count_before: Int) {
  claim @still_doubts_minutes(old @listings, count_before)
  claim identical(self, Records { ..old self, listings: @listings })

  @listings.account_for_minutes(@classifications, count_before)
}

// A call says nothing about the items that were reclassified after it was made.
spec fn Records.still_doubts_minutes(self, earlier: Listings, count_before: Int) -> Bool {
  every id in earlier.items_maybe_in_minutes {
    if @classifications.is_reclassified_since(id, count_before) {
      @listings.items_maybe_in_minutes.has(id)
    }
  }
}

// It's none unless the run is superseded. None of its DELETEs of the minutes can act after
// `deletes_settle_at`.
pub fn Records.other_minutes(self, deletes_settle_at: MonotonicTime) -> OtherMinutes? {
  claim (result is not none) == @authorship.is_superseded()

  @authorship.other_minutes(deletes_settle_at)
}

// ## Listings

pub fn Records.first_listing(self) -> FirstListing { @listings.first }

pub fn Records.survey(self) -> Survey { @listings.survey }

// Takes note of a listing that worked, whatever it was asked for.
pub fn Records.note_listing(
  edit self,
  request: Request,
  files: [ListedFile],
  received_at: MonotonicTime,
) -> Verdict {
  // It ends the supposing, so all that it found is recorded.
  claim @listings.first is :received and @inventory.forgets_nothing(old @inventory)
  claim every file in files {
    @inventory.has_listed(file, min(received_at, @inventory.earlier_calls_settle_at))
  }

  claim if @listings.survey is :complete { request.asked_at > @inventory.earlier_calls_settle_at }
  claim @still_doubts_minutes(old @listings, request.reclassifications)

  // A follow-up is a listing that was asked for a whole settling time after its reclassification.
  claim every seen_at in old @listings.follow_ups.owed {
    seen_at <= request.asked_at - @listings.follow_ups.settle
      or @listings.follow_ups.owed.has(seen_at)
  }

  claim @has_noted_leftovers(old @leftovers, files, request.leftovers)
  claim identical(@classifications, old @classifications)
    and identical(@authorship, old @authorship)

  // The files are dated by the follow-ups that are owed, so they come before any is crossed off.
  // The order of the other steps doesn't matter.
  @record_listed(files, request.asked_at, received_at)
  @listings.follow_ups.note_listing(
    request.asked_at,
    files.any(file => @are_confidential_minutes(file)),
  )
  @note_leftovers(files, remained: request.leftovers)

  verdict = @verdict_on(request)
  @listings.note_success(verdict, @classifications, request.reclassifications)
  verdict
}

// A removal that's already under way could have missed a listed file. So each gets the later of two
// dates, and a removal that began before that has to be repeated.
fn Records.record_listed(
  edit self,
  files: [ListedFile],
  asked_at: MonotonicTime,
  received_at: MonotonicTime,
) {
  claim every file in files {
    @inventory.has_listed(file, min(received_at, @inventory.earlier_calls_settle_at))
  }

  claim @inventory.forgets_nothing(old @inventory)
  claim identical(self, Records { ..old self, inventory: @inventory })

  // An earlier run's upload could have landed just before the reply, unless those had all settled.
  by_earlier_run = min(received_at, @inventory.earlier_calls_settle_at)

  // A removal that a reclassification sets off can begin in the same instant, and that one counts.
  by_overlapping_run = just_before(@listings.follow_ups.removals_count_from(asked_at))
  for file in files {
    @inventory.record_listed(file, max(by_earlier_run, by_overlapping_run))
  }

  minutes = files.first_where(file => file.name == host.minutes_name) else return
  if @authorship.is_superseded() and @are_confidential_minutes(minutes) {
    @inventory.record_other_minutes(minutes.items, asked_at)
  }
}

fn Records.are_confidential_minutes(self, file: ListedFile) -> Bool {
  file.name == host.minutes_name and @classifications.any_confidential(file.items)
}

fn Records.verdict_on(self, request: Request) -> Verdict {
  if request.asked_at <= @inventory.earlier_calls_settle_at { return :too_early }
  if @classifications.count > request.reclassifications { :outdated } else { :current }
}

// Takes note that a survey's listing failed.
pub fn Records.note_failed_survey(edit self, take reason: Text, asked_at: MonotonicTime) {
  claim @listings.survey is :incomplete(_)
  claim @has_supposed(old self) and @inventory.forgets_nothing(old @inventory)
  claim (@listings.first is :received) == (old @listings.first is :received)

  @listings.note_failed_survey(reason)
  @suppose_what_is_in_doubt(asked_at)
}

pub fn Records.abandon_survey(edit self) {
  claim identical(self, Records { ..old self, listings: @listings })
  claim (@listings.survey is :complete) == (old @listings.survey is :complete)

  @listings.abandon_survey()
}

pub fn Records.news(self) -> News {
  News {
    reclassifications: @classifications.count,
    late_minutes: @listings.follow_ups.with_confidential_minutes,
  }
}

pub fn Records.awaited_follow_ups(self) -> List<MonotonicTime> { @listings.follow_ups.awaited() }

pub fn Records.note_failed_follow_up(edit self, take reason: Text) {
  @listings.follow_ups.note_failure(reason)
}

pub fn Records.abandon_follow_ups(edit self) { @listings.follow_ups.abandon() }

// The reason for the report's general warning, if it has one. A missing listing matters if
// something is confidential. It also does if neither service has answered, since there's then no
// list of the files that are in doubt.
pub fn Records.general_warning(self, need: Need, has_agenda_answered: Bool) -> Text? {
  claim if need is :every_listing and result is none { @listings.follow_ups.owed.is_empty() }

  is_blind = not has_agenda_answered and @listings.first is not :received
  if @classifications.confidential.is_empty() and not is_blind { return none }

  @listings.shortfall(need)
}

// ## Leftovers

// Takes note of the listed files that the packet doesn't account for. Once the run's minutes are
// out, a new one is a later run's. But those that `remained` when the host was asked have to be
// confirmed gone again, since the listing puts them back in the ledger.
fn Records.note_leftovers(edit self, files: [ListedFile], remained: Set<Text>) {
  claim identical(self, Records { ..old self, leftovers: @leftovers })
  claim @has_noted_leftovers(old @leftovers, files, remained)

  for file in files {
    if file.items.is_empty() or @inventory.is_in_packet(file.name) { continue }
    if not @authorship.has_published or remained.has(file.name) { @leftovers.add(file.name) }
  }
}

spec fn Records.has_noted_leftovers(
  self,
  earlier: Leftovers,
  files: [ListedFile],
  remained: Set<Text>,
) -> Bool {
  misses_none = @authorship.has_published or every file in files {
    if file.items.size > 0
        and file.name != host.minutes_name
        and not @inventory.owners.has(file.name) {
      @leftovers.remaining.has(file.name)
    }
  }

  adds_none = every name in @leftovers.remaining {
    earlier.remaining.has(name)
      or ((not @authorship.has_published or remained.has(name))
        and any file in files { file.name == name and file.items.size > 0 })
  }

  misses_none and adds_none
}

// A superseded run has none, since the other minutes may link to them.
pub fn Records.is_leftover(self, name: Str) -> Bool {
  @leftovers.remaining.has(name) and not @authorship.is_superseded()
}

// The leftovers that aren't known to be gone.
pub fn Records.remaining_leftovers(self) -> List<Text> {
  claim every name: Text {
    result.has(name) == (@leftovers.remaining.has(name) and not @authorship.is_superseded())
  }

  @leftovers.remaining.keys().filter(name => @is_leftover(name))
}

pub fn Records.is_amending(self) -> Bool { @leftovers.amends and not @authorship.is_superseded() }

// A signal ends the amending and the follow-ups, but not the withdrawals.
pub fn Records.note_signal(edit self) {
  claim not @is_amending() and @listings.follow_ups.owed == old @listings.follow_ups.owed
  claim identical(self, Records { ..old self, leftovers: @leftovers, listings: @listings })

  @leftovers.stop_amending()
  @listings.follow_ups.stop()
}

// The old minutes may link to a leftover until the run's own have replaced them. One that's exposed
// is withdrawn instead.
pub fn Records.is_removable_leftover(self, name: Str) -> Bool {
  @is_amending() and @has_published() and @is_leftover(name) and not @shows_confidential(name)
}

pub fn Records.removable_leftovers(self) -> List<Text> {
  @leftovers.remaining.keys().filter(name => @is_removable_leftover(name))
}

pub fn Records.removed_leftovers(self) -> List<Text> {
  @leftovers.removed.keys().filter(name => not @is_leftover(name))
}

// ## Harms

// The harm to rule out: a file drops off the list of exposed ones while its upload could still
// land.
pub proof fn a_straggler_stays_exposed(
  records: Records,
  name: Text,
  item: Text,
  lands_at: MonotonicTime,
  removed_at: MonotonicTime,
) {
  require removed_at <= lands_at
  claim after_early_removal(records, name, item, lands_at, removed_at).is_exposed(name)
}

fn after_early_removal(
  take records: Records,
  name: Text,
  item: Text,
  lands_at: MonotonicTime,
  removed_at: MonotonicTime,
) -> Records {
  _ = records.withhold(item, removed_at)
  records.record_upload(name, [item], lands_at)
  _ = records.confirm_removal(name, removed_at)
  records
}

// Another harm: an item becomes confidential in a run that has had no listing, and the run ends
// without naming a file that could show it.
pub proof fn an_unlisted_file_is_named(
  records: Records,
  item: Item,
  seen_at: MonotonicTime,
  listing_then_fails: Bool,
) {
  require records.listings.first is not :received
  require records.inventory.packet_items.has(item)
    and not records.classifications.confidential.has(item.id)

  spec reported = after_withholding(records, item.id, seen_at, listing_then_fails)
  claim reported.is_exposed(host.minutes_name)
  claim every file in item.files() { reported.is_exposed(file.hosted_name()) }

  prove reported.inventory.packet_items == records.inventory.packet_items
    and reported.classifications.confidential.has(item.id)
  prove reported.inventory.supposes(item.id)
  prove every file in item.files() { reported.inventory.holds(file.hosted_name(), item.id) }
}

fn after_withholding(
  take records: Records,
  id: Str,
  seen_at: MonotonicTime,
  listing_then_fails: Bool,
) -> Records {
  _ = records.withhold(id, seen_at)
  if listing_then_fails { records.note_failed_survey("", seen_at) }
  records.at_worst()
}

// A third: an item becomes confidential, and because another run's minutes are seen before or after
// that, the run ends without naming the minutes.
pub proof fn superseding_hides_nothing(
  records: Records,
  id: Text,
  digest: Digest,
  seen_at: MonotonicTime,
) {
  require not records.classifications.confidential.has(id)
  require records.is_superseded() or not records.authorship.own_pages.has(digest)
  claim after_both(records, id, digest, seen_at).is_exposed(host.minutes_name)
}

fn after_both(take records: Records, id: Str, digest: Digest, seen_at: MonotonicTime) -> Records {
  _ = records.withhold(id, seen_at)
  records.note_served(digest, seen_at)
  records.at_worst()
}

// A fourth: a withheld item is public for a while, and when it's confidential again, the run ends
// without naming the files that another run may have put back.
pub proof fn a_repeat_is_named(records: Records, id: Text, seen_at: MonotonicTime) {
  require records.classifications.confidential.has(id)
    and not records.classifications.is_reclassified_since(id, records.classifications.count)
  claim after_repeat(records, id, seen_at).inventory.supposes(id)
  claim after_repeat(records, id, seen_at).general_warning(:every_listing, true) is not none
}

fn after_repeat(take records: Records, id: Text, seen_at: MonotonicTime) -> Records {
  records.note_public([id], records.reclassifications())
  _ = records.withhold(id, seen_at)
  records.at_worst()
}

// A fifth: amending takes down something that the clerk's packet needs, or that the minutes on the
// host may still link to.
pub proof fn amending_spares_what_is_linked(records: Records, name: Text) {
  require records.is_removable_leftover(name)
  claim records.leftovers.amends and records.has_published() and not records.is_superseded()
  claim name != host.minutes_name
  claim every item in records.inventory.packet_items {
    every file in item.files() { file.hosted_name() != name }
  }
}
