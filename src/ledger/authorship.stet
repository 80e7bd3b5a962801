// Every run's minutes have the same address. This is what's known of whose are there.
import /src/host { Digest }

pub type Authorship {
  pub readonly own_pages: Set<Digest> = Set(),  // every page that this run has set about sending
  pub readonly has_published: Bool = false,

  // No upload of the run's own minutes can land after this.
  pub readonly own_settle_at: MonotonicTime = MonotonicTime.distant_past(),
  others_seen_at: MonotonicTime? = none,  // when the latest check that found others began
  withdrew_others: Bool = false,
}

// What a superseded run did to the minutes that replaced its own.
pub type OtherMinutes =
  | left_alone
  | withdrawn
  | in_doubt  // one of its calls may have taken them down, or overwritten them

pub fn Authorship.new() -> Authorship { Authorship {} }

pub fn Authorship.is_superseded(self) -> Bool { @others_seen_at is not none }

// Whether other minutes have been seen since the last of this run's could land.
pub fn Authorship.are_own_gone(self) -> Bool {
  @others_seen_at is some(seen_at) and seen_at > @own_settle_at
}

pub fn Authorship.note_sending(edit self, page: Digest) { _ = @own_pages.add(page) }

pub fn Authorship.note_sent(edit self, settles_at: MonotonicTime) {
  @own_settle_at = max(@own_settle_at, settles_at)
}

pub fn Authorship.note_published(edit self) { @has_published = true }

pub fn Authorship.note_others(edit self, seen_at: MonotonicTime) {
  @others_seen_at = max(@others_seen_at else seen_at, seen_at)
}

pub fn Authorship.note_removed(edit self) { @withdrew_others = @is_superseded() }

// None of the run's DELETEs of the minutes can act after `deletes_settle_at`.
pub fn Authorship.other_minutes(self, deletes_settle_at: MonotonicTime) -> OtherMinutes? {
  seen_at = try @others_seen_at
  if @withdrew_others { return :withdrawn }
  if max(@own_settle_at, deletes_settle_at) < seen_at { :left_alone } else { :in_doubt }
}
