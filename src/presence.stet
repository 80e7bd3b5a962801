// Whether the host had any minutes at the last check that worked, whoever's they were.

pub shared port Presence = LatestChecks { note_found, note_missing, are_minutes_missing }
default Presence = LatestChecks {}

// A slow reply can arrive after a later check's, so checks are put in order by when they began.
pub type LatestChecks {
  found_at: MonotonicTime = MonotonicTime.distant_past(),
  missed_at: MonotonicTime = MonotonicTime.distant_past(),
}

pub fn LatestChecks.are_minutes_missing(self) -> Bool { @missed_at > @found_at }

pub fn LatestChecks.note_found(edit self, began_at: MonotonicTime) {
  claim @are_minutes_missing() == ((old self).are_minutes_missing() and began_at < old @missed_at)

  @found_at = max(@found_at, began_at)
}

pub fn LatestChecks.note_missing(edit self, began_at: MonotonicTime) {
  claim @are_minutes_missing() == ((old self).are_minutes_missing() or began_at > old @found_at)

  @missed_at = max(@missed_at, began_at)
}
