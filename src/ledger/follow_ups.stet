// Another run's upload can land for the settling time after an item stops being public. So the host
// is listed once more when that time has passed, which is the reclassification's follow-up.

pub type FollowUps {
  pub readonly settle: Duration,

  // When each reclassification was seen that hasn't had its follow-up, earliest first.
  pub readonly owed: List<MonotonicTime> = [],

  // How many follow-ups have found minutes with a confidential item.
  pub readonly with_confidential_minutes: Int = 0,

  is_abandoned: Bool = false,  // until the next reclassification
  is_stopped: Bool = false,    // for good
  failure: Text? = none,       // why one failed, until a listing works
}
  claim every method { @settle == old @settle }

pub fn FollowUps.new(settle: Duration) -> FollowUps { FollowUps { settle } }

pub fn FollowUps.owe(edit self, seen_at: MonotonicTime) {
  _ = @owed.push_unique(seen_at)
  @is_abandoned = false
}

// The times at which they're due, unless the run has given up on them.
pub fn FollowUps.awaited(self) -> List<MonotonicTime> {
  if @is_abandoned or @is_stopped { [] } else { @owed.map(seen_at => seen_at + @settle) }
}

// A listing looks for what landed before a reclassification, or before its follow-up was due. A
// removal that began any earlier could have missed what the listing shows.
pub fn FollowUps.removals_count_from(self, asked_at: MonotonicTime) -> MonotonicTime {
  times =
    @owed.map(seen_at => if seen_at + @settle <= asked_at { seen_at + @settle } else { seen_at })
  times.max() else MonotonicTime.distant_past()
}

// Any listing serves as the follow-ups that were due when it was asked for.
pub fn FollowUps.note_listing(edit self, asked_at: MonotonicTime, has_confidential_minutes: Bool) {
  @failure = none
  seen_by = asked_at - @settle
  if @is_stopped or not @owed.any(seen_at => seen_at <= seen_by) { return }

  @owed.retain(seen_at => seen_at > seen_by)
  if has_confidential_minutes { @with_confidential_minutes += 1 }
}

pub fn FollowUps.note_failure(edit self, take reason: Text) { @failure = reason }

pub fn FollowUps.abandon(edit self) { @is_abandoned = true }

pub fn FollowUps.stop(edit self) {
  claim identical(self, FollowUps { ..old self, is_stopped: true })

  @is_stopped = true
}

// Why a reclassification hasn't had its follow-up, if one hasn't.
pub fn FollowUps.problem(self) -> Text? {
  claim (result is none) == @owed.is_empty()

  if @owed.is_empty() { return none }
  @failure else "it wasn't listed again once the last reclassification had settled"
}
