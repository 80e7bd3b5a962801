// What the ledger makes of a listing that works or fails.
part of ledger

pub fn Records.first_listing(self) -> FirstListing { @listings.first }

pub fn Records.survey(self) -> Survey { @listings.survey }

// Takes note of a listing that worked, whatever it was asked for.
pub fn Records.note_listing(
  edit self,
  request: Request,
  files: [ListedFile],
  received_at: MonotonicTime,
) -> Verdict {
  // It ends the supposing, so all that it found is recorded.
  claim @listings.first is :received and @inventory.forgets_nothing(old @inventory)
  claim every file in files {
    @inventory.has_listed(file, min(received_at, @inventory.earlier_calls_settle_at))
  }

  claim if @listings.survey is :complete { request.asked_at > @inventory.earlier_calls_settle_at }
  claim @still_doubts_minutes(old @listings, request.reclassifications)

  // A follow-up is a listing that was asked for a whole settling time after its reclassification.
  claim every seen_at in old @listings.follow_ups.owed {
    seen_at <= request.asked_at - @listings.follow_ups.settle
      or @listings.follow_ups.owed.has(seen_at)
  }

  claim @leftovers.has_noted(
    old @leftovers,
    files,
    @inventory,
    @authorship.has_published,
    request.leftovers,
  )
  claim identical(@classifications, old @classifications)
    and identical(@authorship, old @authorship)

  // The files are dated by the follow-ups that are owed, so they come before any is crossed off.
  // The order of the other steps doesn't matter.
  @record_listed(files, request.asked_at, received_at)
  @listings.follow_ups.note_listing(
    request.asked_at,
    files.any(file => @are_confidential_minutes(file)),
  )
  @leftovers.note_listing(files, @inventory, @authorship.has_published, request.leftovers)

  verdict = @verdict_on(request)
  @listings.note_success(verdict, @classifications, request.reclassifications)
  verdict
}

// A removal that's already under way could have missed a listed file. So each gets the later of two
// dates, and a removal that began before that has to be repeated.
fn Records.record_listed(
  edit self,
  files: [ListedFile],
  asked_at: MonotonicTime,
  received_at: MonotonicTime,
) {
  claim every file in files {
    @inventory.has_listed(file, min(received_at, @inventory.earlier_calls_settle_at))
  }

  claim @inventory.forgets_nothing(old @inventory)
  claim identical(self, Records { ..old self, inventory: @inventory })

  // An earlier run's upload could have landed just before the reply, unless those had all settled.
  by_earlier_run = min(received_at, @inventory.earlier_calls_settle_at)

  // A removal that a reclassification sets off can begin in the same instant, and that one counts.
  by_overlapping_run = just_before(@listings.follow_ups.removals_count_from(asked_at))
  for file in files {
    @inventory.record_listed(file, max(by_earlier_run, by_overlapping_run))
  }

  minutes = files.first_where(file => file.name == host.minutes_name) else return
  if @authorship.is_superseded() and @are_confidential_minutes(minutes) {
    @inventory.record_other_minutes(minutes.items, asked_at)
  }
}

fn Records.are_confidential_minutes(self, file: ListedFile) -> Bool {
  file.name == host.minutes_name and @classifications.any_confidential(file.items)
}

fn Records.verdict_on(self, request: Request) -> Verdict {
  if request.asked_at <= @inventory.earlier_calls_settle_at { return :too_early }
  if @classifications.count > request.reclassifications { :outdated } else { :current }
}

// Takes note that a survey's listing failed.
pub fn Records.note_failed_survey(edit self, take reason: Text, asked_at: MonotonicTime) {
  claim @listings.survey is :incomplete(_)
  claim @has_supposed(old self) and @inventory.forgets_nothing(old @inventory)
  claim every id in @classifications.confidential {
    if (old @inventory).supposes(id) { @inventory.supposes(id) }
  }

  claim (@listings.first is :received) == (old @listings.first is :received)

  @listings.note_failed_survey(reason)
  @suppose_what_is_in_doubt(asked_at)
}

pub fn Records.abandon_survey(edit self) {
  claim identical(self, Records { ..old self, listings: @listings })
  claim (@listings.survey is :complete) == (old @listings.survey is :complete)

  @listings.abandon_survey()
}

pub fn Records.awaited_follow_ups(self) -> List<MonotonicTime> { @listings.follow_ups.awaited() }

pub fn Records.note_failed_follow_up(edit self, take reason: Text) {
  @listings.follow_ups.note_failure(reason)
}

pub fn Records.abandon_follow_ups(edit self) { @listings.follow_ups.abandon() }

// The reason for the report's general warning, if it has one. A missing listing matters if
// something is confidential. It also does if neither service has answered, since there's then no
// list of the files that are in doubt.
pub fn Records.general_warning(self, need: Need, has_agenda_answered: Bool) -> Text? {
  claim if need is :every_listing and result is none { @listings.follow_ups.owed.is_empty() }

  is_blind = not has_agenda_answered and @listings.first is not :received
  if @classifications.confidential.is_empty() and not is_blind { return none }

  @listings.shortfall(need)
}
