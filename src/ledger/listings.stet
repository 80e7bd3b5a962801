// What the run still needs a listing of the host for. Only a listing shows what other runs have put
// there, and there are two reasons to ask for one:
// - A *survey* is wanted at once, and the minutes wait for it. There's one at the start of the run,
//   and another after each reclassification. If it fails, the items in doubt have their files
//   supposed to be there.
// - A *follow-up* is wanted a settling time after a reclassification. The minutes don't wait for
//   it, and if it fails, nothing is supposed.
// A listing that works serves for both, whichever it was asked for.
import ./classifications { Classifications, Reclassification }
import ./follow_ups { FollowUps }

pub type Listings {
  // Until it's received, every confidential item is in doubt.
  pub readonly first: FirstListing = :awaited,
  pub readonly survey: Survey = survey_under_way,

  // The items that are confidential a second time, and haven't been listed since. Another run may
  // have put their files back while they were public.
  pub readonly items_maybe_put_back: Set<Text> = Set(),

  // The confidential items that another run's minutes could show, until the minutes are listed,
  // removed or replaced. They're in doubt only if the run is superseded.
  pub readonly items_maybe_in_minutes: Set<Text> = Set(),

  // The survey has failed since the latest reclassification. If the run is superseded after that,
  // there's no listing to wait for before those minutes are supposed.
  pub readonly has_survey_failed: Bool = false,
  pub follow_ups: FollowUps,
}

// Once it's :received, later failures don't change it.
pub type FirstListing = awaited | failed | received

// Whether the ledger has everything that other runs had put on the host, as of the latest news.
pub type Survey =
  | complete
  | incomplete(reason: Text)
  | abandoned(reason: Text)  // it was complete once, but the host couldn't be listed again

const survey_under_way: Survey = :incomplete("an earlier run's uploads could still land")

// The time, the count of reclassifications and the remaining leftovers, as a listing is asked for.
pub data Request { asked_at: MonotonicTime, reclassifications: Int, leftovers: Set<Text> }

// What a listing that worked is worth to the survey.
pub type Verdict =
  | too_early  // an earlier run's calls could still land when it was asked for
  | outdated   // there has been a reclassification since
  | current

// Which listings a report needs. A preview makes do with any one.
pub type Need = one_listing | every_listing

pub fn Listings.new(settle: Duration) -> Listings { Listings { follow_ups: FollowUps(settle) } }

// Why the run lacks a listing that it needs, if it does.
pub fn Listings.shortfall(self, need: Need) -> Text? {
  match (need, @survey) {
    (:one_listing, _) => if @first is :received { none } else { "it hasn't been listed" }
    (:every_listing, :incomplete(reason) | :abandoned(reason)) => reason
    (:every_listing, :complete) => @follow_ups.problem()
  }
}

pub fn Listings.note_reclassification(edit self, change: Reclassification, seen_at: MonotonicTime) {
  @reopen_survey("it hasn't been listed since the last reclassification")
  @has_survey_failed = false
  @doubt_minutes(change.item)
  if change.is_repeat { _ = @items_maybe_put_back.add(change.item) }
  if change.was_public { @follow_ups.owe(seen_at) }
}

pub fn Listings.reopen_survey(edit self, reason: Str) {
  if @survey is not :incomplete(_) { @survey = :incomplete(reason) }
}

pub fn Listings.doubt_minutes(edit self, item: Str) { _ = @items_maybe_in_minutes.add(item) }

// A listing settles the doubts that there were when it was asked for.
pub fn Listings.note_success(
  edit self,
  verdict: Verdict,
  classifications: Classifications,
  count_before: Int,
) {
  claim identical(@follow_ups, old @follow_ups)

  @first = :received
  @account_for_minutes(classifications, count_before)
  @items_maybe_put_back.retain(id => classifications.is_reclassified_since(id, count_before))
  match verdict {
    :too_early => @survey = survey_under_way
    :outdated => {}
    :current => @survey = :complete
  }
}

// The minutes have been listed, removed or replaced since the first `count_before`
// reclassifications.
pub fn Listings.account_for_minutes(
  edit self,
  classifications: Classifications,
  count_before: Int,
) {
  claim identical(self, Listings {
    ..old self,
    items_maybe_in_minutes: @items_maybe_in_minutes,
    has_survey_failed: @has_survey_failed,
  })

  @items_maybe_in_minutes.retain(id => classifications.is_reclassified_since(id, count_before))
  if @items_maybe_in_minutes.is_empty() { @has_survey_failed = false }
}

pub fn Listings.note_failed_survey(edit self, take reason: Text) {
  claim identical(self, Listings {
    ..old self,
    survey: :incomplete(old reason),
    has_survey_failed: true,
  })

  @survey = :incomplete(reason)
  @has_survey_failed = true
}

pub fn Listings.abandon_survey(edit self) {
  claim identical(self, Listings { ..old self, survey: @survey })

  if @survey is :incomplete(reason) { @survey = :abandoned(reason) }
}

// Each doubt is given up as its files are supposed. If they were supposed again at each failure,
// their removal would never stay confirmed.

pub fn Listings.give_up_on_first(edit self) { @first = :failed }

pub fn Listings.take_items_maybe_put_back(edit self) -> List<Text> {
  replace(edit @items_maybe_put_back, Set()).keys()
}

pub fn Listings.take_items_maybe_in_minutes(edit self) -> List<Text> {
  replace(edit @items_maybe_in_minutes, Set()).keys()
}
