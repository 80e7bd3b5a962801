// How far each file's removal has got. Whether the file may be on the host is the ledger's concern.

pub shared port Removals = RemovalLog {
  note_delete,
  note_unanswered_delete,
  note_failed_check,
  note_problem,
  finish,
  deleted_at,
  is_check_refused,
  problems,
  settles_at,
  unconfirmed_count,
}

default Removals = RemovalLog {}

type Removal {
  // When the latest DELETE that succeeded began, until the file is confirmed gone.
  deleted_at: MonotonicTime? = none,
  is_check_refused: Bool = false,  // the host has since been too busy to say if the file is gone
  problem: Text? = none,           // why an attempt last failed

  // Until then, one of the DELETEs could take down a newer file of the same name.
  settles_at: MonotonicTime = MonotonicTime.distant_past(),
}

pub type RemovalLog { by_name: Map<Text, Removal> = Map() }

spec fn RemovalLog.has_same_deletes(self, earlier: RemovalLog) -> Bool {
  every name: Text { @deleted_at(name) == earlier.deleted_at(name) }
}

pub fn RemovalLog.note_delete(edit self, name: Str, began_at: MonotonicTime) {
  claim every other: Text {
    @deleted_at(other) == if other == name { some(began_at) } else { (old self).deleted_at(other) }
  }

  edit removal = @by_name.get_or_insert(name, Removal {})
  removal.deleted_at = began_at
  removal.is_check_refused = false
  removal.settles_at = max(removal.settles_at, began_at)
}

pub fn RemovalLog.note_unanswered_delete(edit self, name: Str, settles_at: MonotonicTime) {
  claim @has_same_deletes(old self)

  edit removal = @by_name.get_or_insert(name, Removal {})
  removal.settles_at = max(removal.settles_at, settles_at)
}

pub fn RemovalLog.note_failed_check(edit self, name: Str, was_refused: Bool) {
  claim @has_same_deletes(old self)

  @by_name.get_or_insert(name, Removal {}).is_check_refused = was_refused
}

// Returns true if the last problem was a different one.
pub fn RemovalLog.note_problem(edit self, name: Str, problem: Str) -> Bool {
  claim @has_same_deletes(old self)

  edit removal = @by_name.get_or_insert(name, Removal {})
  replace(edit removal.problem, problem) != problem
}

// The file is confirmed gone, so if it comes back, its removal starts afresh.
pub fn RemovalLog.finish(edit self, name: Str) {
  claim every other: Text {
    @deleted_at(other) == if other == name { none } else { (old self).deleted_at(other) }
  }

  @by_name[name] = Removal { settles_at: @settles_at(name) }
}

pub fn RemovalLog.deleted_at(self, name: Str) -> MonotonicTime? { @by_name.get(name)?.deleted_at }

pub fn RemovalLog.is_check_refused(self, name: Str) -> Bool {
  @by_name.get(name) is some(removal) and removal.is_check_refused
}

// Why each file's removal last failed, for those whose removal has.
pub fn RemovalLog.problems(self) -> Map<Text, Text> {
  Map.of_pairs(@by_name.filter_map((name, removal) => (copy name, copy (try removal.problem))))
}

pub fn RemovalLog.settles_at(self, name: Str) -> MonotonicTime {
  @by_name.get(name)?.settles_at else MonotonicTime.distant_past()
}

// How many files have been deleted, and aren't yet confirmed gone.
pub fn RemovalLog.unconfirmed_count(self) -> Int {
  @by_name.count((_, removal) => removal.deleted_at is not none)
}
