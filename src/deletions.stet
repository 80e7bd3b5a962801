// The DELETEs that have succeeded, for the files that aren't yet confirmed gone. A busy host may
// accept a DELETE and refuse its check, and its few calls mustn't be spent on deleting it again.

pub shared port Deletions = Unconfirmed {
  note,
  note_failed_check,
  forget,
  began_at,
  put_off,
  count,
}

default Deletions = Unconfirmed {}

pub type Unconfirmed {
  began: Map<Text, MonotonicTime> = Map(),  // each file's latest
  refused_checks: Set<Text> = Set(),
}

pub fn Unconfirmed.note(edit self, name: Str, time: MonotonicTime) {
  claim every other: Text {
    @began_at(other) == if other == name { some(time) } else { (old self).began_at(other) }
  }

  @began[name] = time
  _ = @refused_checks.swap_remove(name)
}

pub fn Unconfirmed.note_failed_check(edit self, name: Str, was_busy: Bool) {
  claim identical(@began, old @began)

  _ = if was_busy { @refused_checks.add(name) } else { @refused_checks.swap_remove(name) }
}

pub fn Unconfirmed.forget(edit self, name: Str) {
  claim every other, time in @began { (old self).began_at(other) == time }

  _ = @began.swap_remove(name)
}

pub fn Unconfirmed.began_at(self, name: Str) -> MonotonicTime? { @began.get(name) }

// When the DELETE began, if the host has since been too busy to say whether the file is gone.
pub fn Unconfirmed.put_off(self, name: Str) -> MonotonicTime? {
  if @refused_checks.has(name) { @began.get(name) } else { none }
}

pub fn Unconfirmed.count(self) -> Int { @began.size }
