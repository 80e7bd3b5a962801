// The files that earlier runs left, and that the packet no longer has.

pub type Leftovers {
  pub readonly amends: Bool,  // the run is to remove them
  pub readonly remaining: Set<Text> = Set(),  // those that aren't confirmed gone
  pub readonly removed: Set<Text> = Set(),  // those that were public when they were confirmed gone
}

pub fn Leftovers.new(amends: Bool) -> Leftovers { Leftovers { amends } }

pub fn Leftovers.add(edit self, name: Str) { _ = @remaining.add(name) }

// One that was confidential counts as withdrawn, and not as removed.
pub fn Leftovers.note_gone(edit self, name: Str, was_exposed: Bool) {
  if @remaining.swap_remove(name) and not was_exposed { _ = @removed.add(name) }
}

pub fn Leftovers.stop_amending(edit self) { @amends = false }
