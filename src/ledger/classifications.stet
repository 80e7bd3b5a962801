// What the agenda has said of each item during the run.

// Reclassifications are numbered from 1. A task takes their count before it makes a call, so that
// it can tell afterward which of them the reply may be too old for.
pub type Classifications {
  pub readonly confidential: Set<Text> = Set(),
  pub readonly seen_as_public: Set<Text> = Set(),  // since the item's latest reclassification
  pub readonly count: Int = 0,
  latest: Map<Text, Int> = Map(),  // the number of each item's latest reclassification
}

pub data Reclassification {
  item: Text,
  was_public: Bool,  // the run had seen the item as public
  is_repeat: Bool,   // it was already withheld, and had been public again
}

pub fn Classifications.new() -> Classifications { Classifications {} }

// Whether the item has been reclassified since the count was `count_before`.
pub fn Classifications.is_reclassified_since(self, item: Str, count_before: Int) -> Bool {
  @latest.get(item) is some(number) and number > count_before
}

pub fn Classifications.any_confidential(self, items: [Text]) -> Bool {
  items.any(item => @confidential.has(item))
}

// The answer could be older than any reclassification since it was asked for, so it says nothing
// about their items.
pub fn Classifications.note_public(edit self, items: [Text], count_before: Int) {
  for item in items {
    if not @is_reclassified_since(item, count_before) { _ = @seen_as_public.add(item) }
  }
}

// Returns none if that isn't news.
pub fn Classifications.note_confidential(edit self, item: Str) -> Reclassification? {
  was_public = @seen_as_public.swap_remove(item)
  is_repeat = not @confidential.add(item)
  if is_repeat and not was_public { return none }

  @count += 1
  @latest[item] = @count
  Reclassification { item, was_public, is_repeat }
}
