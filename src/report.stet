// What the clerk is told when the run ends.

pub type Minutes =
  | published(link: Text)
  | uncertain(link: Text, reason: Text)  // publishing failed, but some edition may be on the host
  | unpublished(reason: Text)

// A file that's confidential, and whose removal wasn't confirmed.
pub data Exposure { link: Text, items: List<Text>, reason: Text }

pub data Report { minutes: Minutes, withheld: List<Text>, exposed: List<Exposure> }

pub fn Report.exit_code(self) -> u8 {
  claim (result == 3) == (@exposed.size > 0)
  claim if result == 0 { @minutes is :published(_) }

  if not @exposed.is_empty() { return 3 }
  if @minutes is :published(_) { 0 } else { 1 }
}

pub fn Report.text(self) -> Text {
  var out = match @minutes {
    :published(link) => "The minutes are published at {link}\n"
    :uncertain(link, reason) => "Publishing didn't finish: {reason}\nMinutes may be at {link}\n"
    :unpublished(reason) => "Publishing didn't finish: {reason}\n"
  }

  if not @withheld.is_empty() {
    out.add("Withheld as confidential: {item_list(@withheld)}\n")
  }

  if not @exposed.is_empty() {
    out.add(
      "These confidential files MAY STILL BE EXPOSED. Run this again, or remove them by hand:\n"
    )
  }

  for file in @exposed {
    out.add("  {file.link} ({item_list(file.items)}): {file.reason}\n")
  }

  out
}

fn item_list(ids: [Text]) -> Text {
  noun = if ids.size == 1 { "item" } else { "items" }
  "{noun} {ids.join(", ")}"
}
