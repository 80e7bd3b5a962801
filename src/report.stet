// What the clerk is told when the run ends.
import printf
import ./ledger/authorship { OtherMinutes }

pub type Minutes =
  | published(link: Text)
  | missing(link: Text)                  // they were published, but the last check found none
  | uncertain(link: Text, reason: Text)  // publishing failed, but some edition may be on the host
  | unpublished(reason: Text)
  | superseded(link: Text, other: OtherMinutes)

// A file that may be on the host, and the items that make that a concern.
pub data Concern { link: Text, items: List<Text>, reason: Text }

// What an amending run did, or would do. The names are those on the host.
pub data Changes { sent: List<Text>, removed: List<Text>, unchanged: Int }

pub data Report {
  minutes: Minutes,
  withheld: List<Text>,
  changes: Changes?,          // none without --amend
  exposed: List<Concern>,     // confidential, and not confirmed to be removed
  unverified: List<Concern>,  // not confirmed to be public
  leftovers: List<Concern>,   // no longer in the packet, and in neither of those lists

  // Why other runs' confidential files may have been missed: a survey or a follow-up is still owed.
  general_warning: Text?,
}

pub type Plan =
  | made(Changes, off_agenda: List<Text>, unreadable: List<Text>)
  | unknown(reason: Text)

pub data Preview {
  withheld: List<Text>,
  plan: Plan,
  exposed: List<Concern>,
  general_warning: Text?,
}

// The reason that either report gives after a signal.
pub const told_to_stop = "it was told to stop"

const exposed_heading = "These confidential files MAY STILL BE EXPOSED:"
const leftovers_heading = "These files are no longer in the packet, and may still be on the host:"

pub fn Report.exit_code(self) -> u8 {
  claim (result == 3) == (@exposed.size > 0)
  claim (result == 0)
    == (@minutes is :published(_)
      and @exposed.size == 0
      and @unverified.size == 0
      and @general_warning is none
      and (@changes is none or @leftovers.size == 0))

  if not @exposed.is_empty() { return 3 }
  if not @unverified.is_empty() or @general_warning is not none { return 4 }
  if @changes is not none and not @leftovers.is_empty() { return 1 }
  if @minutes is :published(_) { 0 } else { 1 }
}

pub fn Report.text(self) -> Text {
  claim result.contains(section(exposed_heading, @exposed))
  claim result.contains(section(leftovers_heading, @leftovers))

  var out = match @minutes {
    :published(link) => "The minutes are published at {link}\n"
    :missing(link) =>
      "The minutes are no longer at {link}\nThe latest packet may need publishing again.\n"
    :uncertain(link, reason) => "Publishing didn't finish: {reason}\nMinutes may be at {link}\n"
    :unpublished(reason) => "Publishing didn't finish: {reason}\n"
    :superseded(link, other) => "Other minutes replaced this run's at {link}\n{aftermath(other)}"
  }

  out.add(withheld_line(@withheld))
  if @changes is some(changes) { out.add(changes.text("Sent:", "Removed:")) }

  out.add(section(exposed_heading, @exposed))
  out.add(
    section("These files may be on the host, and aren't confirmed to be public:", @unverified)
  )
  out.add(section(leftovers_heading, @leftovers))
  if @changes is none and not @leftovers.is_empty() {
    out.add("Run this again with --amend to remove them.\n")
  }

  out.add(warning_line(@general_warning))
  if @exit_code() >= 3 { out.add("Run this again, or check the host by hand.\n") }

  out
}

pub fn Preview.exit_code(self) -> u8 {
  claim (result == 3) == (@exposed.size > 0)
  claim (result == 0) == (@exposed.size == 0 and @plan is :made(_, [], []))

  if not @exposed.is_empty() { return 3 }
  match @plan {
    :unknown(_) => 4
    :made(_, [], []) => 0
    :made(_, _, _) => 1
  }
}

pub fn Preview.text(self) -> Text {
  claim result.contains(section(exposed_heading, @exposed))

  var out = "Preview: nothing was changed.\n{withheld_line(@withheld)}"
  match @plan {
    :made(changes, off_agenda, unreadable) => {
      out.add(changes.text("Would send:", "Would remove:"))
      out.add(labeled("Not on the agenda: item", off_agenda))
      out.add(labeled("Can't read:", unreadable))
    }
    :unknown(reason) => out.add("There's no plan: {reason}\n")
  }

  out.add(section(exposed_heading, @exposed))
  out.add(warning_line(@general_warning))
  if not @exposed.is_empty() { out.add("Run this without --preview to withdraw them.\n") }

  out
}

fn withheld_line(ids: [Text]) -> Text {
  if ids.is_empty() { "" } else { "Withheld as confidential: {item_list(ids)}\n" }
}

fn warning_line(general_warning: Text?) -> Text {
  reason = general_warning else return ""
  "An earlier run may have left confidential minutes or files on the host: {reason}\n"
}

fn Changes.text(self, sent_label: Str, removed_label: Str) -> Text {
  labeled(sent_label, @sent.sorted())
    + labeled(removed_label, @removed.sorted())
    + "Unchanged attachments: {@unchanged}\n"
}

// A line for each name, whatever characters it has.
fn labeled(label: Str, names: [Text]) -> Text {
  names.map(name => "{label} {printf.replace_control_chars(name)}\n").join("")
}

table aftermath(other: OtherMinutes) -> Str {
  :left_alone => ""
  :withdrawn  => "This run withdrew those, so the latest packet may need publishing again.\n"
  :in_doubt   => "This run may have undone that, so the latest packet may need publishing again.\n"
}

fn section(heading: Str, files: [Concern]) -> Text {
  claim if files.is_empty() {
    result == ""
  } else {
    result.bytes == "{heading}\n".bytes + files.flat_map(file => file.line().bytes)
  }

  if files.is_empty() { return "" }

  var out = "{heading}\n"
  for file in files { out.add(file.line()) }

  out
}

fn Concern.line(self) -> Text {
  claim result.starts_with("  {@link} ")

  "  {@link} ({item_list(@items)}): {@reason}\n"
}

fn item_list(ids: [Text]) -> Text {
  noun = if ids.size == 1 { "item" } else { "items" }
  "{noun} {ids.join(", ")}"
}
