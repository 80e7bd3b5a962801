// Reads the command's report. The wording is spelled out here, and not taken from src/report.stet.
import server/scenarios { Peers }
import ./services { Services, link }

with Peers = Services.new()

pub const general_warning = "An earlier run may have left confidential minutes or files on the host"
pub const replaced = "Other minutes replaced this run's"
pub const withdrew_them = "This run withdrew those, so the latest packet may need publishing again."
pub const exposed_heading = "These confidential files MAY STILL BE EXPOSED:"

pub const leftovers_heading =
  "These files are no longer in the packet, and may still be on the host:"

pub fn published_without_item_2() -> Text {
  "The minutes are published at {link("minutes.html")}\nWithheld as confidential: item 2\n"
}

// A file in one of the report's lists.
pub data Entry {
  heading: Text,
  name: Text,
  items: List<Text>,
  summary: Text,  // as in "minutes.html (items 1, 2)"
}

fn entries_in(output: Str) -> List<Entry> {
  var entries = List<Entry>(), heading = ""
  for line in output.lines() {
    rest = line.strip_prefix("  {link("")}") else {
      heading = line
      continue
    }

    summary = rest.cut(':').0
    name = summary.cut(' ').0.percent_decode() else panic("a link is percent-encoded")
    items = summary.trim_suffix(")").replace(",", "").words().list()[2..].map(id => copy id)
    entries.push(Entry { heading, name, items, summary })
  }

  entries
}

pub fn entries_under(heading: Str, output: Str) -> List<Entry> {
  entries = entries_in(output).filter(entry => entry.heading == heading)
  expect Set.of(entries.map(entry => entry.name)).size == entries.size
  entries
}

// The names of the files in all of the lists.
pub fn listed_in(output: Str) -> List<Text> { entries_in(output).map(entry => entry.name) }

pub fn exposed_in(output: Str) -> List<Text> {
  entries_under(exposed_heading, output).map(entry => entry.summary)
}

pub fn leftovers_in(output: Str) -> List<Text> {
  entries_under(leftovers_heading, output).map(entry => entry.summary)
}

// Whether the file is listed as exposed, with this among its items.
pub fn is_named_as_exposed(output: Str, name: Str, item: Str) -> Bool {
  entries_under(exposed_heading, output).any(entry => entry.name == name and entry.items.has(item))
}

// The lines about what was changed, or would be.
pub fn changes_in(output: Str) -> List<Text> {
  labels = ["Sent:", "Removed:", "Would ", "Unchanged ", "Not on the agenda:", "Can't read:"]
  output.lines().filter(line => labels.any(label => line.starts_with(label))).map(line => copy line)
}

// The rest of each line that has this label.
pub fn named_after(label: Str, output: Str) -> List<Text> {
  output.lines().filter_map(line => copy (try line.strip_prefix(label)))
}
