// What's on the fake host and agenda, and the files that others put on the host.
import server/scenarios { Peers }
import ./services { Services }

with Peers = Services.new()

// ## Looking

pub fn is_confidential(item: Str) -> Bool { Peers.classifications[item] != "public" }

pub fn published_page() -> Text { Peers.hosted["minutes.html"].body }

// Whether a file on the host gives away an item, going by its contents.
pub fn shows(name: Str, item: Str) -> Bool {
  words = if item == "1" { ["roads/", "two quotes"] } else { ["legal/", "settlement"] }
  words.any(word => Peers.hosted[name].body.contains(word))
}

pub fn sent_names() -> List<Text> { Peers.writes.map(write => write.name).sorted() }

pub fn removals_sent() -> Int { Peers.calls.count(call => call.starts_with("DELETE")) }

pub fn expect_item_2_is_withheld() {
  page = published_page()
  expect page.contains("1_quotes.txt") and page.contains("Withheld as confidential")
  expect not ["quarry", "settlement", "advice"].any(word => page.contains(word))
  expect Peers.hosted["minutes.html"].items == ["1"]
}

pub fn expect_only_item_1_is_out() {
  expect Peers.names_in_the_end() == ["1_quotes.txt", "minutes.html"]
  expect not shows("minutes.html", "2")
  expect_item_2_is_withheld()
}

// ## Putting files there

// The file holds its own name.
pub fn put_file(name: Str, items: [Text]) { Peers.put(name, services.Stored { items, body: name }) }

pub type AgendaItem = Int where 1 <= it <= 3

// Puts minutes on the host that show the public items, as a later run would.
pub fn publish_other_minutes(leaves_out: AgendaItem? = none) {
  numbers: List<AgendaItem> = [1, 2, 3]
  items = numbers.filter(number => number != leaves_out and not is_confidential("{number}"))
  body = "Corrected minutes of {items}"
  Peers.put("minutes.html", services.Stored { items: items.map(number => "{number}"), body })
}
