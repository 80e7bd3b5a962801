// The example packet, and the ways in which a clerk changes it.
import json
import server/scenarios { write_file }
import /src/packet { Item, Packet }

// The items of the packet in example/. In a scene, each attachment holds its own path.
pub const example: List<Item> = [roads, quarry]

pub const roads = Item {
  id: "1",
  title: "Resurfacing Mill Lane",
  minutes: "The engineer presented two quotes.\nThe lower one was accepted, 3 to 0.",
  attachments: ["roads/quotes.txt"],
}

pub const quarry = Item {
  id: "2",
  title: "Boundary dispute at the quarry",
  minutes: "The council agreed to offer a settlement.",
  attachments: ["legal/advice.txt"],
}

// This item is on the agenda, but the example doesn't have it.
pub const budget = Item {
  id: "3",
  title: "Budget",
  minutes: "Adopted.",
  attachments: ["money/budget.txt"],
}

pub const correction = "The engineer presented two quotes. The vote was 2 to 1."
pub const corrected_roads = Item { ..roads, minutes: correction }
pub const roads_with_map = Item { ..roads, attachments: ["roads/quotes.txt", "roads/map.txt"] }

pub fn packet_of(items: [Item]) -> Packet {
  Packet {
    meeting: "m1",
    title: "Town Council, 5 January 2027",
    opening: "Present: Mayor Okafor, and Councillors Lindqvist and Patel.\nThe meeting opened at 7 p.m.",
    items,
  }
}

// Writes packet.json, and leaves the attachments as they are.
pub fn write_packet(items: [Item]) {
  write_file("packet/packet.json", json.encode(packet_of(items)))
}

pub fn write_attachment(path: Str) { write_file("packet/{path}", path) }

pub fn write_with_attachments(items: [Item]) {
  for path in items.flat_map(item => item.attachments) { write_attachment(path) }
  write_packet(items)
}

// The item with this many attachments in place of its own, in the same folder.
pub fn with_files(item: Item, count: Size) -> Item {
  folder = item.attachments[0].cut('/').0
  Item { ..item, attachments: List.filled_by(count, at => "{folder}/{at}.txt") }
}

// The names on the host of these items' attachments.
pub fn names_of(items: [Item]) -> List<Text> {
  items.flat_map(item => item.attachments.map(path => "{item.id}_{path.cut('/').1 else path}"))
}

// What the clerk does to one item between two runs.
pub type Revision = unchanged | attachments_dropped | item_deleted

pub fn revised(take items: List<Item>, id: Str, revision: Revision) -> List<Item> {
  match revision {
    :unchanged => {}
    :attachments_dropped => for edit item in items {
      if item.id == id { item.attachments = [] }
    }
    :item_deleted => items.retain(item => item.id != id)
  }

  attached = items.flat_map(item => item.attachments)
  for edit item in items { item.see_also.retain(path => attached.has(path)) }

  items
}

// Writes the example, with this done to item 2.
pub fn revise_item_2(revision: Revision) { write_packet(revised(example, "2", revision)) }
