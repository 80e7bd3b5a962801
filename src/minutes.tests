fn page(items: List<Item>, confidential: [Text]) -> Text {
  meeting = Packet { meeting: "m1", title: "Council", opening: "Present: all.", items }
  edition(meeting, Set.of(confidential))
    .html(file => "https://host.example/{file.hosted_name().percent_encode()}")
    .text()
}

const roads = Item {
  id: "1",
  title: "Roads",
  minutes: "Moved.\n\nPassed.",
  attachments: ["a/map.pdf"],
}

const lawsuit = Item { id: "2", title: "Lawsuit", minutes: "Settled.", attachments: ["advice.pdf"] }

test "a withheld item keeps its place and its number" {
  expect page([roads, lawsuit], ["2"]).ends_with("""
    <h1>Council</h1>
    <p>Present: all.</p>
    <h2>Item 1: Roads</h2>
    <p>Moved.</p>
    <p>Passed.</p>
    <ul>
    <li><a href="https://host.example/1_map.pdf">map.pdf</a></li>
    </ul>
    <h2>Item 2</h2>
    <p>Withheld as confidential.</p>

    """)
}

test "the page is the same whatever a withheld item holds" (
  title: Text,
  minutes: Text,
  attachments: List<Text>,
  see_also: List<Text>,
) {
  other = Item { id: "2", title, minutes, attachments, see_also }
  expect page([roads, other], ["2"]) == page([roads, lawsuit], ["2"])
}

test "the page is the same whether or not an item points to a withheld item's file" (path: Text) {
  pointing = Item { ..roads, see_also: ["legal/{path}"] }
  other = Item { ..lawsuit, attachments: ["legal/{path}"], see_also: roads.attachments }
  expect page([pointing, other], ["2"]) == page([roads, lawsuit], ["2"])
}

test "the page links to just the files that the edition lists" (first: Bool, second: Bool) {
  var confidential = List<Text>()
  if first { confidential.push("1") }
  if second { confidential.push("2") }

  meeting = Packet { meeting: "m1", title: "Council", items: [roads, lawsuit] }
  listed = edition(meeting, Set.of(confidential)).links()
  html = page(meeting.items, confidential)
  expect html.count("href=") == listed.size and listed.size == 2 - confidential.size
  expect listed.all(file => html.contains("/{file.hosted_name()}\""))
}

test "the clerk's text can't add a link" {
  link = `<a href="https://host.example/2_advice.pdf">see</a>`
  expect not page([Item { id: "1", title: link, minutes: link }], []).contains("<a ")
}
