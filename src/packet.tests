fn item_json(id: Str, attachments: [Text], see_also: [Text] = []) -> Text {
  `{"title": "T", "minutes": "M", `
    + `"id": `
    + json.quote(id)
    + `, "attachments": `
    + json.encode(copy attachments)
    + `, "see_also": `
    + json.encode(copy see_also)
    + `}`
}

fn packet_json(items: [Text]) -> Text {
  `{"meeting": "m1", "title": "Council", "items": [` + items.join(", ") + `]}`
}

fn refusal(items: [Text]) -> Text {
  _ = parse(packet_json(items)) catch e { return e.reason }
  "accepted"
}

test "a file's name on the host is its item and its own name" {
  packet = parse(packet_json([item_json("1", ["a/plan.pdf"]), item_json("2.b", ["plan.pdf"])]))
  expect packet.files().map(file => file.hosted_name()) == ["1_plan.pdf", "2.b_plan.pdf"]
}

test "an id can't hold a separator" {
  expect refusal([item_json(each("", "..", "1,2", "1_2", "1/2", "1 2"), [])])
    .contains("must be letters, digits")
}

test "an item is listed once" {
  expect refusal([item_json("1", []), item_json("1", [])]) == "item 1 is listed twice"
}

test "an attachment stays inside the folder" {
  path = each("", "/etc/passwd", "../a", "a/../b", "./a", "a//b", "a/", "a\nb")
  expect refusal([item_json("1", [path])])
    .ends_with("isn't a plain path inside the packet's folder")
}

test "a file belongs to one item" {
  expect refusal([item_json("1", ["a"]), item_json("2", ["a"])]) == `item 2: "a" is attached twice`
  expect refusal([item_json("1", ["packet.json"])]).contains("can't be attached")
}

test "one file can't overwrite another on the host" {
  expect refusal([item_json("1", ["old/a", "new/a"])]).contains("has the same name")
}

test "a misspelled field isn't skipped" {
  expect refusal([`{"id": "1", "title": "T", "minutes": "M", "atachments": ["a"]}`])
    .contains("atachments")
}

test "items may point to earlier and later items' files, and several to the same one" {
  items = [item_json("1", ["a"], ["c", "b"]), item_json("2", ["b"], ["c"]), item_json("3", ["c"])]
  expect parse(packet_json(items)).files().map(file => file.hosted_name()) == ["1_a", "2_b", "3_c"]
}

test "a path in see_also is written exactly as it's attached" {
  path = each("", "a", "x", "1_a", "./x/a", "x//a", "X/A", "x/a ", "packet.json")
  expect refusal([item_json("1", ["x/a"]), item_json("2", [], [path])])
    == "item 2: \"{path}\" in see_also isn't an attachment in the packet"
}

test "an item can't point to its own file, or to one file twice" {
  first = item_json("1", ["a", "b"])
  expect refusal([first, item_json("2", ["c"], ["a", "c"])])
    == `item 2: "c" in see_also is the item's own attachment`
  expect refusal([first, item_json("2", ["c"], ["a", "b", "a"])])
    == `item 2: "a" in see_also is listed twice`
}
