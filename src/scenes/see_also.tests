// Pointing to another item's attachment.
import server/scenarios { Peers, run_command }
import /src/main { scene }
import /src/packet { Item }
import ./support/hosted { published_page, removals_sent, sent_names }
import ./support/packets { budget, quarry, roads, write_with_attachments }
import ./support/reports { changes_in }
import ./support/runs { amend, finish_preview, publish, start_preview }
import ./support/services { Services, link }

with scenarios
with Peers = Services.new()

test "a wrong path in see_also is refused before either service is called" {
  command = each(publish, "{publish} --amend --preview")
  see_also: List<Text> = each(
    ["roads/nope.txt"],
    ["quotes.txt"],
    ["money/budget.txt"],
    ["roads/quotes.txt", "roads/quotes.txt"],
  )
  scene(() => {
    write_with_attachments([roads, quarry, Item { ..budget, see_also }])
    run = run_command(command)
    expect run.exit_code == 2 and Peers.calls.is_empty()
    expect run.stderr.starts_with(
      "publish-packet: packet.json: item 3: \"{see_also[0]}\" in see_also"
    )
  })
}

const budget_with_quotes = Item { ..budget, see_also: ["roads/quotes.txt"] }
const one_of_each: List<Text> = ["1_quotes.txt", "2_advice.txt", "3_budget.txt", "minutes.html"]

// What the published minutes have for an item, after its number.
fn section_of(item: Str) -> Text {
  page = published_page()
  (_, some(rest)) = page.cut_text("<h2>Item {item}") else panic("every item has a section")
  rest.cut_text("<h2>").0
}

fn see_also_line(item: Str, file_name: Str) -> Text {
  "<p>See also: <a href=\"{link("{item}_{file_name}")}\">{file_name}</a> (item {item})</p>\n"
}

test "an item links to another's file, which is sent once and keeps its one item" {
  scene(() => {
    write_with_attachments([roads, quarry, budget_with_quotes])
    run = run_command(publish)
    expect run.exit_code == 0
    expect run.stdout == "The minutes are published at {link("minutes.html")}\n"
    expect section_of("3") == """
      : Budget</h2>
      <p>Adopted.</p>
      <ul>
      <li><a href="{link("3_budget.txt")}">budget.txt</a></li>
      </ul>
      <p>See also: <a href="{link("1_quotes.txt")}">quotes.txt</a> (item 1)</p>

      """
    expect sent_names() == one_of_each and Peers.count("HEAD 1_quotes.txt") == 1
    expect Peers.hosted["1_quotes.txt"].items == ["1"]
  })
}

test "pointers keep the clerk's order, and several items may point to a later one's file" {
  scene(() => {
    write_with_attachments([
      Item { ..roads, see_also: ["money/budget.txt", "legal/advice.txt"] },
      Item { ..quarry, see_also: ["money/budget.txt"] },
      budget,
    ])
    expect run_command(publish).exit_code == 0 and sent_names() == one_of_each

    to_budget = see_also_line("3", "budget.txt")
    expect section_of("1").ends_with("</ul>\n{to_budget}{see_also_line("2", "advice.txt")}")
    expect section_of("2").ends_with("</ul>\n{to_budget}")
  })
}

test "a pointer goes by the file's path, and not by its name" {
  scene(() => {
    write_with_attachments([
      roads,
      Item { ..quarry, attachments: ["legal/advice.txt", "legal/quotes.txt"] },
      Item { ..budget, attachments: [], see_also: ["legal/quotes.txt", "roads/quotes.txt"] },
    ])
    expect run_command(publish).exit_code == 0
    expect section_of("3")
      == ": Budget</h2>\n<p>Adopted.</p>\n"
        + see_also_line("2", "quotes.txt")
        + see_also_line("1", "quotes.txt")
    expect Peers.hosted["1_quotes.txt"].body == "roads/quotes.txt"
    expect Peers.hosted["2_quotes.txt"].body == "legal/quotes.txt"
  })
}

test "a pointer's name is escaped, and its address is the one under the file's own item" {
  scene(() => {
    write_with_attachments([
      Item { ..roads, attachments: ["roads/quotes.txt", "roads/A&B <2>.txt"] },
      quarry,
      Item { ..budget, see_also: ["roads/A&B <2>.txt"] },
    ])
    expect run_command(publish).exit_code == 0

    anchor = "<a href=\"{link("1_A&B <2>.txt")}\">A&amp;B &lt;2&gt;.txt</a>"
    expect section_of("1").contains("<li>{anchor}</li>")
    expect section_of("3").ends_with("<p>See also: {anchor} (item 1)</p>\n")
  })
}

test "with nothing in see_also, the minutes are as they were before there was such a field" {
  scene(() => {
    write_with_attachments([roads, quarry])
    expect run_command(publish).exit_code == 0
    expect published_page() == """
      <!doctype html>
      <meta charset="utf-8">
      <meta name="viewport" content="width=device-width">
      <title>Town Council, 5 January 2027</title>
      <h1>Town Council, 5 January 2027</h1>
      <p>Present: Mayor Okafor, and Councillors Lindqvist and Patel.</p>
      <p>The meeting opened at 7 p.m.</p>
      <h2>Item 1: Resurfacing Mill Lane</h2>
      <p>The engineer presented two quotes.</p>
      <p>The lower one was accepted, 3 to 0.</p>
      <ul>
      <li><a href="{link("1_quotes.txt")}">quotes.txt</a></li>
      </ul>
      <h2>Item 2: Boundary dispute at the quarry</h2>
      <p>The council agreed to offer a settlement.</p>
      <ul>
      <li><a href="{link("2_advice.txt")}">advice.txt</a></li>
      </ul>

      """
  })
}

test "amending a packet to add a pointer sends only the minutes" {
  scene(() => {
    write_with_attachments([roads, quarry, budget])
    expect run_command(publish).exit_code == 0
    earlier = published_page()
    Peers.forget_calls()

    write_with_attachments([roads, quarry, budget_with_quotes])
    expect changes_in(finish_preview(start_preview(), 0)) == ["Unchanged attachments: 3"]

    run = run_command("{publish} --amend")
    expect run.exit_code == 0 and changes_in(run.stdout) == ["Unchanged attachments: 3"]
    expect sent_names() == ["minutes.html"] and removals_sent() == 0
    expect published_page() == earlier + see_also_line("1", "quotes.txt")
  })
}

test "a pointer is left out once the file's item is confidential, and the others stay" {
  trigger = each("GET items", "PUT 1_quotes.txt", "HEAD 1_quotes.txt", "PUT minutes.html")
  scene(() => {
    write_with_attachments([
      roads,
      quarry,
      Item { ..budget, see_also: ["roads/quotes.txt", "legal/advice.txt"] },
    ])
    Peers.reclassify_at(trigger, "1")
    expect run_command(publish).exit_code == 0
    expect Peers.names_in_the_end() == ["2_advice.txt", "3_budget.txt", "minutes.html"]
    expect Peers.hosted["minutes.html"].items == ["2", "3"]
    expect section_of("3").ends_with("</ul>\n{see_also_line("2", "advice.txt")}")
    expect not published_page().contains("quotes")
  })
}

test "a file stays when an item that points to it is withdrawn" {
  trigger = each("GET items", "PUT minutes.html")
  scene(() => {
    write_with_attachments([roads, quarry, budget_with_quotes])
    Peers.reclassify_at(trigger, "3")
    expect run_command(publish).exit_code == 0 and Peers.count("DELETE 1_quotes.txt") == 0
    expect Peers.names_in_the_end() == ["1_quotes.txt", "2_advice.txt", "minutes.html"]
    expect section_of("3") == "</h2>\n<p>Withheld as confidential.</p>\n"
  })
}
