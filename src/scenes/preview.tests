// Previewing an amendment.
import server/scenarios { Peers, remove_file, wait }
import /src/packet { Item }
import ./support/mishaps { Health, set_health }
import ./support/packets { quarry, roads, write_attachment, write_packet }
import ./support/reports { changes_in, exposed_in, general_warning, listed_in }
import ./support/runs { after_example, finish_preview, revise_example, start_preview }
import ./support/services { Services }

with scenarios
with Peers = Services.new()

test "a preview says what amending would do" {
  after_example(() => {
    revise_example()
    expect finish_preview(start_preview(), 0) == """
      Preview: nothing was changed.
      Would send: 1_map.txt
      Would send: 1_quotes.txt
      Would remove: 2_advice.txt
      Unchanged attachments: 0

      """
  })
}

test "a preview names a file that it can't read, and plans the rest" {
  after_example(() => {
    revise_example()
    remove_file("packet/roads/map.txt")
    expect changes_in(finish_preview(start_preview(), 1)) == [
      "Would send: 1_quotes.txt",
      "Would remove: 2_advice.txt",
      "Unchanged attachments: 0",
      "Can't read: roads/map.txt",
    ]
  })
}

test "a preview reports confidential files, and doesn't withdraw them" {
  after_example(() => {
    revise_example()
    Peers.classify("2", "confidential")
    report = finish_preview(start_preview(), 3)
    expect report.lines()[1] == "Withheld as confidential: item 2"
    expect changes_in(report)
      == ["Would send: 1_map.txt", "Would send: 1_quotes.txt", "Unchanged attachments: 0"]
    expect exposed_in(report) == ["2_advice.txt (item 2)", "minutes.html (item 2)"]
    expect Peers.hosted.has("2_advice.txt") and Peers.hosted.has("minutes.html")
    expect not report.contains(general_warning)
  })
}

test "a preview gives what's off the agenda and then what's unreadable, in the packet's order" {
  after_example(() => {
    write_attachment("map.txt")
    write_packet([
      Item { ..roads, attachments: ["z", "roads/quotes.txt", "roads"] },
      Item { ..quarry, id: "0", attachments: ["map.txt", "a"] },
    ])
    Peers.unlist("1")
    expect changes_in(finish_preview(start_preview(), 1)) == [
      "Would remove: 2_advice.txt",
      "Unchanged attachments: 0",
      "Not on the agenda: item 1",
      "Not on the agenda: item 0",
      "Can't read: z",
      "Can't read: roads",
      "Can't read: a",
    ]
  })
}

test "a preview needs neither a withheld item's files, nor a leftover's item on the agenda" {
  after_example(() => {
    write_attachment("map.txt")
    write_packet([roads, Item { ..quarry, id: "3", attachments: ["absent", "map.txt"] }])
    Peers.classify("3", "confidential")
    Peers.unlist("2")
    expect changes_in(finish_preview(start_preview(), 0))
      == ["Would remove: 2_advice.txt", "Unchanged attachments: 1"]
  })
}

test "a preview says why it has no plan, and what may then be exposed" {
  (agenda, listing) = each((Health.fails, Health.well), (:well, :fails), (:hangs, :hangs))
  is_reclassified = each(false, true)
  after_example(() => {
    if is_reclassified { Peers.classify("2", "confidential") }
    set_health("GET items", agenda)
    set_health("GET m1", listing)
    is_known = is_reclassified and agenda is :well
    report = finish_preview(start_preview(), if is_known { 3 } else { 4 }, limit: 40s)
    expect changes_in(report).is_empty()
    expect report.contains("the agenda can't be checked") == (agenda is not :well)
    expect report.contains("the host's files can't be listed") == (listing is not :well)
    expect report.contains(general_warning) == (is_known or agenda is :hangs)
    if is_known {
      expect exposed_in(report) == ["2_advice.txt (item 2)", "minutes.html (item 2)"]
    }
  })
}

test "a preview supposes nothing if the listing works at another attempt" {
  after_example(() => {
    write_packet([roads, Item { ..quarry, id: "3" }])
    Peers.classify("3", "confidential")
    set_health("GET m1", :fails_once)
    expect listed_in(finish_preview(start_preview(), 0, limit: 5s)).is_empty()
  })
}

test "a signal ends a preview with no plan, and it still names what may be exposed" {
  call = each("GET m1", "HEAD 1_quotes.txt")
  is_reclassified = each(false, true)
  after_example(() => {
    if is_reclassified { Peers.classify("2", "confidential") }
    set_health(call, :hangs)
    process = start_preview()
    wait(1s)
    process.signal(:int)
    report = finish_preview(process, if is_reclassified { 3 } else { 4 })
    expect changes_in(report).is_empty() and report.contains("it was told to stop")
    expect listed_in(report).size == if is_reclassified { 2 } else { 0 }
  })
}
