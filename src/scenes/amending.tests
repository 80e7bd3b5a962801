// Amending a packet that's already out.
import server/scenarios {
  Peers, becomes_true, remove_file, run_command, start_command, wait, write_file,
}
import /src/packet { Item }
import ./support/hosted {
  publish_other_minutes, published_page, put_file, removals_sent, sent_names, shows,
}
import ./support/mishaps { Health, set_health }
import ./support/packets {
  example, quarry, revise_item_2, roads, roads_with_map, write_packet, write_with_attachments,
}
import ./support/reports {
  changes_in, exposed_in, leftovers_heading, leftovers_in, listed_in, replaced,
}
import ./support/runs { after_example, amend, revise_example }
import ./support/services { Services, link, now }

with scenarios
with Peers = Services.new()

// ## Leftovers without --amend

test "a run names what's no longer in the packet, and leaves it on the host" {
  after_example(() => {
    revise_item_2(:attachments_dropped)
    put_file("notice.pdf", [])
    put_file("0_both", ["1", "3"])
    run = run_command("packet --settle 2s --watch 20s")
    expect run.exit_code == 0 and removals_sent() == 0
    expect sent_names() == ["1_quotes.txt", "minutes.html"]
    expect leftovers_in(run.stdout) == ["0_both (items 1, 3)", "2_advice.txt (item 2)"]
    expect run.stdout.contains("--amend") and changes_in(run.stdout).is_empty()
  })
}

test "a leftover isn't listed if it's withdrawn, or if another list names it" {
  (classification, removal, exit_code) =
    each((some("confidential"), Health.well, 0), ("confidential", :fails, 3), (none, :well, 4))
  after_example(() => {
    write_packet([roads, Item { ..quarry, id: "3", attachments: [] }])
    if classification is some(value) { Peers.classify("2", value) } else { Peers.unlist("2") }
    set_health("DELETE 2_advice.txt", removal)
    run = run_command("packet --settle 2s --watch 0s")
    expect run.exit_code == exit_code and not run.stdout.contains(leftovers_heading)
    expect listed_in(run.stdout).has("2_advice.txt") == (exit_code != 0)
  })
}

test "a superseded run lists no leftover" {
  after_example(() => {
    revise_item_2(:attachments_dropped)
    process = start_command("packet --settle 2s --watch 20s")
    wait(10s)
    publish_other_minutes()
    expect process.wait_for_exit(1m) == 1
    expect process.stdout() == "{replaced} at {link("minutes.html")}\n"
  })
}

// ## What's sent

test "amending an unchanged packet sends only the minutes, and still withdraws" {
  is_reclassified = each(false, true)
  after_example(() => {
    process = start_command(amend)
    wait(10s)
    expect sent_names() == ["minutes.html"]
    if is_reclassified { Peers.classify("2", "confidential") }

    expect process.wait_for_exit(1m) == 0
    expect changes_in(process.stdout()) == ["Unchanged attachments: 2"]
    expect sent_names().all(name => name == "minutes.html")
    if is_reclassified {
      expect Peers.names_in_the_end() == ["1_quotes.txt", "minutes.html"]
      expect published_page().contains("Withheld") and not shows("minutes.html", "2")
    }
  })
}

test "an attachment is sent again unless both the listing and its link show that it's unchanged" {
  doubt = each(0..6)
  after_example(() => {
    match doubt {
      0 => write_file("packet/roads/quotes.txt", "ROADS/QUOTES.TXT")
      1 => Peers.put("1_quotes.txt", services.Stored { items: [], body: "roads/quotes.txt" })
      2 => Peers.put("1_quotes.txt", services.Stored { items: ["3"], body: "roads/quotes.txt" })
      3 => Peers.put("1_quotes.txt", services.Stored {
        items: ["1", "3"],
        body: "roads/quotes.txt",
      })
      4 => Peers.inject("HEAD 1_quotes.txt", :status(500))
      else => Peers.inject("HEAD 1_quotes.txt", :slow_reply(1h))
    }

    run = run_command(amend)
    expect run.exit_code == 0 and sent_names() == ["1_quotes.txt", "minutes.html"]
    expect changes_in(run.stdout) == ["Sent: 1_quotes.txt", "Unchanged attachments: 1"]
    expect Peers.hosted["1_quotes.txt"].items == ["1"]
  })
}

test "an attachment that was listed with another item isn't lost when that item is withdrawn" {
  after = each(0s, 1s, 10s)
  after_example(() => {
    put_file("1_quotes.txt", ["1", "3"])
    if after == 0s { Peers.classify("3", "confidential") }
    process = start_command(amend)
    wait(after)
    Peers.classify("3", "confidential")

    // The copy that showed item 3 is gone by the next poll, and only that one is ever removed.
    wait(1500ms)
    expect Peers.hosted.get("1_quotes.txt")?.body != "1_quotes.txt"
    expect becomes_true(10s, () => Peers.count("PUT 1_quotes.txt") == 1)
    sent = removals_sent()
    expect process.wait_for_exit(1m) == 0 and removals_sent() == sent
    expect Peers.hosted["1_quotes.txt"]
      == services.Stored { items: ["1"], body: "roads/quotes.txt" }
  })
}

test "an attachment is still withdrawn with another item if the host kept the copy that shows it" {
  after_example(() => {
    put_file("1_quotes.txt", ["1", "3"])
    Peers.inject("PUT 1_quotes.txt", :status(201))
    process = start_command(amend)
    expect becomes_true(10s, () => Peers.count("PUT 1_quotes.txt") == 1)
    set_health("GET m1", :fails)
    Peers.classify("3", "confidential")
    expect process.wait_for_exit(5m) == 4 and not Peers.hosted.has("1_quotes.txt")
  })
}

test "every attachment is sent if the first listing fails, and none if it's only slow" {
  (fault, sent) = each((services.Fault.status(500), 2), (:slow_reply(1h), 2), (:slow_reply(8s), 0))
  after_example(() => {
    Peers.inject("GET m1", fault)
    run = run_command(amend)
    expect run.exit_code == 0 and sent_names().size == sent + 1
    expect changes_in(run.stdout).last() == "Unchanged attachments: {2 - sent}"
  })
}

test "an unchanged attachment's link is checked again before the minutes go out" {
  after_example(() => {
    process = start_command(amend)
    wait(1s)
    put_file("1_quotes.txt", ["1"])
    expect process.wait_for_exit(1m) == 1 and sent_names().is_empty()
    expect process.stdout().contains("the link to roads/quotes.txt doesn't work")
  })
}

test "the report says what was stored before an upload failed" {
  is_missing = each(false, true)
  after_example(() => {
    write_with_attachments([roads_with_map, quarry])
    if is_missing {
      remove_file("packet/legal/advice.txt")
    } else {
      put_file("2_advice.txt", ["2"])
    }

    Peers.inject("PUT 2_advice.txt", :status(403))
    run = run_command("{amend} --uploads 1")
    expect run.exit_code == 1 and run.stdout.contains("can't upload legal/advice.txt")
    expect changes_in(run.stdout) == ["Sent: 1_map.txt", "Unchanged attachments: 1"]
  })
}

test "a signal ends the wait for the first listing, and nothing is sent" {
  after_example(() => {
    set_health("GET m1", :hangs)
    process = start_command(amend)
    wait(1s)
    process.signal(:term)
    expect process.wait_for_exit(1s) == 1 and sent_names().is_empty()
    expect changes_in(process.stdout()) == ["Unchanged attachments: 0"]
  })
}

// ## What's removed

test "amending makes the host match the packet, once the new minutes have passed their check" {
  after_example(() => {
    revise_example()
    Peers.inject("HEAD minutes.html", :slow_reply(5s))
    process = start_command(amend)
    expect becomes_true(1m, () => Peers.count("HEAD minutes.html") == 1)
    wait(4s)
    expect removals_sent() == 0

    expect process.wait_for_exit(1m) == 0
    expect process.stdout() == """
      The minutes are published at {link("minutes.html")}
      Sent: 1_map.txt
      Sent: 1_quotes.txt
      Removed: 2_advice.txt
      Unchanged attachments: 0

      """
    expect Peers.names_in_the_end() == ["1_map.txt", "1_quotes.txt", "minutes.html", "notice.pdf"]
  })
}

test "a leftover is removed even if the agenda no longer lists its item" {
  after_example(() => {
    write_packet([roads, Item { ..quarry, id: "3" }])
    Peers.classify("3", "confidential")
    Peers.unlist("2")
    run = run_command(amend)
    expect run.exit_code == 0
    expect changes_in(run.stdout) == ["Removed: 2_advice.txt", "Unchanged attachments: 1"]
    expect Peers.names_in_the_end() == ["1_quotes.txt", "minutes.html"]
    expect published_page().contains("<h2>Item 3</h2>\n<p>Withheld")
  })
}

test "a confidential leftover is withdrawn at once, and only a public one counts as removed" {
  (after, lines) = each((0s, 1), (10s, 2))
  after_example(() => {
    revise_item_2(:attachments_dropped)
    if after == 0s { Peers.classify("2", "confidential") }
    process = start_command(amend)
    wait(after)
    Peers.classify("2", "confidential")
    wait(1s)
    expect not Peers.hosted.has("2_advice.txt") and process.wait_for_exit(1m) == 0
    expect changes_in(process.stdout())
      == ["Removed: 2_advice.txt", "Unchanged attachments: 1"].last_items(lines)
        .map(line => copy line)
  })
}

test "no leftover is removed if the new minutes don't get out" {
  // With a 201, the host says that it has stored the new minutes, and keeps the old ones.
  status = each(503, 201)
  after_example(() => {
    revise_item_2(:attachments_dropped)
    for name in Peers.hosted.keys() { Peers.inject("PUT {name}", :status(status), times: 999) }
    run = run_command(amend)
    expect run.exit_code == 1 and removals_sent() == 0
    expect leftovers_in(run.stdout) == ["2_advice.txt (item 2)"]
      and not run.stdout.contains("--amend")
  })
}

test "a leftover that can't be removed is listed, or else exposed if it becomes confidential" {
  // With a 204, the host says that the file is removed, and goes on serving it.
  status = each(500, 204)
  is_reclassified = each(false, true)
  after_example(() => {
    revise_item_2(:attachments_dropped)
    for name in Peers.hosted.keys() { Peers.inject("DELETE {name}", :status(status), times: 999) }
    process = start_command(amend)
    wait(10s)
    if is_reclassified { Peers.classify("2", "confidential") }

    expect process.wait_for_exit(5m) == if is_reclassified { 3 } else { 1 }
    report = process.stdout()
    expect changes_in(report) == ["Unchanged attachments: 1"]
    if is_reclassified {
      expect exposed_in(report) == ["2_advice.txt (item 2)", "minutes.html (item 2)"]
      expect not report.contains(leftovers_heading)
    } else {
      expect report.starts_with("The minutes are published")
      expect leftovers_in(report) == ["2_advice.txt (item 2)"]
    }
  })
}

test "a superseded run removes no more leftovers" {
  after_example(() => {
    revise_item_2(:attachments_dropped)
    set_health("DELETE 2_advice.txt", :fails)
    began_at = now()
    first = start_command(amend)
    wait(4s)
    write_packet(example)
    expect run_command("packet --settle 2s --watch 1s").exit_code == 0
    expect becomes_true(3s, () => first.stderr().contains("superseded"))
    sent = removals_sent()
    wait(began_at + 15s - now())
    Peers.recover()

    expect first.wait_for_exit(1m) == 1 and removals_sent() == sent and sent > 0
    expect not first.stdout().contains(leftovers_heading)
    expect Peers.names_in_the_end() == ["1_quotes.txt", "2_advice.txt", "minutes.html"]
    expect published_page().contains("2_advice.txt")
  })
}

test "a leftover isn't removed from under minutes that came since the last poll" {
  after_example(() => {
    // The minutes go out at 20 s, and the removal is due again at 45 s, between two polls.
    revise_item_2(:attachments_dropped)
    Peers.inject("DELETE 2_advice.txt", :busy(25s))
    process = start_command("packet --amend --settle 2s --watch 1m --poll 20s")
    wait(42s)
    publish_other_minutes()
    expect process.wait_for_exit(2m) == 1 and removals_sent() == 1
    expect Peers.hosted.has("2_advice.txt")
  })
}

test "a killed run's straggler is a leftover, and a file that comes after the minutes isn't" {
  after_example(() => {
    process = start_command(amend)
    wait(1s)
    put_file("1_wrong.txt", ["1"])
    wait(7s)
    put_file("1_late.txt", ["1"])
    wait(2s)
    Peers.classify("3", "confidential")
    expect process.wait_for_exit(1m) == 0 and not process.stdout().contains("1_late.txt")
    expect changes_in(process.stdout()) == ["Removed: 1_wrong.txt", "Unchanged attachments: 2"]
    expect Peers.names_in_the_end()
      == ["1_late.txt", "1_quotes.txt", "2_advice.txt", "minutes.html"]
  })
}

test "a slow listing from before a leftover's removal doesn't bring it back" {
  after_example(() => {
    write_packet([roads, Item { ..quarry, id: "3", attachments: [] }])
    Peers.unlist("2")
    Peers.inject("DELETE 2_advice.txt", :busy(5s))
    process = start_command(amend)
    wait(3s)
    Peers.inject("GET m1", :slow_reply(8s))
    Peers.classify("3", "confidential")
    expect process.wait_for_exit(1m) == 0 and listed_in(process.stdout()).is_empty()
    expect changes_in(process.stdout()) == ["Removed: 2_advice.txt", "Unchanged attachments: 1"]
  })
}

test "a leftover that a later run uploads again is left alone" {
  after_example(() => {
    revise_item_2(:attachments_dropped)
    process = start_command(amend)
    wait(5s)
    put_file("2_advice.txt", ["2"])
    Peers.classify("3", "confidential")
    expect process.wait_for_exit(1m) == 0 and removals_sent() == 1
    expect Peers.hosted.has("2_advice.txt")
  })
}

// Puts this many leftovers of item 1 on the host, and returns their names.
fn leave_over(count: Size) -> List<Text> {
  names = List.filled_by(count, at => "1_{at}.pdf")
  for name in names { put_file(name, ["1"]) }
  names
}

test "the run waits for its leftovers for as long as their removals are getting somewhere" {
  after_example(() => {
    // Eight at a time, they take 48 s, and the run gives up after 34 s without progress.
    for name in leave_over(48) { set_health("DELETE {name}", :slow) }
    run = run_command("packet --amend --settle 2s --watch 0s")
    expect run.exit_code == 0 and Peers.hosted.size == 3 and changes_in(run.stdout).size == 49
  })
}

test "a signal ends the removal of leftovers, during the watch or after it" {
  watch = each("20s", "0s")
  removal = each(Health.fails, :hangs)
  after_example(() => {
    for name in leave_over(9) { set_health("DELETE {name}", removal) }
    process = start_command("packet --amend --settle 2s --watch {watch}")
    wait(7s)
    sent = removals_sent()
    process.signal(:term)
    expect process.wait_for_exit(1s) == 1 and removals_sent() == sent
    expect leftovers_in(process.stdout()).size == 9
  })
}

test "neither a withdrawal nor new minutes wait behind leftovers" {
  after_example(() => {
    // The removal of item 2's own leftover is among those that hang.
    put_file("2_old.txt", ["2"])
    Peers.inject("DELETE 2_old.txt", :land_after(1h))
    for name in leave_over(20) { set_health("DELETE {name}", :hangs) }
    _ = start_command(amend)
    wait(5s)
    expect Peers.hosted.has("2_old.txt")
    Peers.classify("2", "confidential")
    wait(2s)
    expect not Peers.hosted.has("2_old.txt") and not Peers.hosted.has("2_advice.txt")
    expect not shows("minutes.html", "2")
  })
}

test "a name on the host can't pass for a line of the report" {
  after_example(() => {
    put_file("1_a\nSent: b", ["1"])
    run = run_command(amend)
    expect changes_in(run.stdout) == ["Removed: 1_a\u{fffd}Sent: b", "Unchanged attachments: 2"]
  })
}
