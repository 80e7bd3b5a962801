// These tests run the real main against the fakes in scenes/support/services.tests.
import server/scenarios {
  CommandResult, Peers, becomes_true, peer_address, remove_file, run_command, set_peer,
  start_command, wait, write_file,
}
import ./packet { Item }
import ./scenes/support/drawn
import ./scenes/support/hosted {
  expect_only_item_1_is_out, publish_other_minutes, published_page, put_file, removals_sent,
  sent_names, shows,
}
import ./scenes/support/mishaps { Call, Health, Mishap, Pause, set_health }
import ./scenes/support/packets {
  Revision, example, quarry, revise_item_2, roads, roads_with_map, write_attachment, write_packet,
  write_with_attachments,
}
import ./scenes/support/reports {
  changes_in, exposed_in, general_warning, is_named_as_exposed, leftovers_heading, leftovers_in,
  listed_in, replaced,
}
import ./scenes/support/runs {
  after_example, amend, finish_preview, press_ctrl_c_twice, publish_and_revise, revise_example,
  start_preview,
}
import ./scenes/support/services { Services, link, now }

with scenarios
with Peers = Services.new()

pub fn scene(story: fn()) { services.with_packet(main, story) }

// ## Starting

test "a bad packet, option or setting is refused before anything is sent" {
  scene(() => {
    write_file("bad/packet.json", "[]")
    expect run_command("bad").stderr.starts_with("publish-packet: packet.json: ")
    for command in [
      "bad", "absent", "packet --uploads 0", "packet --settle 0s", "AGENDA_URL= packet",
      "packet --preview",
    ] {
      expect run_command(command).exit_code == 2
    }

    expect Peers.calls.is_empty()
  })
}

test "a host's address with a query is refused, since the links wouldn't have it" {
  scene(() => {
    run = run_command("DOCUMENTS_URL={peer_address("documents")}?key=k packet")
    expect run.exit_code == 2 and run.stderr.contains("DOCUMENTS_URL")
    expect Peers.calls.is_empty()
  })
}

test "however the host's address ends, the links that are checked are those that are published" {
  ending = each("", "/") + each("", "?", "?key=k", "?a&b/", "#top")
  scene(() => {
    run = run_command("DOCUMENTS_URL={peer_address("documents")}{ending} packet")
    if run.exit_code == 2 {
      expect ending is not "" | "/" and Peers.calls.is_empty()
    } else {
      // The fake host fails the test if a link is checked with anything that the public lacks.
      expect run.exit_code == 0 and Peers.count("HEAD 1_quotes.txt") == 1
      expect published_page().contains("href=\"{link("1_quotes.txt")}\"")
    }
  })
}

// ## Leftovers

test "a run names what's no longer in the packet, and leaves it on the host" {
  after_example(() => {
    revise_item_2(:attachments_dropped)
    put_file("notice.pdf", [])
    put_file("0_both", ["1", "3"])
    run = run_command("packet --settle 2s --watch 20s")
    expect run.exit_code == 0 and removals_sent() == 0
    expect sent_names() == ["1_quotes.txt", "minutes.html"]
    expect leftovers_in(run.stdout) == ["0_both (items 1, 3)", "2_advice.txt (item 2)"]
    expect run.stdout.contains("--amend") and changes_in(run.stdout).is_empty()
  })
}

test "a leftover isn't listed if it's withdrawn, or if another list names it" {
  (classification, removal, exit_code) =
    each((some("confidential"), Health.well, 0), ("confidential", :fails, 3), (none, :well, 4))
  after_example(() => {
    write_packet([roads, Item { ..quarry, id: "3", attachments: [] }])
    if classification is some(value) { Peers.classify("2", value) } else { Peers.unlist("2") }
    set_health("DELETE 2_advice.txt", removal)
    run = run_command("packet --settle 2s --watch 0s")
    expect run.exit_code == exit_code and not run.stdout.contains(leftovers_heading)
    expect listed_in(run.stdout).has("2_advice.txt") == (exit_code != 0)
  })
}

test "a superseded run lists no leftover" {
  after_example(() => {
    revise_item_2(:attachments_dropped)
    process = start_command("packet --settle 2s --watch 20s")
    wait(10s)
    publish_other_minutes()
    expect process.wait_for_exit(1m) == 1
    expect process.stdout() == "{replaced} at {link("minutes.html")}\n"
  })
}

// ## Amending: what's sent

test "amending an unchanged packet sends only the minutes, and still withdraws" {
  is_reclassified = each(false, true)
  after_example(() => {
    process = start_command(amend)
    wait(10s)
    expect sent_names() == ["minutes.html"]
    if is_reclassified { Peers.classify("2", "confidential") }

    expect process.wait_for_exit(1m) == 0
    expect changes_in(process.stdout()) == ["Unchanged attachments: 2"]
    expect sent_names().all(name => name == "minutes.html")
    if is_reclassified {
      expect Peers.names_in_the_end() == ["1_quotes.txt", "minutes.html"]
      expect published_page().contains("Withheld") and not shows("minutes.html", "2")
    }
  })
}

test "an attachment is sent again unless both the listing and its link show that it's unchanged" {
  doubt = each(0..6)
  after_example(() => {
    match doubt {
      0 => write_file("packet/roads/quotes.txt", "ROADS/QUOTES.TXT")
      1 => Peers.put("1_quotes.txt", services.Stored { items: [], body: "roads/quotes.txt" })
      2 => Peers.put("1_quotes.txt", services.Stored { items: ["3"], body: "roads/quotes.txt" })
      3 => Peers.put("1_quotes.txt", services.Stored {
        items: ["1", "3"],
        body: "roads/quotes.txt",
      })
      4 => Peers.inject("HEAD 1_quotes.txt", :status(500))
      else => Peers.inject("HEAD 1_quotes.txt", :slow_reply(1h))
    }

    run = run_command(amend)
    expect run.exit_code == 0 and sent_names() == ["1_quotes.txt", "minutes.html"]
    expect changes_in(run.stdout) == ["Sent: 1_quotes.txt", "Unchanged attachments: 1"]
    expect Peers.hosted["1_quotes.txt"].items == ["1"]
  })
}

test "an attachment that was listed with another item isn't lost when that item is withdrawn" {
  after = each(0s, 1s, 10s)
  after_example(() => {
    put_file("1_quotes.txt", ["1", "3"])
    if after == 0s { Peers.classify("3", "confidential") }
    process = start_command(amend)
    wait(after)
    Peers.classify("3", "confidential")

    // The copy that showed item 3 is gone by the next poll, and only that one is ever removed.
    wait(1500ms)
    expect Peers.hosted.get("1_quotes.txt")?.body != "1_quotes.txt"
    expect becomes_true(10s, () => Peers.count("PUT 1_quotes.txt") == 1)
    sent = removals_sent()
    expect process.wait_for_exit(1m) == 0 and removals_sent() == sent
    expect Peers.hosted["1_quotes.txt"]
      == services.Stored { items: ["1"], body: "roads/quotes.txt" }
  })
}

test "an attachment is still withdrawn with another item if the host kept the copy that shows it" {
  after_example(() => {
    put_file("1_quotes.txt", ["1", "3"])
    Peers.inject("PUT 1_quotes.txt", :status(201))
    process = start_command(amend)
    expect becomes_true(10s, () => Peers.count("PUT 1_quotes.txt") == 1)
    set_health("GET m1", :fails)
    Peers.classify("3", "confidential")
    expect process.wait_for_exit(5m) == 4 and not Peers.hosted.has("1_quotes.txt")
  })
}

test "every attachment is sent if the first listing fails, and none if it's only slow" {
  (fault, sent) = each((services.Fault.status(500), 2), (:slow_reply(1h), 2), (:slow_reply(8s), 0))
  after_example(() => {
    Peers.inject("GET m1", fault)
    run = run_command(amend)
    expect run.exit_code == 0 and sent_names().size == sent + 1
    expect changes_in(run.stdout).last() == "Unchanged attachments: {2 - sent}"
  })
}

test "an unchanged attachment's link is checked again before the minutes go out" {
  after_example(() => {
    process = start_command(amend)
    wait(1s)
    put_file("1_quotes.txt", ["1"])
    expect process.wait_for_exit(1m) == 1 and sent_names().is_empty()
    expect process.stdout().contains("the link to roads/quotes.txt doesn't work")
  })
}

test "the report says what was stored before an upload failed" {
  is_missing = each(false, true)
  after_example(() => {
    write_with_attachments([roads_with_map, quarry])
    if is_missing {
      remove_file("packet/legal/advice.txt")
    } else {
      put_file("2_advice.txt", ["2"])
    }

    Peers.inject("PUT 2_advice.txt", :status(403))
    run = run_command("{amend} --uploads 1")
    expect run.exit_code == 1 and run.stdout.contains("can't upload legal/advice.txt")
    expect changes_in(run.stdout) == ["Sent: 1_map.txt", "Unchanged attachments: 1"]
  })
}

test "a signal ends the wait for the first listing, and nothing is sent" {
  after_example(() => {
    set_health("GET m1", :hangs)
    process = start_command(amend)
    wait(1s)
    process.signal(:term)
    expect process.wait_for_exit(1s) == 1 and sent_names().is_empty()
    expect changes_in(process.stdout()) == ["Unchanged attachments: 0"]
  })
}

// ## Amending: what's removed

test "amending makes the host match the packet, once the new minutes have passed their check" {
  after_example(() => {
    revise_example()
    Peers.inject("HEAD minutes.html", :slow_reply(5s))
    process = start_command(amend)
    expect becomes_true(1m, () => Peers.count("HEAD minutes.html") == 1)
    wait(4s)
    expect removals_sent() == 0

    expect process.wait_for_exit(1m) == 0
    expect process.stdout() == """
      The minutes are published at {link("minutes.html")}
      Sent: 1_map.txt
      Sent: 1_quotes.txt
      Removed: 2_advice.txt
      Unchanged attachments: 0

      """
    expect Peers.names_in_the_end() == ["1_map.txt", "1_quotes.txt", "minutes.html", "notice.pdf"]
  })
}

test "a leftover is removed even if the agenda no longer lists its item" {
  after_example(() => {
    write_packet([roads, Item { ..quarry, id: "3" }])
    Peers.classify("3", "confidential")
    Peers.unlist("2")
    run = run_command(amend)
    expect run.exit_code == 0
    expect changes_in(run.stdout) == ["Removed: 2_advice.txt", "Unchanged attachments: 1"]
    expect Peers.names_in_the_end() == ["1_quotes.txt", "minutes.html"]
    expect published_page().contains("<h2>Item 3</h2>\n<p>Withheld")
  })
}

test "a confidential leftover is withdrawn at once, and only a public one counts as removed" {
  (after, lines) = each((0s, 1), (10s, 2))
  after_example(() => {
    revise_item_2(:attachments_dropped)
    if after == 0s { Peers.classify("2", "confidential") }
    process = start_command(amend)
    wait(after)
    Peers.classify("2", "confidential")
    wait(1s)
    expect not Peers.hosted.has("2_advice.txt") and process.wait_for_exit(1m) == 0
    expect changes_in(process.stdout())
      == ["Removed: 2_advice.txt", "Unchanged attachments: 1"].last_items(lines)
        .map(line => copy line)
  })
}

test "no leftover is removed if the new minutes don't get out" {
  // With a 201, the host says that it has stored the new minutes, and keeps the old ones.
  status = each(503, 201)
  after_example(() => {
    revise_item_2(:attachments_dropped)
    for name in Peers.hosted.keys() { Peers.inject("PUT {name}", :status(status), times: 999) }
    run = run_command(amend)
    expect run.exit_code == 1 and removals_sent() == 0
    expect leftovers_in(run.stdout) == ["2_advice.txt (item 2)"]
      and not run.stdout.contains("--amend")
  })
}

test "a leftover that can't be removed is listed, or else exposed if it becomes confidential" {
  // With a 204, the host says that the file is removed, and goes on serving it.
  status = each(500, 204)
  is_reclassified = each(false, true)
  after_example(() => {
    revise_item_2(:attachments_dropped)
    for name in Peers.hosted.keys() { Peers.inject("DELETE {name}", :status(status), times: 999) }
    process = start_command(amend)
    wait(10s)
    if is_reclassified { Peers.classify("2", "confidential") }

    expect process.wait_for_exit(5m) == if is_reclassified { 3 } else { 1 }
    report = process.stdout()
    expect changes_in(report) == ["Unchanged attachments: 1"]
    if is_reclassified {
      expect exposed_in(report) == ["2_advice.txt (item 2)", "minutes.html (item 2)"]
      expect not report.contains(leftovers_heading)
    } else {
      expect report.starts_with("The minutes are published")
      expect leftovers_in(report) == ["2_advice.txt (item 2)"]
    }
  })
}

test "a superseded run removes no more leftovers" {
  after_example(() => {
    revise_item_2(:attachments_dropped)
    set_health("DELETE 2_advice.txt", :fails)
    began_at = now()
    first = start_command(amend)
    wait(4s)
    write_packet(example)
    expect run_command("packet --settle 2s --watch 1s").exit_code == 0
    expect becomes_true(3s, () => first.stderr().contains("superseded"))
    sent = removals_sent()
    wait(began_at + 15s - now())
    Peers.recover()

    expect first.wait_for_exit(1m) == 1 and removals_sent() == sent and sent > 0
    expect not first.stdout().contains(leftovers_heading)
    expect Peers.names_in_the_end() == ["1_quotes.txt", "2_advice.txt", "minutes.html"]
    expect published_page().contains("2_advice.txt")
  })
}

test "a leftover isn't removed from under minutes that came since the last poll" {
  after_example(() => {
    // The minutes go out at 20 s, and the removal is due again at 45 s, between two polls.
    revise_item_2(:attachments_dropped)
    Peers.inject("DELETE 2_advice.txt", :busy(25s))
    process = start_command("packet --amend --settle 2s --watch 1m --poll 20s")
    wait(42s)
    publish_other_minutes()
    expect process.wait_for_exit(2m) == 1 and removals_sent() == 1
    expect Peers.hosted.has("2_advice.txt")
  })
}

test "a killed run's straggler is a leftover, and a file that comes after the minutes isn't" {
  after_example(() => {
    process = start_command(amend)
    wait(1s)
    put_file("1_wrong.txt", ["1"])
    wait(7s)
    put_file("1_late.txt", ["1"])
    wait(2s)
    Peers.classify("3", "confidential")
    expect process.wait_for_exit(1m) == 0 and not process.stdout().contains("1_late.txt")
    expect changes_in(process.stdout()) == ["Removed: 1_wrong.txt", "Unchanged attachments: 2"]
    expect Peers.names_in_the_end()
      == ["1_late.txt", "1_quotes.txt", "2_advice.txt", "minutes.html"]
  })
}

test "a slow listing from before a leftover's removal doesn't bring it back" {
  after_example(() => {
    write_packet([roads, Item { ..quarry, id: "3", attachments: [] }])
    Peers.unlist("2")
    Peers.inject("DELETE 2_advice.txt", :busy(5s))
    process = start_command(amend)
    wait(3s)
    Peers.inject("GET m1", :slow_reply(8s))
    Peers.classify("3", "confidential")
    expect process.wait_for_exit(1m) == 0 and listed_in(process.stdout()).is_empty()
    expect changes_in(process.stdout()) == ["Removed: 2_advice.txt", "Unchanged attachments: 1"]
  })
}

test "a leftover that a later run uploads again is left alone" {
  after_example(() => {
    revise_item_2(:attachments_dropped)
    process = start_command(amend)
    wait(5s)
    put_file("2_advice.txt", ["2"])
    Peers.classify("3", "confidential")
    expect process.wait_for_exit(1m) == 0 and removals_sent() == 1
    expect Peers.hosted.has("2_advice.txt")
  })
}

// Puts this many leftovers of item 1 on the host, and returns their names.
fn leave_over(count: Size) -> List<Text> {
  names = List.filled_by(count, at => "1_{at}.pdf")
  for name in names { put_file(name, ["1"]) }
  names
}

test "the run waits for its leftovers for as long as their removals are getting somewhere" {
  after_example(() => {
    // Eight at a time, they take 48 s, and the run gives up after 34 s without progress.
    for name in leave_over(48) { set_health("DELETE {name}", :slow) }
    run = run_command("packet --amend --settle 2s --watch 0s")
    expect run.exit_code == 0 and Peers.hosted.size == 3 and changes_in(run.stdout).size == 49
  })
}

test "a signal ends the removal of leftovers, during the watch or after it" {
  watch = each("20s", "0s")
  removal = each(Health.fails, :hangs)
  after_example(() => {
    for name in leave_over(9) { set_health("DELETE {name}", removal) }
    process = start_command("packet --amend --settle 2s --watch {watch}")
    wait(7s)
    sent = removals_sent()
    process.signal(:term)
    expect process.wait_for_exit(1s) == 1 and removals_sent() == sent
    expect leftovers_in(process.stdout()).size == 9
  })
}

test "neither a withdrawal nor new minutes wait behind leftovers" {
  after_example(() => {
    // The removal of item 2's own leftover is among those that hang.
    put_file("2_old.txt", ["2"])
    Peers.inject("DELETE 2_old.txt", :land_after(1h))
    for name in leave_over(20) { set_health("DELETE {name}", :hangs) }
    _ = start_command(amend)
    wait(5s)
    expect Peers.hosted.has("2_old.txt")
    Peers.classify("2", "confidential")
    wait(2s)
    expect not Peers.hosted.has("2_old.txt") and not Peers.hosted.has("2_advice.txt")
    expect not shows("minutes.html", "2")
  })
}

test "a name on the host can't pass for a line of the report" {
  after_example(() => {
    put_file("1_a\nSent: b", ["1"])
    run = run_command(amend)
    expect changes_in(run.stdout) == ["Removed: 1_a\u{fffd}Sent: b", "Unchanged attachments: 2"]
  })
}

// ## Previewing

test "a preview says what amending would do" {
  after_example(() => {
    revise_example()
    expect finish_preview(start_preview(), 0) == """
      Preview: nothing was changed.
      Would send: 1_map.txt
      Would send: 1_quotes.txt
      Would remove: 2_advice.txt
      Unchanged attachments: 0

      """
  })
}

test "a preview names a file that it can't read, and plans the rest" {
  after_example(() => {
    revise_example()
    remove_file("packet/roads/map.txt")
    expect changes_in(finish_preview(start_preview(), 1)) == [
      "Would send: 1_quotes.txt",
      "Would remove: 2_advice.txt",
      "Unchanged attachments: 0",
      "Can't read: roads/map.txt",
    ]
  })
}

test "a preview reports confidential files, and doesn't withdraw them" {
  after_example(() => {
    revise_example()
    Peers.classify("2", "confidential")
    report = finish_preview(start_preview(), 3)
    expect report.lines()[1] == "Withheld as confidential: item 2"
    expect changes_in(report)
      == ["Would send: 1_map.txt", "Would send: 1_quotes.txt", "Unchanged attachments: 0"]
    expect exposed_in(report) == ["2_advice.txt (item 2)", "minutes.html (item 2)"]
    expect Peers.hosted.has("2_advice.txt") and Peers.hosted.has("minutes.html")
    expect not report.contains(general_warning)
  })
}

test "a preview gives what's off the agenda and then what's unreadable, in the packet's order" {
  after_example(() => {
    write_attachment("map.txt")
    write_packet([
      Item { ..roads, attachments: ["z", "roads/quotes.txt", "roads"] },
      Item { ..quarry, id: "0", attachments: ["map.txt", "a"] },
    ])
    Peers.unlist("1")
    expect changes_in(finish_preview(start_preview(), 1)) == [
      "Would remove: 2_advice.txt",
      "Unchanged attachments: 0",
      "Not on the agenda: item 1",
      "Not on the agenda: item 0",
      "Can't read: z",
      "Can't read: roads",
      "Can't read: a",
    ]
  })
}

test "a preview needs neither a withheld item's files, nor a leftover's item on the agenda" {
  after_example(() => {
    write_attachment("map.txt")
    write_packet([roads, Item { ..quarry, id: "3", attachments: ["absent", "map.txt"] }])
    Peers.classify("3", "confidential")
    Peers.unlist("2")
    expect changes_in(finish_preview(start_preview(), 0))
      == ["Would remove: 2_advice.txt", "Unchanged attachments: 1"]
  })
}

test "a preview says why it has no plan, and what may then be exposed" {
  (agenda, listing) = each((Health.fails, Health.well), (:well, :fails), (:hangs, :hangs))
  is_reclassified = each(false, true)
  after_example(() => {
    if is_reclassified { Peers.classify("2", "confidential") }
    set_health("GET items", agenda)
    set_health("GET m1", listing)
    is_known = is_reclassified and agenda is :well
    report = finish_preview(start_preview(), if is_known { 3 } else { 4 }, limit: 40s)
    expect changes_in(report).is_empty()
    expect report.contains("the agenda can't be checked") == (agenda is not :well)
    expect report.contains("the host's files can't be listed") == (listing is not :well)
    expect report.contains(general_warning) == (is_known or agenda is :hangs)
    if is_known {
      expect exposed_in(report) == ["2_advice.txt (item 2)", "minutes.html (item 2)"]
    }
  })
}

test "a preview supposes nothing if the listing works at another attempt" {
  after_example(() => {
    write_packet([roads, Item { ..quarry, id: "3" }])
    Peers.classify("3", "confidential")
    set_health("GET m1", :fails_once)
    expect listed_in(finish_preview(start_preview(), 0, limit: 5s)).is_empty()
  })
}

test "a signal ends a preview with no plan, and it still names what may be exposed" {
  call = each("GET m1", "HEAD 1_quotes.txt")
  is_reclassified = each(false, true)
  after_example(() => {
    if is_reclassified { Peers.classify("2", "confidential") }
    set_health(call, :hangs)
    process = start_preview()
    wait(1s)
    process.signal(:int)
    report = finish_preview(process, if is_reclassified { 3 } else { 4 })
    expect changes_in(report).is_empty() and report.contains("it was told to stop")
    expect listed_in(report).size == if is_reclassified { 2 } else { 0 }
  })
}

// ## Whatever fails

// Compares the report of a run that has just ended with what's on the host once all has landed. It
// goes by the files' contents, and not by the items that the worker labeled them with.
fn expect_truthful(run: CommandResult, ended_at: Moment) {
  expect run.exit_code is 0 | 1 | 3 | 4
  names = Peers.names_in_the_end()

  for item in ["1", "2"] {
    // The last look at the agenda can take up to 5 s to arrive.
    should_know = Peers.was_reclassified_before(item, ended_at - 5s)
      or run.stderr.contains("Item {item} is confidential")
    for name in names {
      if should_know and shows(name, item) {
        expect run.exit_code >= 3 and listed_in(run.stdout).has(name)
      }
    }
  }

  if run.stdout.starts_with("The minutes are published") {
    expect services.links_in(published_page()).all(name => names.has(name))
  }
}

type Repeats = Int where 1 <= it <= 50
type StopTime = Int where 1 <= it <= 90

test "the report is true for any mix of faults, reclassifications and shutdown" (
  upsets: List<(Call, Mishap, Repeats)>,
  first_at: Call?,
  second_at: Call,
  stop_after: StopTime?,
) {
  set_time_limit(120s)
  scene(() => {
    for (call, mishap, times) in upsets { call.upset(example, mishap, times) }
    if first_at is some(call) { call.reclassifies(example, "1") }
    second_at.reclassifies(example, "2")

    process = start_command("packet --watch 0s --poll 5s")
    if stop_after is some(seconds) and process.wait_for_exit(1s * seconds) is none {
      process.signal(:term)
    }

    exit_code = process.wait_for_exit(15m) else panic("the run never ended")
    expect_truthful(
      CommandResult { exit_code, stdout: process.stdout(), stderr: process.stderr() },
      now(),
    )
    expect Peers.stale_writes.is_empty()
  })
}

test "whatever fails, the report is true, and running again finishes the job" {
  set_time_limit(120s)
  call = each("PUT 2_advice.txt", "PUT minutes.html")
  scene(() => {
    Peers.reclassify_at(call, "2")
    (run, ended_at) = simulate(() => (run_command("packet --watch 0s --poll 16s"), now()))
    match run.exit_code {
      137 => {}  // It was killed, so there's no report.
      2 => expect run.stderr.contains("\"packet") and Peers.calls.is_empty()  // The disk failed.
      143 => expect Peers.calls.is_empty()  // SIGTERM came before it had started.
      else => expect_truthful(run, ended_at)
    }

    expect run_command("packet --watch 0s --poll 16s").exit_code == 0
    expect_only_item_1_is_out()
  })
}

test "the report is true when both services are flaky" (call: Call) {
  set_time_limit(120s)
  scene(() => {
    set_peer("agenda", :flaky(15))
    set_peer("documents", :flaky(25))
    call.reclassifies(example, "2")
    run = run_command("packet --watch 0s --poll 5s")
    ended_at = now()
    wait(31s)
    expect_truthful(run, ended_at)
  })
}

// What happens while the command runs, after a pause.
type Interruption = reclassify_1 | reclassify_2 | sigterm | ctrl_c_twice
type Interruptions = List<(Pause, Interruption)> where it.size <= 4

test "whatever the listing does, an earlier run's confidential files are removed or named" (
  listing: Health,
  revision: Revision,
  starts_confidential: Bool,
  refuses_removals: Bool,
  interruptions: Interruptions,
) {
  set_time_limit(120s)
  scene(() => {
    publish_and_revise(revision)
    set_health("GET m1", listing)
    if starts_confidential { Peers.classify("2", "confidential") }
    if refuses_removals {
      for name in Peers.names_in_the_end() { set_health("DELETE {name}", :fails) }
    }

    process = start_command("packet --watch 0s --poll 5s")
    began_at = now()
    var was_aborted = false
    for (pause, interruption) in interruptions {
      if process.wait_for_exit(1s * pause) is not none { break }
      match interruption {
        :reclassify_1 => Peers.classify("1", "confidential")
        :reclassify_2 => Peers.classify("2", "confidential")
        :sigterm => process.signal(:term)
        :ctrl_c_twice => {
          was_aborted = true
          press_ctrl_c_twice(process)
        }
      }
    }

    exit_code = process.wait_for_exit(15m) else panic("the run never ended")
    report = process.stdout()
    known = ["1", "2"].filter(item => process.stderr().contains("Item {item} is confidential"))
    exposed = exposed_in(report)
    expect (exit_code == 3) == not exposed.is_empty()
    if known.is_empty() { expect removals_sent() == 0 and exposed.is_empty() }

    // A listing that's slow, or fails just once, has come within 9 s.
    ended_early = now() - began_at < 9s
    may_lack_listing = listing is :fails | :hangs or (ended_early and listing is not :well)
    for name in Peers.names_in_the_end() {
      disclosed = known.filter(item => shows(name, item))
      if disclosed.is_empty() { continue }

      if name == "2_advice.txt" and revision is not :unchanged and may_lack_listing {
        // Only a listing could find a file that the packet no longer names.
        expect exit_code >= 3 and report.contains(general_warning)
      } else {
        expect disclosed.all(item => is_named_as_exposed(report, name, item))
        expect refuses_removals or was_aborted
      }
    }
  })
}

// ## Any packet

test "any packet is published whole, but for its confidential items" (
  shape: drawn.Shape,
  confidential: drawn.Picks,
) {
  set_time_limit(120s)
  scene(() => {
    meeting = drawn.set_up(shape)
    for pick in confidential { Peers.reclassify(drawn.id_of(pick), now()) }
    drawn.expect_job_is_finished(meeting)
    expect removals_sent() == 0 and Peers.writes.size == Peers.hosted.size
  })
}

test "the report is true for any packet, whatever happens during the run" (
  shape: drawn.Shape,
  plan: drawn.Plan,
) {
  set_time_limit(120s)
  scene(() => {
    meeting = drawn.set_up(shape)
    drawn.expect_rules_kept(meeting, drawn.run(meeting, plan))
  })
}

test "after a killed run, the next one's report is true however unwell the host is" (
  shape: drawn.Shape,
  crash: drawn.Crash,
  revised_item: drawn.Pick,
  revision: Revision,
  plan: drawn.Plan,
) {
  set_time_limit(120s)
  scene(() => {
    original = drawn.set_up(shape)
    drawn.crash(original, crash)
    meeting = drawn.revise(original, revised_item, revision)
    drawn.expect_rules_kept(meeting, drawn.run(meeting, plan))
    drawn.expect_job_is_finished(meeting)
  })
}

test "amending any packet does what its preview said, and leaves just that packet on the host" (
  amendment: drawn.Amendment,
  confidential: drawn.Picks,
) {
  set_time_limit(120s)
  scene(() => drawn.expect_amending_matches(amendment, confidential))
}

test "whatever happens while any packet is amended, no link breaks, and the report is true" (
  amendment: drawn.Amendment,
  plan: drawn.Plan,
) {
  set_time_limit(120s)
  scene(() => drawn.expect_amending_keeps_rules(amendment, plan))
}
