// Taking a confidential item's files off the host.
import server/scenarios { Peers, run_command, start_command, wait }
import /src/main { scene }
import ./support/hosted {
  AgendaItem, expect_only_item_1_is_out, is_confidential, published_page, put_file, shows,
}
import ./support/mishaps { Pause, set_health }
import ./support/packets { names_of, quarry, roads, with_files, write_with_attachments }
import ./support/reports { exposed_in, listed_in }
import ./support/runs { amend, finish_preview, publish, start_preview }
import ./support/services { Services, link }

with scenarios
with Peers = Services.new()

test "an item's files are removed, however their upload ends" {
  fault = each(
    services.Fault.slow_reply(0s),
    :slow_reply(9s),
    :lose_reply,
    :land_after(5s),
    :land_after(30s),
  )
  scene(() => {
    // The upload starts late, so that a straggler lands after the last listing of the host.
    Peers.inject("PUT 1_quotes.txt", :slow_reply(9s))
    Peers.inject("PUT 2_advice.txt", fault)
    Peers.reclassify_at("PUT 2_advice.txt", "2")
    run = run_command("packet --uploads 1 --watch 0s")
    expect run.exit_code == 0
    expect run.stdout
      == "The minutes are published at {link("minutes.html")}\nWithheld as confidential: item 2\n"
    expect_only_item_1_is_out()
  })
}

test "an upload is canceled without waiting for its timeout, and the others go on" {
  scene(() => {
    Peers.inject("PUT 1_quotes.txt", :slow_reply(9s))
    Peers.reclassify_at("PUT 1_quotes.txt", "1")
    _ = start_command("packet --uploads 1")
    wait(1s)
    expect Peers.hosted.keys() == ["1_quotes.txt"]
    wait(2s)
    expect not Peers.hosted.has("1_quotes.txt") and Peers.hosted.has("2_advice.txt")
  })
}

test "a canceled upload is removed at once, and not at the next poll" {
  scene(() => {
    // It's the other upload's second attempt that sees the reclassification.
    Peers.inject("PUT 1_quotes.txt", :slow_reply(9s))
    Peers.inject("PUT 2_advice.txt", :status(429))
    Peers.reclassify_at("PUT 2_advice.txt", "1")
    _ = start_command("packet --poll 1m")
    wait(3s)
    expect Peers.count("PUT 1_quotes.txt") == 1 and Peers.hosted.keys() == ["2_advice.txt"]
  })
}

test "a host that asks to be left alone is, and then the removal or the listing is repeated" {
  call = each("DELETE 2_advice.txt", "GET m1")
  scene(() => {
    Peers.inject(call, :busy(20s))
    Peers.reclassify_at("PUT 2_advice.txt", "2")
    _ = start_command("packet")
    wait(19s)
    expect Peers.count(call) == 1
    wait(5s)
    expect Peers.count(call) > 1
  })
}

test "a straggler is removed soon after it lands" {
  scene(() => {
    Peers.inject("PUT 2_advice.txt", :land_after(15s))
    Peers.reclassify_at("PUT 2_advice.txt", "2")
    process = start_command("packet")
    wait(18s)
    expect not Peers.names_in_the_end().has("2_advice.txt") and process.exit_code() is none
  })
}

test "a removal that fails is tried again" {
  scene(() => {
    Peers.inject("DELETE 2_advice.txt", each(services.Fault.status(500), :lose_reply), times: 3)
    Peers.reclassify_at("HEAD 2_advice.txt", "2")
    expect run_command("packet").exit_code == 0
    expect not Peers.hosted.has("2_advice.txt")
  })
}

test "the clerk is told of just the file whose removal isn't confirmed" {
  // With a 204, the host says that the file is removed, and goes on serving it.
  status = each(500, 403, 204)
  scene(() => {
    Peers.inject("DELETE 2_advice.txt", :status(status), times: 999)
    Peers.reclassify_at("HEAD 1_quotes.txt", "1")
    Peers.reclassify_at("HEAD 2_advice.txt", "2")
    run = run_command("packet")
    expect run.exit_code == 3 and run.stdout.contains("MAY STILL BE EXPOSED")
    expect listed_in(run.stdout) == ["2_advice.txt"]
    expect run.stderr.count("can't confirm the removal of 2_advice.txt") == 1
  })
}

test "a file that the host refused isn't reported as exposed" {
  scene(() => {
    Peers.inject("PUT 2_advice.txt", :status(429))
    Peers.inject("DELETE 2_advice.txt", :status(500), times: 999)
    Peers.reclassify_at("PUT 2_advice.txt", "2")
    expect run_command("packet").exit_code == 0
  })
}

// ## Many files at once

// Gives item 1 this many attachments, and returns their names on the host.
fn attach_to_item_1(count: Size) -> List<Text> {
  item = with_files(roads, count)
  write_with_attachments([item, quarry])
  names_of([item])
}

test "removals that hang don't hold up the withdrawal of another item" {
  scene(() => {
    for name in attach_to_item_1(80) { set_health("DELETE {name}", :hangs) }
    process = start_command("packet --watch 20s")
    wait(35s)
    Peers.classify("1", "confidential")
    wait(5s)
    Peers.classify("2", "confidential")
    expect process.wait_for_exit(3s) is none and not Peers.hosted.has("2_advice.txt")
    expect not published_page().contains(quarry.title)
  })
}

type Backlog = Int where 1 <= it <= 20

test "an item's files are gone by the next poll, whatever other removals are under way" (
  backlog: Backlog,
  delay: Pause,
) {
  set_time_limit(120s)
  fault = each(services.Fault.slow_reply(8s), :land_after(1h), :busy(1m), :status(500))
  scene(() => {
    for name in attach_to_item_1(backlog) { Peers.inject("DELETE {name}", fault, times: 999) }
    _ = start_command("packet --settle 1s --poll 5s")
    wait(6s)
    Peers.classify("1", "confidential")
    wait(1s * delay)
    Peers.classify("2", "confidential")
    wait(6s)
    expect not Peers.hosted.keys().any(name => shows(name, "2"))
  })
}

test "a long withdrawal begins with the minutes, and isn't given up while it's getting somewhere" {
  scene(() => {
    for name in attach_to_item_1(48) { Peers.inject("DELETE {name}", :slow_reply(8s)) }
    process = start_command("packet --settle 1s")
    wait(10s)
    Peers.classify("1", "confidential")
    process.signal(:term)
    wait(1s)
    expect Peers.count("DELETE minutes.html") == 1

    // Eight at a time, they take 48 s, and the run gives up after 33 s without progress.
    expect process.wait_for_exit(50s) == 4 and listed_in(process.stdout()).is_empty()
    expect Peers.names_in_the_end() == ["2_advice.txt"]
  })
}

// ## Files that were put there by hand

test "a withheld item's attachment is withdrawn or named, whatever items it's listed with" {
  items: List<Text> = each([], ["1"])
  options = each("", "--amend")
  is_refused = each(false, true)
  scene(() => {
    Peers.classify("2", "confidential")
    put_file("2_advice.txt", items)
    put_file("notice.txt", [])
    expect listed_in(finish_preview(start_preview(), 3)) == ["2_advice.txt"]

    if is_refused {
      Peers.inject("DELETE 2_advice.txt", :status(403), times: 999)
    }

    run = run_command("{publish} {options}")
    if is_refused {
      expect run.exit_code == 3 and exposed_in(run.stdout) == ["2_advice.txt (item 2)"]
    } else {
      expect run.exit_code == 0
      expect Peers.names_in_the_end() == ["1_quotes.txt", "minutes.html", "notice.txt"]
    }
  })
}

test "the minutes don't link to a file that's being withdrawn with another item" {
  // A refusal makes sure that the removal goes on after the upload.
  refusals = each(1, 3)
  scene(() => {
    Peers.classify("2", "confidential")
    put_file("1_quotes.txt", ["2"])
    Peers.inject("DELETE 1_quotes.txt", :status(403), times: refusals)
    run = run_command(publish)
    expect run.exit_code == 1 and run.stdout.contains("the link to roads/quotes.txt doesn't work")
    expect Peers.names_in_the_end().is_empty()
    expect run_command(publish).exit_code == 0
  })
}

type AgendaItems = List<AgendaItem> where it.size <= 2

test "a file goes with the items that it's listed with, and with the one that attaches it" (
  quotes: AgendaItems,
  advice: AgendaItems,
  unattached: AgendaItems,
  confidential: AgendaItems,
  amends: Bool,
) {
  set_time_limit(120s)
  scene(() => {
    var withheld = List<Text>()
    for number in confidential { Peers.classify("{number}", "confidential") }
    files: List<(Text, Text?, AgendaItems)> = [
      ("1_quotes.txt", "1", quotes),
      ("2_advice.txt", "2", advice),
      ("2_notice.txt", none, unattached),
    ]
    for (name, owner, numbers) in files {
      items = numbers.map(number => "{number}")
      put_file(name, items)
      if items.any(is_confidential) or (owner is some(id) and is_confidential(id)) {
        withheld.push(name)
      }
    }

    report = finish_preview(start_preview(), if withheld.is_empty() { 0 } else { 3 })
    expect listed_in(report) == withheld

    _ = run_command(if amends { "{publish} --amend" } else { publish })
    for name in withheld { expect Peers.hosted.get(name)?.body != name }
    if unattached.is_empty() { expect Peers.hosted.has("2_notice.txt") }
  })
}
