// An agenda that's down, drops an item or changes its mind.
import server/scenarios { Peers, run_command, set_peer, start_command, wait }
import /src/main { scene }
import ./support/hosted {
  expect_item_2_is_withheld, expect_only_item_1_is_out, is_confidential, published_page,
  removals_sent, sent_names, shows,
}
import ./support/mishaps { Gap, Health, set_health }
import ./support/packets { corrected_roads, correction, quarry, write_packet }
import ./support/reports { exposed_in, listed_in, published_without_item_2, withdrew_them }
import ./support/runs {
  press_ctrl_c_twice, publish, start_watching, start_with_straggler, withhold_item_2,
}
import ./support/services { Services, link }

with scenarios
with Peers = Services.new()

// ## It's down

test "nothing is uploaded while the agenda is down" {
  scene(() => {
    set_peer("agenda", each(scenarios.PeerResponse.down, :stall, :status(401), :status(503)))
    run = run_command("packet")
    expect run.exit_code == 1 and run.stdout.contains("the agenda can't be checked")
    expect Peers.hosted.is_empty()
  })
}

test "if the agenda goes down, the minutes stay in, and the clerk is told what's out" {
  scene(() => {
    process = start_command("packet")
    wait(5s)
    set_peer("agenda", :down)
    expect process.wait_for_exit(5m) == 4
    expect listed_in(process.stdout()) == ["1_quotes.txt", "2_advice.txt"]
    expect Peers.count("PUT minutes.html") == 0
  })
}

test "if the agenda goes down while the run is ending, the clerk is told what's out" {
  is_stopped = each(false, true)
  scene(() => {
    // The run goes on past its watch, because it's waiting to confirm this removal.
    Peers.inject("DELETE 2_advice.txt", :status(500), times: 25)
    Peers.reclassify_at("PUT 2_advice.txt", "2")
    process = start_command("packet --watch 0s")
    wait(35s)
    if is_stopped { process.signal(:term) }
    set_peer("agenda", :down)
    Peers.classify("1", "confidential")
    expect process.wait_for_exit(2m) == 4
    expect listed_in(process.stdout()) == ["1_quotes.txt", "minutes.html"]
  })
}

test "an item that's first seen as confidential in the last look is still withdrawn" {
  scene(() => {
    Peers.inject("DELETE 2_advice.txt", :status(500), times: 999)
    process = start_with_straggler("packet --poll 1m")
    process.signal(:term)

    // The polls are at 60 s and 120 s, and the run gives up on the removal at 121 s.
    wait(119500ms)
    Peers.classify("1", "confidential")
    expect process.wait_for_exit(5m) == 3 and listed_in(process.stdout()) == ["2_advice.txt"]
    expect Peers.names_in_the_end() == ["2_advice.txt"]
  })
}

test "the watch goes on once the agenda is back" {
  scene(() => {
    _ = start_command("packet --watch 5m")
    wait(40s)
    set_peer("agenda", :down)
    wait(30s)
    set_peer("agenda", :ok)
    Peers.classify("2", "confidential")
    wait(5s)
    expect_only_item_1_is_out()
  })
}

test "one malformed entry stops any reclassification from being seen" {
  answer = `{"items": [{"id": "1", "classification": "public"}, `
    + `{"id": "2", "classification": "confidential"}, {"id": "3", "classification": null}]}`
  scene(() => {
    process = start_watching("--settle 2s --watch 10s")
    Peers.inject("GET items", :answer(answer), times: 999)

    expect process.wait_for_exit(1m) == 4 and removals_sent() == 0
    expect process.stdout() == """
      The minutes are published at {link("minutes.html")}
      These files may be on the host, and aren't confirmed to be public:
        {link("1_quotes.txt")} (item 1): the agenda can't be checked
        {link("2_advice.txt")} (item 2): the agenda can't be checked
        {link("minutes.html")} (items 1, 2): the agenda can't be checked
      Run this again, or check the host by hand.

      """
  })
}

// ## An item isn't on it

test "minutes that show an item which has since dropped off the agenda are reported" {
  scene(() => {
    process = start_command("packet")
    wait(40s)
    Peers.unlist("2")
    expect process.wait_for_exit(5m) == 4 and removals_sent() == 0
    expect listed_in(process.stdout()) == ["2_advice.txt", "minutes.html"]
  })
}

test "an item that drops off the agenda holds the minutes back" {
  scene(() => {
    process = start_command("packet")
    wait(5s)
    Peers.unlist("2")
    expect process.wait_for_exit(5m) == 4 and listed_in(process.stdout()) == ["2_advice.txt"]
    expect Peers.count("PUT minutes.html") == 0
  })
}

// ## An item is public again, or confidential a second time

test "an item that's public again stays withheld until the next run" {
  scene(() => {
    Peers.classify("2", "confidential")
    process = start_command("packet")
    wait(5s)
    Peers.classify("2", "public")
    expect process.wait_for_exit(5m) == 0
    expect_item_2_is_withheld()

    expect run_command("packet").exit_code == 0 and published_page().contains("2_advice.txt")
  })
}

// Five seconds from now, item 2 is made public and published. Then it's confidential again.
fn publish_item_2_for_a_moment() {
  wait(5s)
  Peers.classify("2", "public")
  expect run_command(publish).exit_code == 0
  wait(3s)
  expect Peers.hosted.has("2_advice.txt") and shows("minutes.html", "2")
  Peers.forget_calls()
  Peers.classify("2", "confidential")
}

test "an item that's confidential a second time is withdrawn again" {
  scene(() => {
    first = start_watching("--settle 2s --watch 40s")
    withhold_item_2(first)
    publish_item_2_for_a_moment()
    expect first.wait_for_exit(1m) == 0 and first.stdout() == published_without_item_2()
    expect_only_item_1_is_out()
  })
}

test "a superseded run withdraws an item that's confidential a second time" {
  scene(() => {
    first = start_watching("--settle 2s --watch 40s")
    withhold_item_2(first)
    write_packet([corrected_roads, quarry])
    expect run_command(publish).exit_code == 0
    publish_item_2_for_a_moment()
    expect first.wait_for_exit(1m) == 1 and first.stdout().contains(withdrew_them)
    expect Peers.names_in_the_end() == ["1_quotes.txt"] and sent_names().is_empty()
  })
}

test "an item that's public again is still withheld, and that's no reclassification" {
  scene(() => {
    process = start_watching("--settle 2s --watch 20s")
    withhold_item_2(process)
    wait(5s)
    Peers.forget_calls()
    Peers.classify("2", "public")
    expect process.wait_for_exit(1m) == 0 and process.stdout() == published_without_item_2()
    expect Peers.calls.all(call => call is "GET items" | "HEAD minutes.html")
  })
}

test "an answer from before a reclassification that arrives after it doesn't make a second one" {
  scene(() => {
    // The poll at 2 s is answered at 6 s. The check before the minutes comes in between.
    process = start_command("packet --settle 3s --watch 20s")
    wait(1s)
    Peers.inject("GET items", :slow_reply(4s))
    wait(2s)
    Peers.classify("2", "confidential")
    expect process.wait_for_exit(1m) == 0 and Peers.count("PUT minutes.html") == 1
    expect process.stderr().count("Item 2 is confidential") == 1
  })
}

test "after a second reclassification, files are supposed only while there's no listing" {
  listing = each(Health.well, :hangs)
  scene(() => {
    process = start_watching("--settle 2s --watch 40s")
    withhold_item_2(process)
    wait(5s)
    Peers.classify("2", "public")
    wait(3s)
    Peers.forget_calls()
    set_health("GET m1", listing)
    Peers.classify("2", "confidential")
    wait(6s)
    press_ctrl_c_twice(process)

    expect process.wait_for_exit(1s) == if listing is :well { 0 } else { 3 }
    expect removals_sent() == 0
    if listing is :hangs {
      expect exposed_in(process.stdout()) == ["2_advice.txt (item 2)", "minutes.html (item 2)"]
    }
  })
}

// For a while an item is public, and another run publishes it. Then it's confidential.
data PublicPeriod { is_item_1: Bool, lasts: Gap, is_corrected: Bool, listing: Health }
type PublicPeriods = List<PublicPeriod> where it.size <= 3

test "however often an item is reclassified, its files are withdrawn each time" (
  periods: PublicPeriods,
) {
  set_time_limit(120s)
  scene(() => {
    _ = start_watching("--settle 2s --watch 10m --poll 5s")
    originals = copy Peers.hosted
    for period in periods {
      (item, name) = if period.is_item_1 { ("1", "1_quotes.txt") } else { ("2", "2_advice.txt") }
      Peers.classify(item, "public")
      wait(5s + 1s * period.lasts)
      Peers.put(name, originals[name])
      if period.is_corrected or is_confidential("1") or is_confidential("2") {
        body = if period.is_item_1 { correction } else { "{quarry.minutes} Costs were shared." }
        Peers.put("minutes.html", services.Stored { items: [item], body })
      } else {
        Peers.put("minutes.html", originals["minutes.html"])
      }

      // That's a poll, and the time that a listing takes to fail.
      set_health("GET m1", period.listing)
      Peers.classify(item, "confidential")
      wait(16s)
      expect not Peers.hosted.keys().any(hosted => shows(hosted, item))

      Peers.recover()
      wait(15s)
    }
  })
}
