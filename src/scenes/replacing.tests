// Replacing the minutes after a reclassification.
import server/scenarios { Peers, becomes_true, run_command, start_command, wait }
import /src/main { scene }
import ./support/hosted { expect_only_item_1_is_out, published_page, shows }
import ./support/mishaps { Health, Obstacle, set_health }
import ./support/packets { quarry }
import ./support/reports { listed_in }
import ./support/runs { exit_after_watch, start_long_watch, start_watching, withhold_item_2 }
import ./support/services { Services, link, now }

with scenarios
with Peers = Services.new()

test "minutes that are out are replaced when an item in them is reclassified" {
  scene(() => {
    process = start_command("packet --watch 5m")
    wait(5m)
    expect published_page().contains(quarry.title)

    Peers.classify("2", "confidential")
    wait(3s)
    expect_only_item_1_is_out()
    expect process.wait_for_exit(1m) == 0
  })
}

test "minutes that are on their way can't land on top of their replacement" {
  fault = each(services.Fault.slow_reply(0s), :lose_reply, :land_after(25s))
  scene(() => {
    Peers.inject("PUT minutes.html", fault)
    Peers.reclassify_at("PUT minutes.html", "2")
    expect run_command("packet --watch 0s").exit_code == 0
    expect_only_item_1_is_out()
  })
}

test "minutes are withdrawn without waiting for their upload's reply" {
  scene(() => {
    Peers.inject("PUT minutes.html", :slow_reply(9s))
    Peers.reclassify_at("PUT minutes.html", "2")
    _ = start_command("packet")
    expect becomes_true(1m, () => Peers.hosted.has("minutes.html"))
    wait(3s)
    expect Peers.names_in_the_end() == ["1_quotes.txt"]
  })
}

test "a removal that lands late can't take down the new minutes" {
  scene(() => {
    Peers.reclassify_at("HEAD minutes.html", "2")
    Peers.inject("DELETE minutes.html", :land_after(25s))
    expect run_command("packet").exit_code == 0
    expect Peers.names_in_the_end() == ["1_quotes.txt", "minutes.html"]
  })
}

test "minutes that can't be withdrawn are reported as exposed" {
  scene(() => {
    Peers.reclassify_at("HEAD minutes.html", "2")
    Peers.inject("DELETE minutes.html", :status(500), times: 999)
    run = run_command("packet")
    expect run.exit_code == 3 and listed_in(run.stdout) == ["minutes.html"]
  })
}

test "the clerk is told that minutes whose replies were lost may be out" {
  scene(() => {
    Peers.inject("PUT minutes.html", :lose_reply, times: 3)
    run = run_command("packet")
    expect run.exit_code == 1 and run.stdout.contains("Minutes may be at {link("minutes.html")}")
  })
}

test "minutes that are withdrawn as the run ends aren't reported as published" {
  scene(() => {
    // The run goes on past its watch, because it's waiting to confirm this removal.
    Peers.inject("DELETE 2_advice.txt", :status(500), times: 20)
    Peers.reclassify_at("HEAD 2_advice.txt", "2")
    process = start_command("packet --watch 0s")
    expect becomes_true(1m, () => process.stderr().contains("Published"))
    wait(1s)
    Peers.classify("1", "confidential")
    expect process.wait_for_exit(2m) == 1 and process.stdout().contains("as the run was ending")
    expect Peers.names_in_the_end().is_empty()
  })
}

test "a reclassification that's seen while a follow-up is awaited gets no new minutes" {
  scene(() => {
    process = start_watching("--settle 10s --watch 4s")
    published_at = now()
    wait(500ms)
    withhold_item_2(process)
    wait(published_at + 7s - now())
    Peers.classify("1", "confidential")

    expect process.wait_for_exit(1m) == 1
    expect process.stdout() == """
      Publishing didn't finish: an item in the minutes became confidential as the run was ending
      Withheld as confidential: items 1, 2

      """
    expect Peers.count("PUT minutes.html") == 2 and Peers.names_in_the_end().is_empty()
  })
}

// ## The wait for a listing

test "new minutes wait no more than 20 s for a listing" {
  scene(() => {
    _ = start_command("packet --watch 5m")
    wait(40s)
    set_health("GET m1", :fails)
    Peers.classify("2", "confidential")
    wait(23s)
    expect_only_item_1_is_out()
  })
}

test "new minutes follow within a poll and 20 s, whatever the listing does" {
  listing = each(Health.all)
  (settle, poll) = each((2s, 2s), (1m, 5s))
  item = each("2", "9")
  scene(() => {
    _ = start_command("packet --watch 5m --settle {settle.seconds()}s --poll {poll.seconds()}s")
    wait(settle + poll * 2)
    set_health("GET m1", listing)
    Peers.classify(item, "confidential")
    wait(poll + 21s)
    expect Peers.count("PUT minutes.html") == 2 and shows("minutes.html", "2") == (item != "2")
  })
}

// ## When new minutes can't go out

test "the watch goes on when new minutes can't be published, and the next ones may be" {
  recovers = each(false, true)
  scene(() => {
    began_at = now()
    process = start_long_watch()
    Peers.inject("PUT minutes.html", :status(503), times: 999)
    Peers.classify("2", "confidential")
    wait(15s)
    expect process.stderr().contains("can't store the minutes: answered 503")

    if recovers { Peers.recover() }
    sent = Peers.count("PUT minutes.html")
    wait(5s)
    expect Peers.count("PUT minutes.html") == sent
    Peers.classify("1", "confidential")

    if recovers {
      expect exit_after_watch(process, began_at) == 0
      expect Peers.names_in_the_end() == ["minutes.html"]
      expect published_page().count("Withheld as confidential") == 2
    } else {
      expect exit_after_watch(process, began_at) == 1 and Peers.names_in_the_end().is_empty()
      expect process.stdout().starts_with("Publishing didn't finish: can't store the minutes")
    }
  })
}

test "whatever blocks new minutes, the clerk is told why, and the whole watch is kept" {
  set_time_limit(120s)
  obstacle = each(Obstacle.all)
  is_reclassified = each(false, true)
  scene(() => {
    watch_ends = now() + 85s
    process = start_command("packet --settle 2s --watch 80s --poll 5s")
    wait(6s)
    obstacle.meet(process)
    wait(50s)
    (_, some(rest)) = process.stderr().cut_text(obstacle.reason) else panic("it wasn't told")
    expect rest.contains("May still be exposed: {link("minutes.html")}")
      == (obstacle is :old_minutes_stay)

    sent = Peers.count("PUT minutes.html")
    Peers.recover()
    Peers.classify("1", "public")
    wait(10s)
    expect Peers.count("PUT minutes.html") == sent

    if is_reclassified { Peers.classify("1", "confidential") }
    wait(6s)
    expect not Peers.hosted.keys().any(name => shows(name, "2"))
    expect Peers.hosted.keys().any(name => shows(name, "1")) != is_reclassified

    expect process.wait_for_exit(watch_ends - now()) is none
    expect process.wait_for_exit(1s) == if is_reclassified { 0 } else { 1 }
    expect process.stdout().contains(obstacle.reason) != is_reclassified
  })
}

test "a signal ends a watch whose new minutes have failed, and the report still says why" {
  scene(() => {
    process = start_long_watch()
    Obstacle.refused.meet(process)
    wait(5s)
    process.signal(:term)
    expect process.wait_for_exit(1s) == 1 and process.stdout().contains(Obstacle.refused.reason)
  })
}
