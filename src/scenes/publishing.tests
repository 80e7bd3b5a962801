// Publishing the minutes, and noticing when they go missing.
import server/scenarios {
  Peers, becomes_true, peer_address, remove_file, run_command, start_command, wait,
}
import /src/main { scene }
import ./support/hosted {
  AgendaItem, expect_item_2_is_withheld, expect_only_item_1_is_out, published_page,
}
import ./support/mishaps { Gap, Health, set_health }
import ./support/reports { published_without_item_2 }
import ./support/runs { start_watching, withhold_item_2 }
import ./support/services { Services, link, now }

with scenarios
with Peers = Services.new()

// ## The first minutes

test "the minutes link to every attachment" {
  scene(() => {
    expect run_command("packet").exit_code == 0
    for name in ["1_quotes.txt", "2_advice.txt"] {
      expect published_page().contains("href=\"{peer_address("documents")}/meetings/m1/{name}\"")
    }
  })
}

test "the first minutes wait for the first poll after the settling time" {
  scene(() => {
    process = start_command("packet --settle 2s --poll 10s --watch 0s")
    wait(9500ms)
    expect Peers.count("PUT minutes.html") == 0
    expect process.wait_for_exit(1s) == 0 and Peers.hosted.has("minutes.html")
  })
}

test "the minutes don't go out with a broken link" {
  scene(() => {
    match each(1, 2, 3) {
      1 => remove_file("packet/roads/quotes.txt")
      2 => Peers.inject("PUT 1_quotes.txt", :status(201))  // The host says yes, and loses the file.
      else => Peers.inject("HEAD 1_quotes.txt", :status(500), times: 99)
    }

    run = run_command("packet")
    expect run.exit_code == 1 and run.stdout.contains("roads/quotes.txt")
    expect Peers.count("PUT minutes.html") == 0 and Peers.count("HEAD 1_quotes.txt") <= 3
  })
}

test "a link that's slow to appear is tried again" {
  scene(() => {
    Peers.inject("HEAD 1_quotes.txt", :status(404), times: 2)
    expect run_command("packet").exit_code == 0
  })
}

test "an item that's reclassified while the links are checked never gets into the minutes" {
  scene(() => {
    Peers.reclassify_at("HEAD 2_advice.txt", "2")
    expect run_command("packet").exit_code == 0
    expect Peers.count("PUT minutes.html") == 1
    expect_item_2_is_withheld()
  })
}

test "each attempt to publish checks the agenda again" {
  scene(() => {
    Peers.inject("PUT minutes.html", :status(429))
    Peers.reclassify_at("PUT minutes.html", "2")
    expect run_command("packet").exit_code == 0
    expect Peers.count("PUT minutes.html") == 2
    expect_item_2_is_withheld()
  })
}

test "minutes that the public can't reach aren't reported as published" {
  scene(() => {
    Peers.inject("HEAD minutes.html", :status(403), times: 99)
    run = run_command("packet")
    expect run.exit_code == 1 and run.stdout.contains("the link to the minutes doesn't work")
  })
}

// ## Minutes that go missing

fn no_longer_published() -> Text {
  "The minutes are no longer at {link("minutes.html")}\nThe latest packet may need publishing again.\n"
}

test "minutes that someone has taken down are reported as missing, and aren't sent again" {
  do_later_checks_fail = each(false, true)
  scene(() => {
    process = start_watching("--settle 2s --watch 10s")
    wait(1s)
    Peers.take_down("minutes.html")
    wait(2s)
    if do_later_checks_fail { set_health("HEAD minutes.html", :fails) }

    expect process.wait_for_exit(6s) is none and process.wait_for_exit(2s) == 1
    expect process.stdout() == no_longer_published() and Peers.count("PUT minutes.html") == 1
  })
}

test "minutes that are put back, or that can't be checked, are still reported as published" {
  is_taken_down = each(false, true)
  scene(() => {
    process = start_watching("--settle 2s --watch 10s")
    if is_taken_down {
      page = copy Peers.hosted["minutes.html"]
      wait(1s)
      Peers.take_down("minutes.html")
      wait(4s)
      Peers.put("minutes.html", page)
    } else {
      set_health("HEAD minutes.html", :fails)
    }

    expect process.wait_for_exit(1m) == 0
    expect process.stdout() == "The minutes are published at {link("minutes.html")}\n"
  })
}

test "a slow 404 from while the minutes were being replaced doesn't make the new ones missing" {
  scene(() => {
    // The new minutes wait 5 s for the listing, and the poll before that is answered after them.
    process = start_watching("--settle 2s --watch 20s")
    Peers.inject("GET m1", :slow_reply(5s))
    Peers.classify("2", "confidential")
    expect becomes_true(5s, () => not Peers.hosted.has("minutes.html"))
    wait(2s)
    Peers.inject("HEAD minutes.html", :slow_reply(5s))
    expect becomes_true(5s, () => process.stderr().count("Published the minutes") == 2)
    set_health("HEAD minutes.html", :fails)
    expect process.wait_for_exit(1m) == 0 and process.stdout() == published_without_item_2()
  })
}

test "a run whose minutes are missing still withdraws, and publishes after a reclassification" {
  scene(() => {
    process = start_watching("--settle 2s --watch 20s")
    Peers.take_down("minutes.html")
    wait(5s)
    withhold_item_2(process)
    expect process.wait_for_exit(1m) == 0 and process.stdout() == published_without_item_2()
    expect_only_item_1_is_out()
  })
}

type Meddling = take_down | put_back | check(Health) | reclassify(AgendaItem)
type Meddlings = List<(Meddling, Gap)> where it.size <= 4

test "whatever happens to the minutes, the report goes by the last check that worked" (
  meddlings: Meddlings,
  is_stopped: Bool,
) {
  set_time_limit(120s)
  scene(() => {
    process = start_watching("--settle 2s --watch 50s --poll 5s")
    var taken: services.Stored? = none
    for (meddling, pause) in meddlings {
      match meddling {
        :take_down => {
          taken = Peers.hosted.get("minutes.html").map(page => copy page) else taken
          Peers.take_down("minutes.html")
        }
        :put_back => if taken is some(page) { Peers.put("minutes.html", page) }
        :check(health) => {
          Peers.recover()
          set_health("HEAD minutes.html", health)
        }
        :reclassify(item) => Peers.classify("{item}", "confidential")
      }

      wait(1s * pause)
    }

    if is_stopped { process.signal(:term) }
    exit_code = process.wait_for_exit(5m)
    ended_at = now()
    last = Peers.checks.last_where(check => check.delivered_at <= ended_at)
    if last?.found == true {
      expect not process.stdout().contains("no longer at")
    } else {
      expect not process.stdout().contains("are published") and exit_code != 0
    }
  })
}
