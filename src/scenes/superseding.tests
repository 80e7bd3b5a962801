// A run whose minutes another run has replaced.
import server/scenarios { Peers, becomes_true, set_peer, start_command, wait }
import /src/main { scene }
import ./support/hosted {
  AgendaItem, expect_item_2_is_withheld, expect_only_item_1_is_out, is_confidential,
  publish_other_minutes, published_page, removals_sent,
}
import ./support/mishaps { Gap, Health, Obstacle, set_health }
import ./support/packets { corrected_roads, correction, quarry, write_packet }
import ./support/reports {
  exposed_in, general_warning, is_named_as_exposed, listed_in, replaced, withdrew_them,
}
import ./support/runs {
  exit_after_watch, press_ctrl_c_twice, start_long_watch, supersede_long_watch,
}
import ./support/services { Services, link, now }

with scenarios
with Peers = Services.new()

test "a run that's still watching leaves a later run's correction alone" {
  scene(() => {
    began_at = now()
    first = supersede_long_watch()
    Peers.classify("3", "confidential")
    expect exit_after_watch(first, began_at) == 1
    expect Peers.count("PUT minutes.html") == 2 and removals_sent() == 0
    expect Peers.names_in_the_end() == ["1_quotes.txt", "2_advice.txt", "minutes.html"]
    expect published_page().contains(correction)
    expect first.stdout() == "{replaced} at {link("minutes.html")}\n"
    expect first.stderr().count("superseded") == 1
  })
}

test "a superseded run withdraws the other minutes if they show a confidential item" {
  scene(() => {
    began_at = now()
    first = supersede_long_watch()
    Peers.classify("2", "confidential")
    expect exit_after_watch(first, began_at) == 1 and Peers.names_in_the_end() == ["1_quotes.txt"]
    expect first.stdout().contains(replaced) and first.stdout().contains(withdrew_them)
  })
}

test "a superseded run leaves minutes that the other run has already replaced" {
  scene(() => {
    // The first run's polls are 10 s apart, and the second's are 2 s.
    first = start_long_watch(poll: "10s")
    wait(1s)
    write_packet([corrected_roads, quarry])
    second = start_command("packet --settle 2s --watch 60s")
    wait(20s)
    Peers.classify("2", "confidential")
    wait(5s)
    expect not first.stderr().contains("Item 2") and Peers.count("DELETE minutes.html") == 1

    expect first.wait_for_exit(1m) == 1 and second.wait_for_exit(1m) == 0
    expect Peers.count("DELETE minutes.html") == 1 and not first.stdout().contains(withdrew_them)
    expect Peers.names_in_the_end() == ["1_quotes.txt", "minutes.html"]
    expect published_page().contains(correction)
    expect_item_2_is_withheld()
  })
}

test "a superseded run withdraws the other minutes as soon as the listing fails" {
  scene(() => {
    began_at = now()
    first = supersede_long_watch(has_item_3: true)
    Peers.classify("3", "confidential")
    set_health("GET m1", :fails)
    wait(2s)
    expect not Peers.hosted.has("minutes.html")

    expect exit_after_watch(first, began_at) == 4 and Peers.count("DELETE minutes.html") == 1
    expect Peers.names_in_the_end() == ["1_quotes.txt", "2_advice.txt"]
    expect first.stdout().contains(general_warning) and listed_in(first.stdout()).is_empty()
    expect first.stdout().contains(withdrew_them)
  })
}

test "while a superseded run awaits the listing, Ctrl-C names the minutes" {
  scene(() => {
    first = supersede_long_watch(has_item_3: true)
    Peers.classify("3", "confidential")
    set_health("GET m1", :hangs)
    wait(4s)
    first.signal(:int)
    wait(1s)
    expect first.stderr().contains("May still be exposed: {link("minutes.html")}\n")

    first.signal(:int)
    expect first.wait_for_exit(1s) == 3 and removals_sent() == 0
    expect exposed_in(first.stdout()) == ["minutes.html (item 3)"]
  })
}

test "a check that fails, or finds no minutes, doesn't supersede a run" {
  scene(() => {
    began_at = now()
    process = start_long_watch()
    for turn in 0..5 {
      Peers.inject("HEAD minutes.html", :status(if turn % 2 == 0 { 500 } else { 404 }), times: 99)
      wait(2s)
    }

    // This reply has no ETag.
    Peers.inject("HEAD minutes.html", :status(200), times: 99)
    wait(4s)
    Peers.recover()
    wait(6s)
    Peers.classify("2", "confidential")
    expect exit_after_watch(process, began_at) == 0 and not process.stderr().contains("superseded")
    expect_only_item_1_is_out()
  })
}

test "minutes that came since the last poll are neither removed nor overwritten" {
  item = each("2", "3")
  scene(() => {
    // The polls are at 40 s and 80 s, so it's the last look that sees the reclassification.
    process = start_command("packet --settle 2s --watch 20s --poll 40s")
    wait(50s)
    Peers.classify(item, "confidential")
    publish_other_minutes()
    expect process.wait_for_exit(13s) == 1 and process.stdout().starts_with(replaced)
    expect Peers.count("PUT minutes.html") == 1 and Peers.count("DELETE minutes.html") == 0
  })
}

test "a check that hangs holds up the minutes by 1 s, and the attachments not at all" {
  scene(() => {
    _ = start_long_watch()
    set_health("HEAD minutes.html", :hangs)
    wait(5s)
    Peers.classify("2", "confidential")
    wait(1500ms)
    expect not Peers.hosted.has("2_advice.txt")
    wait(1s)
    expect Peers.hosted.keys() == ["1_quotes.txt"]
  })
}

test "a run isn't superseded by its own minutes, whenever they land" {
  fault = each(services.Fault.slow_reply(9s), :lose_reply, :land_after(2s))
  scene(() => {
    process = start_long_watch()
    Peers.inject("PUT minutes.html", fault)
    Peers.classify("2", "confidential")
    expect process.wait_for_exit(1m) == 0 and not process.stderr().contains("superseded")
  })
}

test "a superseded run owns up to minutes that were on their way, and still withdraws them" {
  is_reclassified = each(false, true)
  scene(() => {
    process = start_command("packet --watch 1m")
    wait(41s)
    Peers.inject("PUT minutes.html", :land_after(25s))
    Peers.classify("2", "confidential")
    wait(2s)
    publish_other_minutes()
    wait(4s)
    if is_reclassified { Peers.classify("1", "confidential") }

    expect process.wait_for_exit(2m) == 1 and Peers.count("PUT minutes.html") == 2
    expect process.stdout().contains("the latest packet may need publishing again")
    expect Peers.names_in_the_end().is_empty() == is_reclassified
  })
}

test "a superseded run removes the other minutes just once, however quick the listing" {
  listing = each(Health.well, :fails)
  scene(() => {
    process = start_command("packet --settle 2s --watch 90s --poll 5s")
    wait(5500ms)
    publish_other_minutes()
    wait(1s)
    set_health("GET m1", listing)
    Peers.classify("1", "confidential")
    wait(5s)
    publish_other_minutes()
    expect process.wait_for_exit(2m) is not none and Peers.count("DELETE minutes.html") == 1
    expect Peers.hosted["minutes.html"].items == ["2", "3"]
  })
}

test "a removal that's due is dropped once the run's own minutes are seen to be gone" {
  is_refused_first = each(false, true)
  scene(() => {
    process = start_command("packet --settle 2s --watch 30s --poll 5s")
    wait(10500ms)
    if is_refused_first { Peers.inject("DELETE minutes.html", :busy(12s)) }
    Peers.classify("2", "confidential")
    wait(if is_refused_first { 7s } else { 2s })
    publish_other_minutes()
    expect process.wait_for_exit(1m) == 1 and Peers.hosted.has("minutes.html")
    expect Peers.hosted["minutes.html"].items == ["1", "3"]
  })
}

test "other minutes that are first seen along with a reclassification go at that same poll" {
  (check_takes, listing_takes) = (each(0ms, 1ms, 2ms), each(0ms, 1ms, 2ms, 3ms))
  scene(() => {
    _ = start_command("packet --settle 2s --watch 30s --poll 5s")
    wait(5500ms)
    publish_other_minutes()
    Peers.inject("HEAD minutes.html", :slow_reply(check_takes), times: 2)
    Peers.inject("GET m1", :slow_reply(listing_takes))
    Peers.classify("1", "confidential")
    wait(5s)
    expect Peers.hosted.keys() == ["2_advice.txt"]
  })
}

test "a slow removal doesn't hide minutes that the other run has published since" {
  scene(() => {
    first = supersede_long_watch(has_item_3: true)
    set_health("HEAD minutes.html", :slow)
    Peers.classify("3", "confidential")
    expect becomes_true(3s, () => not Peers.hosted.has("minutes.html"))
    wait(1s)
    publish_other_minutes()
    Peers.classify("2", "confidential")
    expect first.wait_for_exit(1m) == 1 and Peers.names_in_the_end() == ["1_quotes.txt"]
  })
}

test "if the agenda goes down, a superseded run names the other minutes among what's out" {
  scene(() => {
    process = start_long_watch()
    Obstacle.refused.meet(process)
    wait(5s)
    publish_other_minutes()
    set_peer("agenda", :down)
    expect process.wait_for_exit(2m) == 4 and process.stdout().starts_with(replaced)
    expect listed_in(process.stdout()) == ["1_quotes.txt", "minutes.html"]
  })
}

type Turn =
  | reclassify(AgendaItem)
  | later_run(leaves_out: AgendaItem?)
  | listing(Health)
  | refuse_removals

type Turns = List<(Turn, Gap)> where it.size <= 3
type Ending = watch_is_over | sigterm | ctrl_c_twice

test "whatever follows, a later run's minutes are never overwritten, or left exposed in silence" (
  before: Turns,
  gap: Gap,
  after: Turns,
  ending: Ending,
) {
  set_time_limit(120s)
  scene(() => {
    process = start_command("packet --settle 2s --watch 90s --poll 5s")
    wait(5500ms)  // This keeps each turn clear of the moments at which the run is writing.

    var sent: Int? = none, was_listing_upset = false, refuses_removals = false
    for (turn, pause) in before + [(Turn.later_run(none), gap)] + after {
      match turn {
        :reclassify(item) => Peers.reclassify("{item}", now())
        :later_run(leaves_out) => {
          publish_other_minutes(leaves_out)
          sent = sent else Peers.count("PUT minutes.html")
        }
        :listing(health) => {
          set_health("GET m1", health)
          was_listing_upset = was_listing_upset or health is not :well
        }
        :refuse_removals => {
          set_health("DELETE minutes.html", :fails)
          refuses_removals = true
        }
      }

      may_stay =
        Peers.hosted.get("minutes.html") is some(page) and not page.items.any(is_confidential)
      wait(1s * pause)
      if may_stay and not was_listing_upset { expect Peers.hosted.has("minutes.html") }
    }

    wait(5s)

    // A follow-up comes within a poll and the settling time.
    may_miss_follow_up =
      ending is not :watch_is_over and Peers.reclassified_at.any((_, at) => now() - at <= 7s)
    if ending is :sigterm { process.signal(:term) }
    if ending is :ctrl_c_twice { press_ctrl_c_twice(process) }

    exit_code = process.wait_for_exit(5m) else panic("the run never ended")
    report = process.stdout()
    expect Peers.count("PUT minutes.html") == sent
    expect report.starts_with(replaced) and process.stderr().count("superseded") == 1

    exposed = exposed_in(report)
    is_warned = report.contains(general_warning)
    expect exit_code == if not exposed.is_empty() { 3 } else if is_warned { 4 } else { 1 }
    expect was_listing_upset
      or not is_warned
      or (may_miss_follow_up and report.contains("it wasn't listed again"))
    expect exposed.is_empty() or refuses_removals or ending is :ctrl_c_twice
    for name, file in Peers.hosted {
      for item in file.items.filter(is_confidential) {
        expect is_named_as_exposed(report, name, item)
      }
    }

    if not Peers.hosted.has("minutes.html") { expect report.contains(withdrew_them) }
  })
}
