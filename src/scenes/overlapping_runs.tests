// Withdrawing what another run adds during this one.
import tasks
import server/scenarios { Peers, becomes_true, run_command, start_command, wait, write_file }
import /src/main { scene }
import ./support/hosted {
  expect_item_2_is_withheld, expect_only_item_1_is_out, put_file, removals_sent, sent_names, shows,
}
import ./support/mishaps { Gap, Health, set_health }
import ./support/packets { Revision, quarry, revise_item_2, roads }
import ./support/reports { general_warning, listed_in, published_without_item_2, withdrew_them }
import ./support/runs { start_watching, supersede_long_watch, withhold_item_2 }
import ./support/services { Services, link }

with scenarios
with Peers = Services.new()

// ## The listing after a reclassification

test "two workers on one meeting leave nothing confidential" {
  scene(() => {
    Peers.inject("PUT 2_advice.txt", :land_after(20s))
    Peers.reclassify_at(each("PUT 2_advice.txt", "PUT minutes.html"), "2")
    runs = tasks.map_index(2, _ => run_command("packet"))
    expect runs.map(run => run.exit_code) == [0, 0]
    expect_only_item_1_is_out()
  })
}

test "a run that's still watching withdraws an attachment that a later run added" {
  scene(() => {
    revise_item_2(:attachments_dropped)
    watcher = start_command("packet --watch 5m")
    wait(1m)
    revise_item_2(:unchanged)
    expect run_command("packet").exit_code == 0

    Peers.classify("2", "confidential")
    expect watcher.wait_for_exit(5m) == 1 and watcher.stdout().contains(withdrew_them)
    expect Peers.names_in_the_end() == ["1_quotes.txt"]
  })
}

test "whatever a later run added, the run that's still watching withdraws it or warns" {
  first_packet = each(Revision.all)
  listing = each(Health.all)
  is_stopped = each(false, true)
  scene(() => {
    revise_item_2(first_packet)
    watcher = start_command("packet --watch 2m --poll 5s")
    wait(1m)
    revise_item_2(:unchanged)
    expect run_command("packet --watch 0s --poll 16s").exit_code == 0

    set_health("GET m1", listing)
    Peers.classify("2", "confidential")
    if is_stopped { watcher.signal(:term) }
    exit_code = watcher.wait_for_exit(5m)
    is_superseded = first_packet is not :unchanged
    expect watcher.stdout().contains(withdrew_them) == is_superseded
    if listing is :fails | :hangs {
      expect exit_code == 4 and watcher.stdout().contains(general_warning)
    } else {
      expect not Peers.names_in_the_end().any(name => shows(name, "2"))
      expect exit_code == if is_stopped { 4 } else if is_superseded { 1 } else { 0 }
    }

    if is_stopped or is_superseded {
      expect not Peers.hosted.has("minutes.html")
    } else {
      expect_item_2_is_withheld()
    }
  })
}

test "a slow listing from before a reclassification doesn't end the search" {
  scene(() => {
    revise_item_2(:attachments_dropped)
    watcher = start_command("packet")
    wait(41s)
    Peers.inject("GET m1", :slow_reply(9s))
    Peers.classify("9", "confidential")
    wait(2s)

    revise_item_2(:unchanged)
    later = start_command("packet")
    wait(1s)
    later.signal(:kill)
    Peers.classify("2", "confidential")
    expect Peers.hosted.has("2_advice.txt") and watcher.wait_for_exit(5m) == 0
    expect Peers.names_in_the_end() == ["1_quotes.txt", "minutes.html"]
  })
}

test "an old watch can't replace its minutes once another run has corrected an attachment" {
  scene(() => {
    first = start_watching("--settle 2s --watch 20s")
    Peers.forget_calls()
    write_file("packet/roads/quotes.txt", "new quotes")
    expect run_command("packet --amend --settle 2s --watch 0s").exit_code == 0
    expect sent_names() == ["1_quotes.txt", "minutes.html"]

    Peers.classify("2", "confidential")
    expect first.wait_for_exit(1m) == 1 and not first.stderr().contains("superseded")
    expect first.stdout() == """
      Publishing didn't finish: the link to roads/quotes.txt doesn't work: the host serves something other than what was sent
      Withheld as confidential: item 2

      """
    expect Peers.names_in_the_end() == ["1_quotes.txt"]
    expect Peers.hosted["1_quotes.txt"].body == "new quotes"
  })
}

// ## The follow-up

test "a stopped run's upload that lands within the settling time is withdrawn" {
  name = each("2_advice.txt", "minutes.html")
  watch = each(40s, if name == "minutes.html" { 14s } else { 4s })
  scene(() => {
    first = start_watching("--settle 10s --watch {watch.seconds()}s")
    Peers.inject("PUT {name}", :land_after(6s))
    second = start_command("packet --settle 10s")
    expect becomes_true(20s, () => Peers.has_call_in_transit())
    second.signal(:kill)
    Peers.classify("2", "confidential")

    expect first.wait_for_exit(10s) is none
    expect first.wait_for_exit(1m) == 0 and first.stdout() == published_without_item_2()
    expect_only_item_1_is_out()
  })
}

test "one more listing follows the settling time, and changes nothing if it finds nothing" {
  scene(() => {
    process = start_watching("--settle 10s --watch 20s")
    withhold_item_2(process)
    Peers.forget_calls()
    wait(9s)
    expect Peers.count("GET m1") == 0
    expect process.wait_for_exit(1m) == 0 and process.stdout() == published_without_item_2()
    expect Peers.count("GET m1") == 1 and sent_names().is_empty() and removals_sent() == 0
  })
}

test "a signal that comes before the follow-up ends the run at once, with the general warning" {
  watch = each("20s", "3s")
  scene(() => {
    process = start_watching("--settle 10s --watch {watch}")
    withhold_item_2(process)
    wait(1s)
    process.signal(:int)
    expect process.wait_for_exit(1s) == 4 and process.stdout().contains(general_warning)
    expect_only_item_1_is_out()
  })
}

test "if the follow-up fails, it's tried until the watch is over and 20 s have passed" {
  (watch, ends_after) = each((20s, 30s), (60s, 58s))
  scene(() => {
    process = start_watching("--settle 10s --watch {watch.seconds()}s")
    withhold_item_2(process)
    Peers.forget_calls()
    set_health("GET m1", :fails)
    expect process.wait_for_exit(ends_after - 1s) is none and process.wait_for_exit(2s) == 4
    expect process.stdout().starts_with(published_without_item_2())
    expect process.stdout().contains("{general_warning}: the host's files can't be listed")
    expect Peers.count("GET m1") >= (ends_after - 10s).seconds() / 2 and removals_sent() == 0
    expect_only_item_1_is_out()
  })
}

test "a superseded run supposes nothing if the follow-up fails" {
  scene(() => {
    first = supersede_long_watch()
    Peers.classify("3", "confidential")
    expect becomes_true(3s, () => first.stderr().contains("Item 3 is confidential"))
    set_health("GET m1", :fails)
    expect first.wait_for_exit(1m) == 4 and first.stdout().contains(general_warning)
    expect removals_sent() == 0 and listed_in(first.stdout()).is_empty()
  })
}

test "once the follow-up works, it makes up for those that failed before it" {
  settle = each("2s", "30s")
  scene(() => {
    process = start_watching("--settle {settle} --watch 40s")
    set_health("GET m1", :fails)
    Peers.classify("2", "confidential")
    wait(35s)
    put_file("2_more.txt", ["2"])
    Peers.recover()
    expect process.wait_for_exit(1m) == 0 and process.stdout() == published_without_item_2()
    expect_only_item_1_is_out()
  })
}

test "each reclassification has its own listing, and a later one doesn't put it off" {
  scene(() => {
    process = start_watching("--settle 10s --watch 40s")
    withhold_item_2(process)
    wait(4s)
    Peers.classify("3", "confidential")
    wait(4s)
    put_file("2_more.txt", ["2"])
    wait(3s)
    expect not Peers.hosted.has("2_more.txt")

    put_file("3_more.txt", ["3"])
    expect process.wait_for_exit(1m) == 0
    expect_only_item_1_is_out()
  })
}

// What another run was sending.
type Straggler = attachment | new_attachment | same_minutes | other_minutes

// It lands this many tenths of the settling time after its item becomes confidential.
type Tenths = Int where 1 <= it <= 10

test "whatever lands within the settling time is withdrawn, unless the clerk is warned" (
  straggler: Straggler,
  tenths: Tenths,
  settle: Gap,
  watch: Gap,
  follows_another: Gap?,
  are_checks_slow: Bool,
  listing: Health,
  stop_after: Gap?,
) {
  set_time_limit(120s)
  scene(() => {
    lead = follows_another else 0
    process = start_watching("--settle {settle}s --watch {lead + watch}s")
    (name, file) = match straggler {
      :attachment => ("2_advice.txt", copy Peers.hosted["2_advice.txt"])
      :new_attachment => ("2_more.txt", services.Stored { items: ["2"], body: "legal/more.txt" })
      :same_minutes => ("minutes.html", copy Peers.hosted["minutes.html"])
      :other_minutes => ("minutes.html", services.Stored { items: ["2"], body: quarry.minutes })
    }

    if lead > 0 { Peers.classify("3", "confidential") }
    wait(1s * lead)
    if are_checks_slow { set_health("HEAD 2_advice.txt", :slow) }
    Peers.classify("2", "confidential")
    wait(100ms * settle * tenths)
    Peers.put(name, file)
    set_health("GET m1", listing)

    is_stopped = stop_after is some(seconds) and process.wait_for_exit(1s * seconds) is none
    if is_stopped { process.signal(:term) }
    exit_code = process.wait_for_exit(5m)
    if listing is :fails | :hangs or (is_stopped and exit_code == 4) {
      expect exit_code == 4 and process.stdout().contains(general_warning)
      return
    }

    expect not Peers.names_in_the_end().any(hosted => shows(hosted, "2"))
    expect exit_code is some(0 | 1)
    if not is_stopped and straggler is not :other_minutes {
      expect exit_code == 0 and process.stdout() == published_without_item_2()
      expect_only_item_1_is_out()
    }
  })
}
