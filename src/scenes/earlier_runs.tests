// Finding what an earlier run left, whether or not the host can be listed.
import server/scenarios { Peers, becomes_true, run_command, set_peer, start_command, wait }
import /src/main { scene }
import ./support/hosted {
  expect_item_2_is_withheld, expect_only_item_1_is_out, published_page, removals_sent, shows,
}
import ./support/mishaps { Health, set_health }
import ./support/packets { Revision, quarry, revise_item_2 }
import ./support/reports { exposed_in, general_warning, listed_in }
import ./support/runs { publish_and_revise, start_with_straggler }
import ./support/services { Services, link }

with scenarios
with Peers = Services.new()

test "running again withdraws what an earlier run published" {
  scene(() => {
    expect run_command("packet").exit_code == 0
    Peers.classify("2", "confidential")

    // It's found on the host, even if the packet no longer mentions it.
    if each(false, true) { revise_item_2(:attachments_dropped) }

    process = start_command("packet")
    wait(1s)
    expect Peers.names_in_the_end() == ["1_quotes.txt"]
    expect process.wait_for_exit(2m) == 0
    expect_item_2_is_withheld()
  })
}

test "minutes that were overwritten aren't reported for an item that they no longer show" {
  scene(() => {
    revise_item_2(:attachments_dropped)
    publish_and_revise(:item_deleted)
    Peers.unlist("2")
    run = run_command("packet")
    expect run.stdout == "The minutes are published at {link("minutes.html")}\n"
    expect run.exit_code == 0
  })
}

test "the minutes are removed or reported for a deleted item only if they still show it" {
  // With a 201, the host says that it has stored the new minutes, and keeps the old ones.
  fault = each(services.Fault.slow_reply(0s), :lose_reply, :land_after(25s), :status(201))
  is_reclassified = each(false, true)
  scene(() => {
    publish_and_revise(:item_deleted)
    if not is_reclassified { Peers.unlist("2") }
    Peers.inject("PUT minutes.html", fault)
    set_health("DELETE minutes.html", :fails)
    process = start_command("packet")
    expect becomes_true(1m, () => Peers.count("HEAD minutes.html") > 1)
    wait(500ms)
    if is_reclassified { Peers.classify("2", "confidential") }

    expect process.wait_for_exit(5m) is not none
    expect listed_in(process.stdout()).has("minutes.html") == shows("minutes.html", "2")
    expect Peers.count("DELETE minutes.html") == 0 or shows("minutes.html", "2")
  })
}

// ## With no listing of the host

test "if the host is down, the clerk is told what an earlier run may have left" {
  state = each(scenarios.PeerResponse.status(500), :down)
  scene(() => {
    publish_and_revise()
    Peers.classify("2", "confidential")
    set_peer("documents", state)
    run = run_command("packet")
    expect run.exit_code == 3 and listed_in(run.stdout) == ["2_advice.txt", "minutes.html"]
    expect exposed_in(run.stdout) == ["2_advice.txt (item 2)", "minutes.html (item 2)"]
    expect run.stdout.cut_text(general_warning).1 is some(rest) and listed_in(rest).is_empty()
  })
}

test "if neither service can be checked, the clerk is told that the host is in doubt" {
  scene(() => {
    publish_and_revise()
    Peers.classify("2", "confidential")
    set_peer("agenda", :down)
    set_peer("documents", :down)
    run = run_command("packet")
    expect run.exit_code == 4 and run.stdout.contains(general_warning)
  })
}

test "with no answer from the agenda, what an earlier run left is named or warned of" {
  state = each(scenarios.PeerResponse.down, :stall, :status(401))
  listing = each(Health.all)
  is_stopped = each(false, true)
  scene(() => {
    publish_and_revise()
    set_peer("agenda", state)
    set_health("GET m1", listing)
    process = start_command("packet")
    wait(1s)
    if is_stopped { process.signal(:term) }
    expect process.wait_for_exit(5m) == 4 and removals_sent() == 0
    report = process.stdout()
    expect listed_in(report) == Peers.names_in_the_end()
      or (listing is not :well and report.contains(general_warning))
  })
}

test "the minutes are named even if the packet has nothing left of the item" {
  revision = each(Revision.attachments_dropped, :item_deleted)
  scene(() => {
    publish_and_revise(revision)
    Peers.classify("2", "confidential")
    set_peer("documents", :status(500))
    run = run_command("packet")
    expect run.exit_code == 3 and exposed_in(run.stdout) == ["minutes.html (item 2)"]
  })
}

test "with no listing, attachments and minutes are still withdrawn, and no minutes go out" {
  scene(() => {
    publish_and_revise()
    Peers.classify("2", "confidential")
    Peers.inject("GET m1", :status(500), times: 999)
    run = run_command("packet")
    expect run.exit_code == 4 and listed_in(run.stdout).is_empty()
    expect run.stdout.contains("{general_warning}: the host's files can't be listed")
    expect Peers.names_in_the_end() == ["1_quotes.txt"] and Peers.count("PUT minutes.html") == 1
  })
}

test "an item that's reclassified after a listing has failed doesn't wait for the next to fail" {
  scene(() => {
    publish_and_revise()
    Peers.inject("GET m1", :slow_reply(1h), times: 999)
    _ = start_command("packet")
    wait(13s)  // The first listing has timed out, and the second will at 22 s.
    Peers.classify("2", "confidential")
    wait(2s)
    expect Peers.names_in_the_end() == ["1_quotes.txt"]
  })
}

test "while the first listing is awaited, Ctrl-C names what may be there, and removes nothing" {
  scene(() => {
    publish_and_revise()
    Peers.classify("2", "confidential")
    Peers.inject("GET m1", :slow_reply(1h), times: 999)
    process = start_command("packet")
    wait(2s)
    process.signal(:int)
    wait(1s)
    named = process.stderr()
      .lines()
      .filter_map(line => { copy (try line.cut_text("May still be exposed: ").1) })

    expect named == [link("2_advice.txt"), link("minutes.html")]

    process.signal(:int)
    expect process.wait_for_exit(1s) == 3 and process.stdout().contains(general_warning)
    expect exposed_in(process.stdout()) == ["2_advice.txt (item 2)", "minutes.html (item 2)"]
    expect removals_sent() == 0
  })
}

test "a file that's both uploaded and supposed is listed once" {
  scene(() => {
    Peers.inject("GET m1", :slow_reply(1h), times: 999)
    process = start_with_straggler()
    process.signal(:int)
    wait(1s)
    process.signal(:int)
    expect process.wait_for_exit(1s) == 3
    expect exposed_in(process.stdout()) == ["2_advice.txt (item 2)", "minutes.html (item 2)"]
  })
}

test "nothing is removed or reported on a guess if the first listing is only slow" {
  is_stopped = each(false, true)
  scene(() => {
    Peers.classify("2", "confidential")
    publish_and_revise()
    Peers.inject("GET m1", :slow_reply(3s))
    process = start_command("packet")
    wait(2s)
    if is_stopped { process.signal(:int) }
    expect process.wait_for_exit(5m) == if is_stopped { 1 } else { 0 }
    expect removals_sent() == 0 and listed_in(process.stdout()).is_empty()
  })
}

test "the job is finished if only the first listing fails" {
  scene(() => {
    publish_and_revise()
    Peers.classify("2", "confidential")
    Peers.inject("GET m1", :status(500))
    expect run_command("packet").exit_code == 0
    expect_only_item_1_is_out()
  })
}

test "with no listing and nothing confidential, the earlier minutes stay" {
  scene(() => {
    publish_and_revise()
    Peers.inject("GET m1", :status(500), times: 999)
    expect run_command("packet").exit_code == 1
    expect removals_sent() == 0 and published_page().contains(quarry.title)
  })
}

test "nothing is guessed once there has been a listing, even if the later ones fail" {
  scene(() => {
    Peers.classify("2", "confidential")
    publish_and_revise()
    process = start_command("packet")
    wait(1s)
    Peers.inject("GET m1", :status(500), times: 999)
    expect process.wait_for_exit(5m) == 4 and process.stdout().contains(general_warning)
    expect removals_sent() == 0 and listed_in(process.stdout()).is_empty()
  })
}

// ## After a run that was killed

test "the straggler of a run that was killed is withdrawn by the next" {
  scene(() => {
    Peers.inject("PUT 2_advice.txt", :land_after(30s))
    process = start_command("packet")
    wait(1s)
    process.signal(:kill)
    Peers.classify("2", "confidential")
    expect run_command("packet --watch 0s").exit_code == 0
    expect Peers.names_in_the_end() == ["1_quotes.txt", "minutes.html"]
  })
}

// Kills a run whose upload lands 20 s later, and makes that file's item confidential.
fn kill_with_straggler() {
  start_with_straggler().signal(:kill)
  expect Peers.has_call_in_transit()
}

test "a killed run's straggler is withdrawn or named, though no listing ever works" {
  listing = each(Health.fails, :hangs)
  refuses_removals = each(false, true)
  scene(() => {
    kill_with_straggler()
    set_health("GET m1", listing)
    if refuses_removals { set_health("DELETE 2_advice.txt", :fails) }
    run = run_command("packet")
    expect run.stdout.contains(general_warning)
    if refuses_removals {
      expect run.exit_code == 3 and exposed_in(run.stdout) == ["2_advice.txt (item 2)"]
    } else {
      expect run.exit_code == 4 and Peers.names_in_the_end() == ["1_quotes.txt"]
    }
  })
}

// NOTES.md allows this exception to "What's confidential is withdrawn or named".
test "a killed run's straggler that lands after the last good listing gets the general warning" {
  scene(() => {
    kill_with_straggler()
    process = start_command("packet")
    wait(5s)
    set_health("GET m1", :fails)
    expect process.wait_for_exit(5m) == 4 and process.stdout().contains(general_warning)
    expect Peers.count("PUT minutes.html") == 0

    Peers.recover()
    expect run_command("packet").exit_code == 0
    expect Peers.names_in_the_end() == ["1_quotes.txt", "minutes.html"]
  })
}

test "a slow listing from before a killed run's straggler landed doesn't end the search" {
  scene(() => {
    Peers.inject("PUT 2_advice.txt", :land_after(30s))
    process = start_command("packet")
    wait(1s)
    process.signal(:kill)
    Peers.classify("2", "confidential")

    // The third listing is made at 24 s, and arrives at 32 s.
    set_health("GET m1", :slow)
    expect run_command("packet --poll 4s --watch 0s").exit_code == 0
    expect Peers.names_in_the_end() == ["1_quotes.txt", "minutes.html"]
  })
}

test "a killed run's late removal can't break a link in the next run's minutes" {
  scene(() => {
    Peers.inject("DELETE 2_advice.txt", :land_after(25s))
    Peers.reclassify_at("PUT 2_advice.txt", "2")
    process = start_command("packet")
    wait(3s)
    process.signal(:kill)
    Peers.classify("2", "public")
    run = run_command("packet")
    expect run.exit_code == 1 and run.stdout.contains("the link to legal/advice.txt doesn't work")
    expect Peers.count("PUT minutes.html") == 0
  })
}
