// A host that limits its rate.
import server/scenarios { Peers, start_command, wait }
import /src/main { scene }
import ./support/hosted { expect_only_item_1_is_out, put_file, shows }
import ./support/packets { quarry, revise_item_2, roads, with_files, write_with_attachments }
import ./support/reports { listed_in, published_without_item_2 }
import ./support/runs { publish, start_watching }
import ./support/services { Services }

with scenarios
with Peers = Services.new()

test "a withdrawal from a host that takes five calls a second is done within 45 s" {
  counting = each(services.Counting.all)
  scene(() => {
    write_with_attachments([roads, with_files(quarry, 30)])
    process = start_watching("--settle 2s --watch 60s")
    Peers.limit_rate(services.Limit { rate: 5, counting })
    Peers.classify("2", "confidential")
    wait(7s)
    expect Peers.hosted.has("minutes.html") and not shows("minutes.html", "2")
    expect Peers.hosted.size > 10

    wait(38s)
    expect process.stderr().count("Withdrew 2_") == 30
    expect process.wait_for_exit(1m) == 0 and process.stdout() == published_without_item_2()
    expect_only_item_1_is_out()
  })
}

// Puts this many files of item 2 on a host that takes five calls a second, and makes it
// confidential.
fn leave_confidential(count: Size) {
  for at in 0..count { put_file("2_{at}.txt", ["2"]) }
  Peers.classify("2", "confidential")
  Peers.limit_rate(services.Limit { rate: 5, counting: :sliding })
}

fn count_of_item_2() -> Int { Peers.hosted.count((name, _) => name.starts_with("2_")) }

test "a run doesn't give up while a busy host takes its DELETEs, and has yet to confirm any" {
  scene(() => {
    leave_confidential(400)
    process = start_command(publish)
    expect process.wait_for_exit(4m) == 0 and count_of_item_2() == 0
  })
}

test "while removals have to be repeated, a busy host's calls go to the files that are still there" {
  scene(() => {
    leave_confidential(30)
    process = start_command("packet --settle 1m --watch 0s")
    wait(25s)
    expect count_of_item_2() == 0 and process.wait_for_exit(1m) == 0
  })
}

test "a call about the minutes that's always refused doesn't stop the other removals" {
  call = each("DELETE minutes.html", "HEAD minutes.html", "GET m1")
  scene(() => {
    write_with_attachments([roads, with_files(quarry, 10)])
    _ = start_watching("--settle 2s --watch 5m")
    Peers.inject(call, :busy(1s), times: 999)
    leave_confidential(0)
    wait(1m)
    expect count_of_item_2() == 0
  })
}

test "a file whose check is always refused is deleted once, and named" {
  scene(() => {
    process = start_watching("--settle 2s --watch 10s")
    Peers.inject("HEAD 2_advice.txt", :status(429), times: 999)
    Peers.classify("2", "confidential")
    expect process.wait_for_exit(2m) == 3 and listed_in(process.stdout()) == ["2_advice.txt"]
    expect Peers.count("DELETE 2_advice.txt") == 1
  })
}

type RemovalCount = Int where 1 <= it <= 40

// A fair time for this many calls, which is half as long again as the host needs, after a start.
fn time_for(calls: Int, limit: services.Limit) -> Duration { 15s + 1500ms * calls / limit.rate }

test "at any rate, a withdrawal takes time in proportion to its files, and the minutes go first" (
  count: RemovalCount,
  limit: services.Limit,
  is_stopped: Bool,
) {
  set_time_limit(120s)
  scene(() => {
    write_with_attachments([roads, with_files(quarry, count)])
    process = start_watching("--settle 2s --watch 5m --poll 5s")
    Peers.limit_rate(limit)
    Peers.classify("2", "confidential")
    if is_stopped { process.signal(:term) }
    wait(12s)
    expect not Peers.hosted.has("minutes.html") or not shows("minutes.html", "2")

    // An attempt at new minutes takes three calls in a row, and a poll may take a fourth.
    if limit.rate >= 4 and not is_stopped { expect Peers.hosted.has("minutes.html") }

    wait(time_for(2 * count, limit) - 5s)
    expect process.stderr().count("Withdrew 2_") >= count
    expect not Peers.hosted.keys().any(name => shows(name, "2"))
  })
}

test "at any rate, a run that finds files to withdraw or remove gets that done, and publishes" (
  count: RemovalCount,
  limit: services.Limit,
  are_confidential: Bool,
) {
  set_time_limit(120s)
  scene(() => {
    revise_item_2(:attachments_dropped)
    for at in 0..count { put_file("2_{at}.txt", ["2"]) }
    if are_confidential { Peers.classify("2", "confidential") }
    Peers.limit_rate(limit)

    // A leftover's removal takes a third call, to check whose minutes are served.
    process = start_command("packet --amend --settle 2s --watch 0s --poll 5s")
    exit_code = process.wait_for_exit(10s + time_for(3 * count, limit))
    if limit.rate >= 4 {
      expect exit_code == 0 and Peers.names_in_the_end() == ["1_quotes.txt", "minutes.html"]
    } else if are_confidential {
      expect exit_code is some(0 | 1) and count_of_item_2() == 0
    }
  })
}
