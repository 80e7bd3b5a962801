// The report on the example is true, whatever fails.
import server/scenarios { CommandResult, Peers, run_command, set_peer, start_command, wait }
import /src/main { scene }
import ./support/hosted { expect_only_item_1_is_out, published_page, removals_sent, shows }
import ./support/mishaps { Call, Health, Mishap, Pause, set_health }
import ./support/packets { Revision, example }
import ./support/reports { exposed_in, general_warning, is_named_as_exposed, listed_in }
import ./support/runs { press_ctrl_c_twice, publish_and_revise }
import ./support/services { Services, now }

with scenarios
with Peers = Services.new()

// Compares the report of a run that has just ended with what's on the host once all has landed. It
// goes by the files' contents, and not by the items that the worker labeled them with.
fn expect_truthful(run: CommandResult, ended_at: Moment) {
  expect run.exit_code is 0 | 1 | 3 | 4
  names = Peers.names_in_the_end()

  for item in ["1", "2"] {
    // The last look at the agenda can take up to 5 s to arrive.
    should_know = Peers.was_reclassified_before(item, ended_at - 5s)
      or run.stderr.contains("Item {item} is confidential")
    for name in names {
      if should_know and shows(name, item) {
        expect run.exit_code >= 3 and listed_in(run.stdout).has(name)
      }
    }
  }

  if run.stdout.starts_with("The minutes are published") {
    expect services.links_in(published_page()).all(name => names.has(name))
  }
}

type Repeats = Int where 1 <= it <= 50
type StopTime = Int where 1 <= it <= 90

test "the report is true for any mix of faults, reclassifications and shutdown" (
  upsets: List<(Call, Mishap, Repeats)>,
  first_at: Call?,
  second_at: Call,
  stop_after: StopTime?,
) {
  set_time_limit(120s)
  scene(() => {
    for (call, mishap, times) in upsets { call.upset(example, mishap, times) }
    if first_at is some(call) { call.reclassifies(example, "1") }
    second_at.reclassifies(example, "2")

    process = start_command("packet --watch 0s --poll 5s")
    if stop_after is some(seconds) and process.wait_for_exit(1s * seconds) is none {
      process.signal(:term)
    }

    exit_code = process.wait_for_exit(15m) else panic("the run never ended")
    expect_truthful(
      CommandResult { exit_code, stdout: process.stdout(), stderr: process.stderr() },
      now(),
    )
    expect Peers.stale_writes.is_empty()
  })
}

test "whatever fails, the report is true, and running again finishes the job" {
  set_time_limit(120s)
  call = each("PUT 2_advice.txt", "PUT minutes.html")
  scene(() => {
    Peers.reclassify_at(call, "2")
    (run, ended_at) = simulate(() => (run_command("packet --watch 0s --poll 16s"), now()))
    match run.exit_code {
      137 => {}  // It was killed, so there's no report.
      2 => expect run.stderr.contains("\"packet") and Peers.calls.is_empty()  // The disk failed.
      143 => expect Peers.calls.is_empty()  // SIGTERM came before it had started.
      else => expect_truthful(run, ended_at)
    }

    expect run_command("packet --watch 0s --poll 16s").exit_code == 0
    expect_only_item_1_is_out()
  })
}

test "the report is true when both services are flaky" (call: Call) {
  set_time_limit(120s)
  scene(() => {
    set_peer("agenda", :flaky(15))
    set_peer("documents", :flaky(25))
    call.reclassifies(example, "2")
    run = run_command("packet --watch 0s --poll 5s")
    ended_at = now()
    wait(31s)
    expect_truthful(run, ended_at)
  })
}

// What happens while the command runs, after a pause.
type Interruption = reclassify_1 | reclassify_2 | sigterm | ctrl_c_twice
type Interruptions = List<(Pause, Interruption)> where it.size <= 4

test "whatever the listing does, an earlier run's confidential files are removed or named" (
  listing: Health,
  revision: Revision,
  starts_confidential: Bool,
  refuses_removals: Bool,
  interruptions: Interruptions,
) {
  set_time_limit(120s)
  scene(() => {
    publish_and_revise(revision)
    set_health("GET m1", listing)
    if starts_confidential { Peers.classify("2", "confidential") }
    if refuses_removals {
      for name in Peers.names_in_the_end() { set_health("DELETE {name}", :fails) }
    }

    process = start_command("packet --watch 0s --poll 5s")
    began_at = now()
    var was_aborted = false
    for (pause, interruption) in interruptions {
      if process.wait_for_exit(1s * pause) is not none { break }
      match interruption {
        :reclassify_1 => Peers.classify("1", "confidential")
        :reclassify_2 => Peers.classify("2", "confidential")
        :sigterm => process.signal(:term)
        :ctrl_c_twice => {
          was_aborted = true
          press_ctrl_c_twice(process)
        }
      }
    }

    exit_code = process.wait_for_exit(15m) else panic("the run never ended")
    report = process.stdout()
    known = ["1", "2"].filter(item => process.stderr().contains("Item {item} is confidential"))
    exposed = exposed_in(report)
    expect (exit_code == 3) == not exposed.is_empty()
    if known.is_empty() { expect removals_sent() == 0 and exposed.is_empty() }

    // A listing that's slow, or fails just once, has come within 9 s.
    ended_early = now() - began_at < 9s
    may_lack_listing = listing is :fails | :hangs or (ended_early and listing is not :well)
    for name in Peers.names_in_the_end() {
      disclosed = known.filter(item => shows(name, item))
      if disclosed.is_empty() { continue }

      if name == "2_advice.txt" and revision is not :unchanged and may_lack_listing {
        // Only a listing could find a file that the packet no longer names.
        expect exit_code >= 3 and report.contains(general_warning)
      } else {
        expect disclosed.all(item => is_named_as_exposed(report, name, item))
        expect refuses_removals or was_aborted
      }
    }
  })
}
