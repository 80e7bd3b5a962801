// Starts runs, and brings them to the points from which several tests go on.
import server/scenarios {
  HostProcess, Peers, becomes_true, run_command, start_command, wait, write_file,
}
import /src/main { scene }
import /src/packet { Item }
import ./hosted { put_file }
import ./packets {
  Revision, budget, corrected_roads, quarry, revise_item_2, roads_with_map, write_attachment,
  write_packet,
}
import ./reports { leftovers_heading }
import ./services { Services, now }

with Peers = Services.new()

// Commands with a short settling time.
pub const publish = "packet --settle 2s --watch 1s"
pub const amend = "packet --amend --settle 2s --watch 20s"

// The second is left out if the first has ended the run.
pub fn press_ctrl_c_twice(process: HostProcess) {
  process.signal(:int)
  if process.wait_for_exit(100ms) is none { process.signal(:int) }
}

// ## After an earlier run

// Runs the story once a run has published the example.
pub fn after_example(story: fn()) {
  scene(() => {
    expect run_command("packet --settle 2s --watch 0s").exit_code == 0
    Peers.forget_calls()
    story()
  })
}

// Publishes the packet with the default settling time, and then revises item 2.
pub fn publish_and_revise(revision: Revision = :unchanged) {
  expect run_command("packet --watch 0s").exit_code == 0
  revise_item_2(revision)
}

// Changes the quotes but not their size, adds a map, and drops the advice.
pub fn revise_example() {
  write_file("packet/roads/quotes.txt", "ROADS/QUOTES.TXT")
  write_attachment("roads/map.txt")
  write_packet([roads_with_map, Item { ..quarry, attachments: [] }])
  put_file("notice.pdf", [])
}

// ## In the middle of a run

// Returns one second into a run, with an upload on its way whose item has just been reclassified.
// The worker hasn't seen that yet.
pub fn start_with_straggler(command: Str = "packet") -> HostProcess {
  Peers.inject("PUT 2_advice.txt", :land_after(20s))
  Peers.reclassify_at("PUT 2_advice.txt", "2")
  process = start_command(command)
  wait(1s)
  process
}

// Returns once the run's minutes are out.
pub fn start_watching(options: Str) -> HostProcess {
  process = start_command("packet {options}")
  expect becomes_true(2m, () => process.stderr().contains("Published the minutes"))
  process
}

// Makes item 2 confidential, and returns once the run has replaced its minutes.
pub fn withhold_item_2(process: HostProcess) {
  Peers.classify("2", "confidential")
  expect becomes_true(5s, () => process.stderr().count("Published the minutes") == 2)
}

// Returns 10 s into a run that has published, and that watches until about 62 s.
pub fn start_long_watch(poll: Str = "2s") -> HostProcess {
  process = start_command("packet --settle 2s --watch 60s --poll {poll}")
  wait(10s)
  process
}

// Waits for the run to end, which has to be just as its watch does. Returns the exit code.
pub fn exit_after_watch(process: HostProcess, began_at: Moment) -> Int? {
  expect process.wait_for_exit(began_at + 62s - now()) is none
  process.wait_for_exit(5s)
}

// Starts a long watch, and publishes a corrected packet 10 s into it. Returns the first run
// at 30 s.
pub fn supersede_long_watch(has_item_3: Bool = false) -> HostProcess {
  began_at = now()
  first = start_long_watch()
  write_packet(
    if has_item_3 {
      [corrected_roads, quarry, Item { ..budget, attachments: [] }]
    } else {
      [corrected_roads, quarry]
    }
  )
  expect run_command("packet --settle 2s --watch 1s").exit_code == 0
  wait(began_at + 30s - now())
  first
}

// ## Previews

pub fn start_preview() -> HostProcess { start_command("{amend} --preview") }

// Waits for a preview to end, which has to have left the host alone. Returns its report.
pub fn finish_preview(process: HostProcess, exit_code: Int, limit: Duration = 1s) -> Text {
  expect process.wait_for_exit(limit) == exit_code
  expect Peers.calls.all(call => call.starts_with("GET ") or call.starts_with("HEAD "))
  expect process.stdout().starts_with("Preview: nothing was changed.\n")
  expect not process.stdout().contains(leftovers_heading)
  process.stdout()
}
