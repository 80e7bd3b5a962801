// Drawn packets keep the rules in support/drawn.tests.
import server/scenarios { Peers }
import /src/main { scene }
import ./support/drawn
import ./support/hosted { removals_sent }
import ./support/packets { Revision }
import ./support/services { Services, now }

with scenarios
with Peers = Services.new()

test "any packet is published whole, but for its confidential items" (
  shape: drawn.Shape,
  confidential: drawn.Picks,
) {
  set_time_limit(120s)
  scene(() => {
    meeting = drawn.set_up(shape)
    for pick in confidential { Peers.reclassify(drawn.id_of(pick), now()) }
    drawn.expect_job_is_finished(meeting)
    expect removals_sent() == 0 and Peers.writes.size == Peers.hosted.size
  })
}

test "the report is true for any packet, whatever happens during the run" (
  shape: drawn.Shape,
  plan: drawn.Plan,
) {
  set_time_limit(120s)
  scene(() => {
    meeting = drawn.set_up(shape)
    drawn.expect_rules_kept(meeting, drawn.run(meeting, plan))
  })
}

test "after a killed run, the next one's report is true however unwell the host is" (
  shape: drawn.Shape,
  crash: drawn.Crash,
  revised_item: drawn.Pick,
  revision: Revision,
  plan: drawn.Plan,
) {
  set_time_limit(120s)
  scene(() => {
    original = drawn.set_up(shape)
    drawn.crash(original, crash)
    meeting = drawn.revise(original, revised_item, revision)
    drawn.expect_rules_kept(meeting, drawn.run(meeting, plan))
    drawn.expect_job_is_finished(meeting)
  })
}

test "amending any packet does what its preview said, and leaves just that packet on the host" (
  amendment: drawn.Amendment,
  confidential: drawn.Picks,
) {
  set_time_limit(120s)
  scene(() => drawn.expect_amending_matches(amendment, confidential))
}

test "whatever happens while any packet is amended, no link breaks, and the report is true" (
  amendment: drawn.Amendment,
  plan: drawn.Plan,
) {
  set_time_limit(120s)
  scene(() => drawn.expect_amending_keeps_rules(amendment, plan))
}
