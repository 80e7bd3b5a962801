// Stopping a run with a signal, or closing its output.
import unix
import server/scenarios { Peers, start_command, wait }
import /src/main { scene }
import ./support/reports { general_warning, listed_in }
import ./support/runs { start_with_straggler }
import ./support/services { Services, link }

with scenarios
with Peers = Services.new()

test "a shutdown stops the publishing, and still withdraws a straggler" {
  signal = each(unix.SignalKind.int, :term, :hup)
  repeated = each(unix.SignalKind.term, :hup)
  scene(() => {
    process = start_with_straggler()
    process.signal(signal)
    wait(1s)
    process.signal(repeated)
    expect process.wait_for_exit(40s) == 4 and process.stdout().contains(general_warning)
    expect process.stdout().starts_with("Publishing didn't finish: it was told to stop\n")
    expect Peers.names_in_the_end() == ["1_quotes.txt"]
  })
}

test "a shutdown reports a removal that it can't confirm" {
  scene(() => {
    process = start_with_straggler()
    Peers.inject("DELETE 2_advice.txt", :land_after(1h), times: 999)
    process.signal(:term)
    expect process.wait_for_exit(70s) == 3 and listed_in(process.stdout()) == ["2_advice.txt"]
  })
}

test "a second Ctrl-C ends the wait, and the straggler is reported" {
  scene(() => {
    process = start_with_straggler()
    process.signal(:int)
    wait(1s)
    process.signal(:int)
    expect process.wait_for_exit(1s) == 3 and listed_in(process.stdout()) == ["2_advice.txt"]
  })
}

test "the exposed files are named before a supervisor can kill the process" {
  scene(() => {
    process = start_with_straggler()
    wait(2s)
    process.signal(:term)
    wait(100ms)
    process.signal(:kill)
    expect process.stderr().contains("Withdrawing 2_advice.txt.")
    expect process.stderr().contains("May still be exposed: {link("2_advice.txt")}\n")
  })
}

test "a shutdown with nothing to withdraw is prompt" {
  (after, exit_code) = each((5s, 1), (45s, 0))
  scene(() => {
    process = start_command("packet")
    wait(after)
    process.signal(:term)
    expect process.wait_for_exit(1s) == exit_code
  })
}

test "the report goes to standard error if the output is closed" {
  scene(() => {
    process = start_with_straggler()
    Peers.inject("DELETE 2_advice.txt", :status(500), times: 999)
    process.close_output()
    expect process.wait_for_exit(5m) == 3 and listed_in(process.stderr()) == ["2_advice.txt"]
  })
}
