// These tests run the real main on a simulated machine.
import server/scenarios { CommandResult, run_command }

with scenarios

test "a packet that can't be read is refused" {
  scenarios.run(main, autostart: false, files: [("bad/packet.json", "[]")], () => {
    expect run_command("absent").exit_code == 2
    expect run_command("bad").stderr.starts_with("publish-packet: packet.json: ")
  })
}
