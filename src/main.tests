// These tests are about starting the command. The rest of those that run it are in scenes/, with a
// file for each subject, and their fakes and helpers are in scenes/support/.
import server/scenarios { Peers, peer_address, run_command, write_file }
import ./scenes/support/hosted { published_page }
import ./scenes/support/services { Services, link }

with scenarios
with Peers = Services.new()

// Runs the story on a machine that has the real main, the example packet and the fake services.
pub fn scene(story: fn()) { services.with_packet(main, story) }

test "a bad packet, option or setting is refused before anything is sent" {
  scene(() => {
    write_file("bad/packet.json", "[]")
    expect run_command("bad").stderr.starts_with("publish-packet: packet.json: ")
    for command in [
      "bad", "absent", "packet --uploads 0", "packet --settle 0s", "AGENDA_URL= packet",
      "packet --preview",
    ] {
      expect run_command(command).exit_code == 2
    }

    expect Peers.calls.is_empty()
  })
}

test "a refusal names the option or the field that's wrong" {
  no_minutes = `{"meeting": "m1", "title": "Council", "items": [{"id": "1", "title": "Roads"}]}`
  good = `{"meeting": "m1", "title": "Council", "items": [{"id": "1", "title": "Roads", "minutes": "Passed."}]}`
  bad_id = `{"meeting": "../m1", "title": "Council", "items": [{"id": "1", "title": "Roads", "minutes": "Passed."}]}`
  (options, index, culprit) = each(
    ("--poll 0s", good, "--poll"),
    ("--watch 5", good, "--watch"),
    ("", no_minutes, "items[0].minutes"),
    ("", bad_id, "meeting"),
  )
  scene(() => {
    write_file("packet/packet.json", index)
    run = run_command("packet {options}")
    expect run.exit_code == 2 and run.stdout == "" and run.stderr.contains(culprit)
    expect Peers.calls.is_empty()
  })
}

test "a host's address with a query is refused, since the links wouldn't have it" {
  scene(() => {
    run = run_command("DOCUMENTS_URL={peer_address("documents")}?key=k packet")
    expect run.exit_code == 2 and run.stderr.contains("DOCUMENTS_URL")
    expect Peers.calls.is_empty()
  })
}

test "however the host's address ends, the links that are checked are those that are published" {
  ending = each("", "/") + each("", "?", "?key=k", "?a&b/", "#top")
  scene(() => {
    run = run_command("DOCUMENTS_URL={peer_address("documents")}{ending} packet")
    if run.exit_code == 2 {
      expect ending is not "" | "/" and Peers.calls.is_empty()
    } else {
      // The fake host fails the test if a link is checked with anything that the public lacks.
      expect run.exit_code == 0 and Peers.count("HEAD 1_quotes.txt") == 1
      expect published_page().contains("href=\"{link("1_quotes.txt")}\"")
    }
  })
}
