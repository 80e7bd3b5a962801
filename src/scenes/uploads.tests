// Uploading the attachments.
import server/scenarios { Peers, remove_file, run_command, start_command, wait }
import /src/main { scene }
import /src/packet { Item }
import ./support/hosted { published_page }
import ./support/packets {
  names_of, quarry, roads, with_files, write_packet, write_with_attachments,
}
import ./support/services { Services }

with scenarios
with Peers = Services.new()

test "each attachment is stored under its item" {
  scene(() => {
    expect run_command("packet").exit_code == 0
    expect Peers.hosted["1_quotes.txt"]
      == services.Stored { items: ["1"], body: "roads/quotes.txt" }
    expect Peers.hosted["2_advice.txt"]
      == services.Stored { items: ["2"], body: "legal/advice.txt" }
  })
}

test "an item that's already confidential is never sent, and needs no files" {
  scene(() => {
    Peers.classify("2", "confidential")
    if each(true, false) { remove_file("packet/legal/advice.txt") }
    expect run_command("packet").exit_code == 0
    expect Peers.count("PUT 2_advice.txt") == 0
  })
}

test "nothing is uploaded if the agenda doesn't know an item" {
  scene(() => {
    write_packet([roads, Item { ..quarry, id: "22" }])
    run = run_command("packet")
    expect run.exit_code == 1 and run.stdout.contains("item 22 isn't on the agenda")
    expect Peers.hosted.is_empty()
  })
}

test "an upload is tried three times, unless it's refused" {
  (status, attempts) = each((500, 3), (429, 3), (403, 1))
  scene(() => {
    Peers.inject("PUT 1_quotes.txt", :status(status), times: 99)
    run = run_command("packet")
    expect run.exit_code == 1 and run.stdout.contains("can't upload roads/quotes.txt")
    expect Peers.count("PUT 1_quotes.txt") == attempts
  })
}

test "an upload isn't repeated once its item is confidential" {
  scene(() => {
    Peers.inject("PUT 2_advice.txt", :status(429))
    Peers.reclassify_at("PUT 2_advice.txt", "2")
    expect run_command("packet").exit_code == 0
    expect Peers.count("PUT 2_advice.txt") == 1
  })
}

test "files are uploaded several at a time, up to the limit" {
  scene(() => {
    item = with_files(roads, 5)
    write_with_attachments([item, quarry])
    for name in names_of([item]) { Peers.inject("PUT {name}", :slow_reply(4s)) }

    process = start_command("packet --uploads 3")
    wait(3s)
    expect Peers.hosted.size == 3
    expect process.wait_for_exit(2m) == 0 and services.links_in(published_page()).size == 6
  })
}
