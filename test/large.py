#!/usr/bin/env python3
# Runs the built tool on the largest packets.
import os
import pathlib
import re
import signal

from harness import finish, new_packet, run_tests, services, start, wait_for_log, wait_for_polls, wait_until

ITEMS = [str(item) for item in range(200)]
LARGE_PACKET = {item: [f"{n}.pdf" for n in range(10)] for item in ITEMS}


def classify_all(classification):
    services.classifications = {item: classification for item in ITEMS}


def test_large_packet_is_published_and_withdrawn():
    see_also = {item: [f"{other}/0.pdf" for other in ITEMS if other != item] for item in ITEMS}
    new_packet(LARGE_PACKET, see_also)
    os.truncate("packet/0/0.pdf", 500 << 20)
    finish(start(), 0)
    assert len(services.files) == 2001

    page = services.files["minutes.html"]["body"].decode()
    pointed_to = re.findall('See also: <a href="[^"]*/m1/([^"]*)"', page)
    assert pointed_to == [path.replace("/", "_") for item in ITEMS for path in see_also[item]]

    output = finish(start(options=["--amend"]), 0)
    assert output.splitlines()[1:] == ["Unchanged attachments: 2000"], output

    classify_all("confidential")
    finish(start(), 0)
    assert list(services.files) == ["minutes.html"] and services.files["minutes.html"]["items"] == []


def test_large_packet_is_previewed_and_amended():
    new_packet({item: ["new.pdf"] for item in ITEMS})
    sent = sorted(f"{item}_new.pdf" for item in ITEMS)
    leftovers = sorted(f"{item}_{name}" for item in ITEMS for name in LARGE_PACKET[item])
    for name in leftovers:
        services.files[name] = {"items": [name.split("_")[0]], "type": "", "hash": "", "body": b""}

    for options, send, remove, names in [
        (["--amend", "--preview"], "Would send", "Would remove", leftovers),
        (["--amend"], "Sent", "Removed", sent + ["minutes.html"]),
    ]:
        output = finish(start(options=options), 0)
        lines = [f"{send}: {name}" for name in sent] + [f"{remove}: {name}" for name in leftovers]
        assert output.splitlines()[1:] == lines + ["Unchanged attachments: 0"], output
        assert sorted(services.files) == names


def test_large_packet_is_withdrawn_by_a_superseded_run():
    new_packet(LARGE_PACKET)
    with open("log", "w") as log:
        first = start(watch="5m", stderr=log)

    try:
        wait_for_log("Published the minutes")
        index = pathlib.Path("packet/packet.json")
        index.write_text(index.read_text().replace("Noted.", "Corrected."))
        finish(start(), 0)
        wait_for_log("superseded")

        listed = services.listings
        classify_all("confidential")
        wait_for_log("Withdrew", 2001)

        # A signal that came before the follow-up would make the exit code 4.
        wait_until(lambda: services.listings >= listed + 2)
        wait_for_polls()
    finally:
        first.send_signal(signal.SIGTERM)

    output = finish(first, 1)
    assert not services.files and "This run withdrew those" in output, output


def test_large_packet_is_withdrawn_each_time_that_it_is_confidential():
    new_packet(LARGE_PACKET)
    with open("log", "w") as log:
        process = start(watch="5m", stderr=log)

    try:
        wait_for_log("Published the minutes")
        published = services.files.copy()
        for _ in range(2):
            services.files.update(published)
            classify_all("confidential")
            wait_until(lambda: [file["items"] for file in services.files.copy().values()] == [[]])

            classify_all("public")
            wait_for_polls()
    finally:
        process.kill()
        process.communicate()


def test_large_packet_is_withdrawn_with_no_listing():
    new_packet(LARGE_PACKET)
    finish(start(), 0)

    classify_all("confidential")
    services.refuses_listings = True
    with open("log", "w") as log:
        process = start(stderr=log)

    # Once the files are gone, it would go on waiting for a listing.
    for awaited, times in [("Withdrew", 2001), ("Stopping", 1)]:
        wait_for_log(awaited, times)
        process.send_signal(signal.SIGINT)

    output = finish(process, 4)
    assert not services.files and "the host's files can't be listed" in output, output


run_tests(globals())
