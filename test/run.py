#!/usr/bin/env python3
# Tests the built tool, $PROGRAM, over real sockets and with real signals. It runs in an empty folder.
import hashlib
import html
import json
import os
import pathlib
import re
import signal
import subprocess
import threading
import time
import urllib.request

from services import Services

port = int(os.environ["PORT"])
url = f"http://127.0.0.1:{port}"
services = Services(port, [])
settings = {
    "AGENDA_URL": f"{url}/agenda",
    "AGENDA_TOKEN": "agenda-token",
    "DOCUMENTS_URL": f"{url}/documents",
    "DOCUMENTS_TOKEN": "documents-token",
}


def new_packet(attachments, see_also={}):
    """Takes each item's file names and pointers, writes the packet, and resets the services."""
    items = []
    for item, names in attachments.items():
        folder = pathlib.Path("packet", item)
        folder.mkdir(parents=True, exist_ok=True)
        for name in names:
            (folder / name).write_text(name)
        paths = [f"{item}/{name}" for name in names]
        items.append({"id": item, "title": "Title", "minutes": "Noted.", "attachments": paths})
        items[-1]["see_also"] = see_also.get(item, [])

    packet = {"meeting": "m1", "title": "Council", "items": items}
    pathlib.Path("packet/packet.json").write_text(json.dumps(packet))
    services.classifications = {item: "public" for item in attachments}
    services.files.clear()
    services.during_upload = lambda name, received: None
    services.before_store = lambda name: None
    services.refuses_removals = False
    services.refuses_listings = False
    services.calls_per_second = None


def start(settle="1s", watch="0s", poll="200ms", stderr=subprocess.PIPE, options=()):
    command = [os.environ["PROGRAM"], "packet", "--settle", settle, "--poll", poll, "--watch", watch, *options]
    return subprocess.Popen(command, env=os.environ | settings, stdout=subprocess.PIPE, stderr=stderr, text=True)


def finish(process, exit_code):
    try:
        output, log = process.communicate(timeout=120)
    finally:
        process.kill()
    assert process.returncode == exit_code, (process.returncode, output, log)
    return output


def wait_for_log(awaited, times=1):
    """Waits for the file named log to say this, or for a minute."""
    deadline = time.monotonic() + 60
    while pathlib.Path("log").read_text().count(awaited) < times and time.monotonic() < deadline:
        time.sleep(0.1)


def wait_until(is_true):
    deadline = time.monotonic() + 60
    while not is_true():
        assert time.monotonic() < deadline
        time.sleep(0.1)


def wait_for_polls():
    asked = services.agenda_calls
    wait_until(lambda: services.agenda_calls >= asked + 10)


def hold_and_reclassify(name, item, seconds):
    """Returns an event that's set when the file arrives, and one that's set when it lands."""
    arrived, landed = threading.Event(), threading.Event()

    def before_store(stored):
        if stored == name:
            services.classifications[item] = "confidential"
            arrived.set()
            time.sleep(seconds)
            landed.set()

    services.before_store = before_store
    return arrived, landed


def test_links_work_whatever_the_names():
    names = ["a b.pdf", "100% & more?.txt", "résumé #2.png", "\"quoted\" <it's>+", "empty"]
    new_packet({"1": names, "2": []}, see_also={"2": [f"1/{name}" for name in names]})
    pathlib.Path("packet/1/empty").write_text("")
    finish(start(), 0)

    page = services.files["minutes.html"]["body"].decode()
    links = [html.unescape(link) for link in re.findall('href="([^"]*)"', page)]
    assert [urllib.request.urlopen(link).read().decode() for link in links] == (names[:-1] + [""]) * 2, page


def test_straggler_is_withdrawn_at_sigterm_with_nobody_reading_the_log():
    new_packet({"1": ["map"], "2": ["advice"]})
    arrived, landed = hold_and_reclassify("2_advice", "2", seconds=1)
    reader, writer = os.pipe()
    os.close(reader)
    process = start(settle="5s", stderr=writer)
    os.close(writer)
    assert arrived.wait(30)
    process.send_signal(signal.SIGTERM)
    assert "it wasn't listed again" in finish(process, 4)
    assert landed.is_set() and "2_advice" not in services.files


def test_withdrawing_goes_on_while_the_log_is_stalled():
    new_packet({"1": ["map"], "2": ["advice"]})
    hold_and_reclassify("2_advice", "2", seconds=0)
    reader, writer = os.pipe()
    os.set_blocking(writer, False)
    os.write(writer, bytes(4 << 20))  # This fills the pipe.
    os.set_blocking(writer, True)
    finish(start(stderr=writer), 0)
    assert sorted(services.files) == ["1_map", "minutes.html"]
    os.close(reader)
    os.close(writer)


def test_second_ctrl_c_reports_what_is_exposed():
    new_packet({"1": ["map"], "2": ["advice"]})
    services.refuses_removals = True
    hold_and_reclassify("2_advice", "2", seconds=0)
    process = start(settle="30s")
    for awaited in ["can't confirm the removal", "Stopping"]:
        assert any(awaited in line for line in process.stderr)
        process.send_signal(signal.SIGINT)

    exposed = finish(process, 3).split("MAY STILL BE EXPOSED:\n")[1].split("These files")[0]
    assert re.findall(r"m1/(\S+)", exposed) == ["2_advice"], exposed


def test_withdrawal_from_a_host_that_limits_its_rate():
    new_packet({"1": ["map"], "2": [f"{n}.txt" for n in range(30)]})
    with open("log", "w") as log:
        process = start(settle="2s", watch="3s", poll="2s", stderr=log)

    wait_for_log("Published the minutes")
    services.calls_per_second = 5
    services.classifications["2"] = "confidential"
    began = time.monotonic()
    finish(process, 0)
    assert time.monotonic() - began < 45
    assert sorted(services.files) == ["1_map", "minutes.html"] and services.files["minutes.html"]["items"] == ["1"]


def check_saving_during_upload(sent_mb, new_mb):
    """Saves over a file of 64 MB partway through its upload. The host must never have a mixture."""
    new_packet({"1": ["scan"]})
    old, new = b"a" * (64 << 20), b"b" * (new_mb << 20)
    path = pathlib.Path("packet/1/scan")
    path.write_bytes(old)
    unsaved, hashes = [new], set()

    def during_upload(name, received):
        if name == "1_scan" and received >= sent_mb << 20 and unsaved:
            with path.open("r+b") as file:
                file.write(unsaved.pop())
                file.truncate()
        if stored := services.files.get("1_scan"):
            hashes.add(stored["hash"])

    services.during_upload = during_upload
    finish(start(), 0)
    assert hashes in [{hashlib.sha256(version).hexdigest()} for version in [old, new]], (sent_mb, new_mb)


def test_file_saved_during_its_upload_is_published_whole():
    for sent_mb in [1, 24]:
        for new_mb in [0, 64, 65]:
            check_saving_during_upload(sent_mb, new_mb)


def test_large_packet_is_published_and_withdrawn():
    items = [str(item) for item in range(200)]
    see_also = {item: [f"{other}/0.pdf" for other in items if other != item] for item in items}
    new_packet({item: [f"{n}.pdf" for n in range(10)] for item in items}, see_also)
    os.truncate("packet/0/0.pdf", 500 << 20)
    finish(start(), 0)
    assert len(services.files) == 2001

    page = services.files["minutes.html"]["body"].decode()
    pointed_to = re.findall('See also: <a href="[^"]*/m1/([^"]*)"', page)
    assert pointed_to == [path.replace("/", "_") for item in items for path in see_also[item]]

    output = finish(start(options=["--amend"]), 0)
    assert output.splitlines()[1:] == ["Unchanged attachments: 2000"], output

    services.classifications = {item: "confidential" for item in services.classifications}
    finish(start(), 0)
    assert list(services.files) == ["minutes.html"] and services.files["minutes.html"]["items"] == []


def test_large_packet_is_previewed_and_amended():
    new_packet({str(item): ["new.pdf"] for item in range(200)})
    sent = sorted(f"{item}_new.pdf" for item in range(200))
    leftovers = sorted(f"{item}_{n}.pdf" for item in range(200) for n in range(10))
    for name in leftovers:
        services.files[name] = {"items": [name.split("_")[0]], "type": "", "hash": "", "body": b""}

    for options, send, remove, names in [
        (["--amend", "--preview"], "Would send", "Would remove", leftovers),
        (["--amend"], "Sent", "Removed", sent + ["minutes.html"]),
    ]:
        output = finish(start(options=options), 0)
        lines = [f"{send}: {name}" for name in sent] + [f"{remove}: {name}" for name in leftovers]
        assert output.splitlines()[1:] == lines + ["Unchanged attachments: 0"], output
        assert sorted(services.files) == names


def test_large_packet_is_withdrawn_by_a_superseded_run():
    new_packet({str(item): [f"{n}.pdf" for n in range(10)] for item in range(200)})
    with open("log", "w") as log:
        first = start(watch="5m", stderr=log)

    try:
        wait_for_log("Published the minutes")
        index = pathlib.Path("packet/packet.json")
        index.write_text(index.read_text().replace("Noted.", "Corrected."))
        finish(start(), 0)
        wait_for_log("superseded")

        listed = services.listings
        services.classifications = {item: "confidential" for item in services.classifications}
        wait_for_log("Withdrew", 2001)

        # A signal that came before the follow-up would make the exit code 4.
        wait_until(lambda: services.listings >= listed + 2)
        wait_for_polls()
    finally:
        first.send_signal(signal.SIGTERM)

    output = finish(first, 1)
    assert not services.files and "This run withdrew those" in output, output


def test_large_packet_is_withdrawn_each_time_that_it_is_confidential():
    new_packet({str(item): [f"{n}.pdf" for n in range(10)] for item in range(200)})
    with open("log", "w") as log:
        process = start(watch="5m", stderr=log)

    try:
        wait_for_log("Published the minutes")
        published = services.files.copy()
        for _ in range(2):
            services.files.update(published)
            services.classifications = {item: "confidential" for item in services.classifications}
            wait_until(lambda: [file["items"] for file in services.files.copy().values()] == [[]])

            services.classifications = {item: "public" for item in services.classifications}
            wait_for_polls()
    finally:
        process.kill()
        process.communicate()


def test_large_packet_is_withdrawn_with_no_listing():
    new_packet({str(item): [f"{n}.pdf" for n in range(10)] for item in range(200)})
    finish(start(), 0)

    services.classifications = {item: "confidential" for item in services.classifications}
    services.refuses_listings = True
    with open("log", "w") as log:
        process = start(stderr=log)

    # Once the files are gone, it would go on waiting for a listing.
    for awaited, times in [("Withdrew", 2001), ("Stopping", 1)]:
        wait_for_log(awaited, times)
        process.send_signal(signal.SIGINT)

    output = finish(process, 4)
    assert not services.files and "the host's files can't be listed" in output, output


for name, test in list(globals().items()):
    if name.startswith("test_"):
        began = time.monotonic()
        test()
        print(f"{name}: {time.monotonic() - began:.1f} s")
