#!/usr/bin/env python3
# Tests the built tool over real sockets and with real signals.
import hashlib
import html
import os
import pathlib
import re
import signal
import threading
import time
import urllib.request

from harness import finish, new_packet, run_tests, services, start, wait_for_log


def hold_and_reclassify(name, item, seconds):
    """Returns an event that's set when the file arrives, and one that's set when it lands."""
    arrived, landed = threading.Event(), threading.Event()

    def before_store(stored):
        if stored == name:
            services.classifications[item] = "confidential"
            arrived.set()
            time.sleep(seconds)
            landed.set()

    services.before_store = before_store
    return arrived, landed


def test_links_work_whatever_the_names():
    names = ["a b.pdf", "100% & more?.txt", "résumé #2.png", "\"quoted\" <it's>+", "empty"]
    new_packet({"1": names, "2": []}, see_also={"2": [f"1/{name}" for name in names]})
    pathlib.Path("packet/1/empty").write_text("")
    finish(start(), 0)

    page = services.files["minutes.html"]["body"].decode()
    links = [html.unescape(link) for link in re.findall('href="([^"]*)"', page)]
    assert [urllib.request.urlopen(link).read().decode() for link in links] == (names[:-1] + [""]) * 2, page


def test_straggler_is_withdrawn_at_sigterm_with_nobody_reading_the_log():
    new_packet({"1": ["map"], "2": ["advice"]})
    arrived, landed = hold_and_reclassify("2_advice", "2", seconds=1)
    reader, writer = os.pipe()
    os.close(reader)
    process = start(settle="5s", stderr=writer)
    os.close(writer)
    assert arrived.wait(30)
    process.send_signal(signal.SIGTERM)
    assert "it wasn't listed again" in finish(process, 4)
    assert landed.is_set() and "2_advice" not in services.files


def test_withdrawing_goes_on_while_the_log_is_stalled():
    new_packet({"1": ["map"], "2": ["advice"]})
    hold_and_reclassify("2_advice", "2", seconds=0)
    reader, writer = os.pipe()
    os.set_blocking(writer, False)
    os.write(writer, bytes(4 << 20))  # This fills the pipe.
    os.set_blocking(writer, True)
    finish(start(stderr=writer), 0)
    assert sorted(services.files) == ["1_map", "minutes.html"]
    os.close(reader)
    os.close(writer)


def test_second_ctrl_c_reports_what_is_exposed():
    new_packet({"1": ["map"], "2": ["advice"]})
    services.refuses_removals = True
    hold_and_reclassify("2_advice", "2", seconds=0)
    process = start(settle="30s")
    for awaited in ["can't confirm the removal", "Stopping"]:
        assert any(awaited in line for line in process.stderr)
        process.send_signal(signal.SIGINT)

    exposed = finish(process, 3).split("MAY STILL BE EXPOSED:\n")[1].split("These files")[0]
    assert re.findall(r"m1/(\S+)", exposed) == ["2_advice"], exposed


def test_withdrawal_from_a_host_that_limits_its_rate():
    new_packet({"1": ["map"], "2": [f"{n}.txt" for n in range(30)]})
    with open("log", "w") as log:
        process = start(settle="2s", watch="3s", poll="2s", stderr=log)

    wait_for_log("Published the minutes")
    services.calls_per_second = 5
    services.classifications["2"] = "confidential"
    began = time.monotonic()
    finish(process, 0)
    assert time.monotonic() - began < 45
    assert sorted(services.files) == ["1_map", "minutes.html"] and services.files["minutes.html"]["items"] == ["1"]


def check_saving_during_upload(sent_mb, new_mb):
    """Saves over a file of 64 MB partway through its upload. The host must never have a mixture."""
    new_packet({"1": ["scan"]})
    old, new = b"a" * (64 << 20), b"b" * (new_mb << 20)
    path = pathlib.Path("packet/1/scan")
    path.write_bytes(old)
    unsaved, hashes = [new], set()

    def during_upload(name, received):
        if name == "1_scan" and received >= sent_mb << 20 and unsaved:
            with path.open("r+b") as file:
                file.write(unsaved.pop())
                file.truncate()
        if stored := services.files.get("1_scan"):
            hashes.add(stored["hash"])

    services.during_upload = during_upload
    finish(start(), 0)
    assert hashes in [{hashlib.sha256(version).hexdigest()} for version in [old, new]], (sent_mb, new_mb)


def test_file_saved_during_its_upload_is_published_whole():
    for sent_mb in [1, 24]:
        for new_mb in [0, 64, 65]:
            check_saving_during_upload(sent_mb, new_mb)


run_tests(globals())
