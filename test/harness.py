"""Starts the built tool, $PROGRAM, against the stand-in services. The scripts run in an empty folder."""
import json
import os
import pathlib
import subprocess
import time

from services import Services

port = int(os.environ["PORT"])
url = f"http://127.0.0.1:{port}"
services = Services(port, [])
settings = {
    "AGENDA_URL": f"{url}/agenda",
    "AGENDA_TOKEN": "agenda-token",
    "DOCUMENTS_URL": f"{url}/documents",
    "DOCUMENTS_TOKEN": "documents-token",
}


def new_packet(attachments, see_also={}):
    """Takes each item's file names and pointers, writes the packet, and resets the services."""
    items = []
    for item, names in attachments.items():
        folder = pathlib.Path("packet", item)
        folder.mkdir(parents=True, exist_ok=True)
        for name in names:
            (folder / name).write_text(name)
        paths = [f"{item}/{name}" for name in names]
        items.append({"id": item, "title": "Title", "minutes": "Noted.", "attachments": paths})
        items[-1]["see_also"] = see_also.get(item, [])

    packet = {"meeting": "m1", "title": "Council", "items": items}
    pathlib.Path("packet/packet.json").write_text(json.dumps(packet))
    services.classifications = {item: "public" for item in attachments}
    services.files.clear()
    services.during_upload = lambda name, received: None
    services.before_store = lambda name: None
    services.refuses_removals = False
    services.refuses_listings = False
    services.calls_per_second = None


def start(settle="1s", watch="0s", poll="200ms", stderr=subprocess.PIPE, options=()):
    command = [os.environ["PROGRAM"], "packet", "--settle", settle, "--poll", poll, "--watch", watch, *options]
    return subprocess.Popen(command, env=os.environ | settings, stdout=subprocess.PIPE, stderr=stderr, text=True)


def finish(process, exit_code):
    try:
        output, log = process.communicate(timeout=120)
    finally:
        process.kill()
    assert process.returncode == exit_code, (process.returncode, output, log)
    return output


def wait_for_log(awaited, times=1):
    """Waits for the file named log to say this, or for a minute."""
    deadline = time.monotonic() + 60
    while pathlib.Path("log").read_text().count(awaited) < times and time.monotonic() < deadline:
        time.sleep(0.1)


def wait_until(is_true):
    deadline = time.monotonic() + 60
    while not is_true():
        assert time.monotonic() < deadline
        time.sleep(0.1)


def wait_for_polls():
    asked = services.agenda_calls
    wait_until(lambda: services.agenda_calls >= asked + 10)


def run_tests(definitions):
    for name, test in list(definitions.items()):
        if name.startswith("test_"):
            began = time.monotonic()
            test()
            print(f"{name}: {time.monotonic() - began:.1f} s")
