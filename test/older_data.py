#!/usr/bin/env python3
# Opens data that the last release without part numbers saved. In it, Eve has approved a rotor of two
# slots, which holds.
import pathlib
import tarfile
import urllib.error

from built_server import call, server

EVE = {"email": "eve@example.com", "password": "a-long-test-password"}
OLD_EVENTS = ["approved", {"fitted": 2}, {"fitted": 1}, {"set_up": [2, 1]}]


def events(**topic):
    return [entry["event"] for entry in call("history/page", topic=topic, before=None)["entries"]]


def list_fan(rotor_id):
    was = {"name": "Rig A", "tolerance": 1, "takes": []}
    call("rotor_set_up/update", id=rotor_id, change={"was": was, "now": {**was, "takes": ["FAN"]}})


with tarfile.open(pathlib.Path(__file__).with_name("before_part_numbers.tar.gz")) as saved:
    saved.extractall()

with server(EVE):
    [rotor] = call("rotors/list")
    rotor_id = rotor["id"]
    assert rotor["stage"] == "approved" and rotor["layout"]["takes"] == []
    assert [blade.get("part_number") for blade in call("blades/list")] == [None, None]
    assert events(rotor=rotor_id) == OLD_EVENTS
    try:
        list_fan(rotor_id)
        raise SystemExit("the rotor was given a list that leaves out its blades")
    except urllib.error.HTTPError as refusal:
        assert "A-1 has no part number, and is in slot 1." in refusal.read().decode()

    assert call("numbering/update_list", text="A-1\nA-2", part_number="FAN") == 2
    list_fan(rotor_id)

with server(EVE):
    rotor = call("rotors/one", id=rotor_id)
    assert rotor["stage"] == "ready" and rotor["layout"]["takes"] == ["FAN"]
    assert [blade["part_number"] for blade in call("blades/list")] == ["FAN", "FAN"]
    change = {"renumbered": [None, "FAN"]}
    assert events(blade="A-1") == [change, {"fitted": 1}, {"registered": 100}]
    assert events(blade="A-2") == [change, {"fitted": 2}, {"registered": 100.4}]
    listing = {"list_changed": [[], ["FAN"]]}
    assert events(rotor=rotor_id) == [listing, change, "approval_cancelled", change] + OLD_EVENTS
