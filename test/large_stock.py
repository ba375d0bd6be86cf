#!/usr/bin/env python3
# Runs the built server at its largest: 10,000 blades, pasted in lists of the longest length, and a
# rotor with 120 slots. It fills the rotor, pairs it up again from one half, repairs it, swaps every
# pair round, and checks it after a restart. It then gives the longest part number to 1,000 fitted
# blades in one list, and pairs up a rotor around 30 blades that get no partner.
import time

from built_server import call, server

NOTES = ["Tip nicked", "Root cracked", "Tip nicked"]
PART_NUMBERS = [f"P{n:031}" for n in range(8)]


def full_rotor(name):
    rotor_id = call("rotor_set_up/create", name=name, slot_count=120, tolerance=0.5, takes=PART_NUMBERS)
    call("plans/accept", seen=call("plans/propose", rotor_id=rotor_id))
    return rotor_id


def checked_serials(rotor_id):
    blades = call("rotors/one", id=rotor_id)["layout"]["blades"]
    serials = [blade["serial"] for blade in blades]
    assert len(set(serials)) == 120
    assert all(round(abs(a["weight"] - b["weight"]), 2) <= 0.5 for a, b in zip(blades, blades[60:]))
    return serials


with server():
    for start in range(0, 10_000, 1_000):
        lines = [f"B{n:031} {4000 + n * 7919 % 100_000 / 100:.2f}" for n in range(start, start + 1_000)]
        part_number = PART_NUMBERS[start // 1_000 % 8]
        assert call("blades/register_list", text="\n".join(lines), part_number=part_number) == 1_000

    rotor_id = full_rotor("Largest")

    # A plan is the most work when 60 blades are waiting for partners.
    for slot, serial in enumerate(checked_serials(rotor_id)[60:], 61):
        call("fitting/remove", rotor_id=rotor_id, slot=slot, serial=serial)
    asked = time.monotonic()
    plan = call("plans/propose", rotor_id=rotor_id)
    assert time.monotonic() - asked < 1
    call("plans/accept", seen=plan)

    built = checked_serials(rotor_id)
    for note in NOTES:
        call("damage/report", serial=built[119], note=note)
    call("offers/accept", seen=call("offers/advice", rotor_id=rotor_id, slot=120)["offer"])
    repaired = checked_serials(rotor_id)
    assert repaired[119] != built[119] and repaired[:59] == built[:59]

    for slot, (serial, other) in enumerate(zip(repaired, repaired[60:]), 1):
        blades = {"slot": slot, "serial": serial, "other_slot": slot + 60, "other_serial": other}
        call("fitting/swap", seen={"rotor_id": rotor_id, **blades})

with server():
    assert checked_serials(rotor_id) == repaired[60:] + repaired[:60]
    assert call("blades/one", serial=built[119])["damage"] == NOTES
    assert len(call("blades/list")) == 10_000
    assert len(call("blades/spares", rotor_id=rotor_id)) == 10_000 - 121
    assert call("blades/spare_count", rotor_id=rotor_id) == 10_000 - 121

    fitted = [serial for n in range(9) for serial in checked_serials(full_rotor(f"Rig {n}"))][:1_000]
    asked = time.monotonic()
    assert call("numbering/update_list", text="\n".join(fitted), part_number=PART_NUMBERS[7]) == 1_000
    assert time.monotonic() - asked < 5
    part_numbers = {blade["serial"]: blade["part_number"] for blade in call("blades/list")}
    assert all(part_numbers[serial] == PART_NUMBERS[7] for serial in fitted)

    # These are far lighter than any other blade, and too far apart to match each other.
    rotor_id = call("rotor_set_up/create", name="Gaps", slot_count=120, tolerance=0.5, takes=[])
    call("blades/register_list", text="\n".join(f"L{slot} {10 * slot}" for slot in range(1, 31)))
    for slot in range(1, 31):
        call("fitting/fit", rotor_id=rotor_id, slot=slot, serial=f"L{slot}", typed=f"l{slot}")
    asked = time.monotonic()
    assert len(call("plans/propose", rotor_id=rotor_id)["moves"]) == 60
    assert call("offers/advice", rotor_id=rotor_id, slot=61)["is_pair_in_stock"]
    assert "damaged" in call("blades/why_unsuitable", rotor_id=rotor_id, slot=61, typed=built[119])
    assert call("blades/why_unsuitable", rotor_id=rotor_id, slot=61, typed="b" * 1_000_000) is None
    assert time.monotonic() - asked < 2
