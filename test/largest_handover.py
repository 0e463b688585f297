#!/usr/bin/env python3
"""Hands a full bag over at the limits. It's apart from largest.py, which takes nearly a minute."""
import sys
import time

sys.dont_write_bytecode = True
from largest import BOTTLES, CALLS, PASSWORD, add_catalog, call, fill_bag, log_in, start, timed


def hand_over_bag(giver, name):
    """Returns the bottles' ids."""
    ids = [bottle["id"] for bottle in call(giver, "GET", f"/bottles?limit={BOTTLES}")["items"]]
    for bottle in ids:
        send = timed if bottle == ids[-1] else call
        send(giver, "POST", f"/bottles/{bottle}/handover", {"to": name})
    assert call(giver, "GET", "/bottles")["items"] == []
    return ids


server = start()
try:
    manager = log_in("manager")
    for name in ["ann", "bo"]:
        call(manager, "POST", "/reps", {"name": name, "password": PASSWORD})
    ann, bo = log_in("ann"), log_in("bo")
    wines, restaurants = add_catalog(manager)
    fill_bag(manager, ann, wines, restaurants)
    booked = call(ann, "POST", f"/restaurants/{restaurants[-1]}/visits")
    summary = call(manager, "GET", "/summary")

    bos = call(bo, "POST", f"/restaurants/{restaurants[-2]}/visits")
    time.sleep(0.01)  # so that both bookings are earlier than any handover
    handed = hand_over_bag(ann, "bo")
    assert len(handed) == BOTTLES
    server.kill()
    server.wait()
    server = start()
    assert timed(manager, "GET", "/summary") == summary

    board = timed(bo, "POST", "/calls", {"count": CALLS})["visits"]
    assert [[item["source"] for item in visit["lineup"]] for visit in board] == [["open"] * 8] * CALLS

    # Ann needs a bottle now, but didn't when she booked, and Bo has no room for it.
    openings, label = f"/visits/{booked['id']}/bottles", {"wine": wines[0], "year": 2000}
    late = call(ann, "POST", openings, {**label, "at": booked["booked_at"]}, expected=[409])
    assert late["error"] == "not_needed"
    extra = call(ann, "POST", openings, label)["id"]
    assert call(ann, "POST", f"/bottles/{extra}/handover", {"to": "bo"}, expected=[409])["error"] == "bag_full"

    # The bottles were Ann's at that time, so only she can use them then, once they're handed back.
    then = {"ml": 1, "at": bos["booked_at"]}
    pour, discard = {"bottle": handed[-1], **then}, {"reason": "spilled", **then}
    discards = f"/bottles/{handed[-1]}/discards"
    assert call(bo, "POST", f"/visits/{bos['id']}/pours", pour, expected=[400])["error"] == "bad_time"
    assert call(bo, "POST", discards, discard, expected=[400])["error"] == "bad_time"

    call(ann, "POST", f"/bottles/{extra}/discards", {"reason": "leftover"})
    assert hand_over_bag(bo, "ann") == handed
    timed(ann, "POST", f"/visits/{booked['id']}/pours", pour)
    timed(ann, "POST", discards, discard)
finally:
    server.kill()
