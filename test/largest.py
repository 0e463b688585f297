#!/usr/bin/env python3
"""Runs the built server at its limits, times its heaviest requests, and kills and restarts it."""
import http.client
import json
import os
import subprocess
import threading
import time
from concurrent.futures import ThreadPoolExecutor

WINES, VINTAGES, RESTAURANTS, WINES_EACH, BOTTLES, CALLS = 500, 20, 5000, 30, 200, 8
AREAS = [f"{'É' * 99}{i:02}" for i in range(50)]
HOURS = [
    {"day": day, "from": start, "to": end}
    for day in ["mon", "tue", "wed", "thu", "fri", "sat", "sun"]
    for start, end in [("00:00", "12:00"), ("12:00", "24:00")]
]
PASSWORD = "a long password"
local = threading.local()


def start():
    settings = {**os.environ, "MANAGER_NAME": "manager", "MANAGER_PASSWORD": PASSWORD}
    with open("server.log", "a") as log:
        server = subprocess.Popen([os.environ["PROGRAM"]], env=settings, stdout=subprocess.PIPE, stderr=log)
    assert server.stdout.readline(), "the server didn't start"
    local.connection = None
    return server


def call(token, method, path, body=None, expected=(200, 201)):
    if not getattr(local, "connection", None):
        local.connection = http.client.HTTPConnection("127.0.0.1", int(os.environ["PORT"]), timeout=60)
    headers = {"content-type": "application/json"}
    if token:
        headers["authorization"] = f"Bearer {token}"
    local.connection.request(method, path, None if body is None else json.dumps(body), headers)
    reply = local.connection.getresponse()
    text = reply.read()
    assert reply.status in expected, (method, path, reply.status, text)
    return json.loads(text) if text else None


def timed(token, method, path, body=None):
    began = time.monotonic()
    reply = call(token, method, path, body)
    print(f"{method} {path}: {time.monotonic() - began:.3f} s")
    return reply


def log_in(name):
    return call(None, "POST", "/login", {"name": name, "password": PASSWORD})["token"]


def without_times(board):
    """A call's expected time moves on with the clock."""
    return {**board, "visits": [{**visit, "expected_at": None} for visit in board["visits"]]}


def add_catalog(manager):
    """Every restaurant wants the same wines, so that each open bottle matches all of them."""
    vintages = [{"year": 2000 + i, "bottle_cost": 10_000_000} for i in range(VINTAGES)]

    def wine(i):
        return {"name": f"{i:0200}", "keeps_hours": 8760, "bottle_ml": 3000, "vintages": vintages}

    def restaurant(i):
        place = {"address": "a" * 500, "area": AREAS[i % len(AREAS)], "hours": HOURS}
        return {"name": f"{i:0200}", "wines": wines[:WINES_EACH], "lineup_size": 8, **place}

    with ThreadPoolExecutor(16) as pool:
        wines = list(pool.map(lambda i: call(manager, "POST", "/wines", wine(i))["id"], range(WINES)))
        restaurants = list(
            pool.map(lambda i: call(manager, "POST", "/restaurants", restaurant(i))["id"], range(RESTAURANTS))
        )
    call(manager, "POST", "/wines", wine(WINES), expected=[409])
    call(manager, "POST", "/restaurants", restaurant(RESTAURANTS), expected=[409])
    return wines, restaurants


def fill_bag(manager, rep, wines, restaurants):
    """A restaurant declines each bottle's vintage in turn, so the next has to be opened for it."""
    for i in range(BOTTLES):
        wine, restaurant = wines[i % WINES_EACH], restaurants[i % WINES_EACH]
        label = {"wine": wine, "year": 2000 + i // WINES_EACH}
        call(manager, "PATCH", f"/restaurants/{restaurant}", {"wines": [wine]})
        visit = "/visits/" + call(rep, "POST", f"/restaurants/{restaurant}/visits")["id"]
        bottle = call(rep, "POST", f"{visit}/bottles", label)["id"]
        call(rep, "POST", f"{visit}/pours", {"bottle": bottle, "ml": 60})
        call(rep, "POST", f"{visit}/report", {"declined": [label], "note": "n" * 4000})


def pour_out_of_turn(rep, visits, wine):
    """Every visit but the first gets 100 pours, and the first is canceled and replaced."""
    paths = [f"/visits/{visit['id']}" for visit in visits]
    bottle = call(rep, "POST", f"{paths[-1]}/bottles", {"wine": wine, "year": 2000})["id"]
    with ThreadPoolExecutor(16) as pool:
        list(pool.map(lambda path: call(rep, "POST", f"{path}/pours", {"bottle": bottle, "ml": 1}), paths[1:] * 100))
    ids = [visit["id"] for visit in visits]
    assert [visit["id"] for visit in timed(rep, "GET", "/calls")["visits"]] == ids[1:] + ids[:1]

    call(rep, "POST", f"{paths[0]}/cancel", expected=[204])
    board = timed(rep, "POST", "/calls", {"count": CALLS})["visits"]
    assert [visit["id"] for visit in board[:-1]] == ids[1:]


def add_history(rep, wines, restaurants):
    """Each restaurant orders or declines every vintage of its wines, and is then due a follow-up."""
    labels = [{"wine": wine, "year": 2000 + i} for wine in wines[:WINES_EACH] for i in range(VINTAGES)]

    def decide(restaurant):
        for first in range(0, len(labels), 200):
            visit = "/visits/" + call(rep, "POST", f"/restaurants/{restaurant}/visits")["id"]
            orders = [{**label, "bottles": 1, "amount": 1} for label in labels[first : first + 100]]
            report = {"orders": orders, "declined": labels[first + 100 : first + 200]}
            while True:  # A slow machine may not get to the report until its follow-up is past.
                report["follow_up_at"] = time.strftime("%FT%TZ", time.gmtime(time.time() + 2))
                reply = call(rep, "POST", f"{visit}/report", report, expected=[200, 400])
                if reply.get("error") != "bad_time":
                    break
            assert reply.get("status") == "reported", reply

    with ThreadPoolExecutor(CALLS) as pool:
        list(pool.map(decide, restaurants))
    time.sleep(2)
    local.connection = None  # The server may have closed it while it was idle.


def record_late_and_close(manager, rep, wines, restaurant):
    """A restaurant tastes 100 vintages, 100 times each, and declines them all once they're off sale."""
    path = f"/restaurants/{restaurant}"
    labels = [{"wine": wine, "year": 2000 + i} for wine in wines for i in range(VINTAGES)]
    call(manager, "PATCH", path, {"wines": wines})
    pool = ThreadPoolExecutor(16)
    for label in labels:
        send = timed if label == labels[-1] else call
        booked = call(rep, "POST", f"{path}/visits")
        visit, late = f"/visits/{booked['id']}", {"at": booked["booked_at"]}
        bottle = send(rep, "POST", f"{visit}/bottles", {**label, **late})["id"]
        list(pool.map(lambda _: call(rep, "POST", f"{visit}/pours", {"bottle": bottle, "ml": 1}), range(100)))
        send(rep, "POST", f"/bottles/{bottle}/discards", {"reason": "spilled", **late})
        call(rep, "POST", f"{visit}/report", {})

    for wine in wines:
        call(manager, "PATCH", f"/wines/{wine}", {"vintages": []})
    visit = "/visits/" + call(rep, "POST", f"{path}/visits")["id"]
    timed(rep, "POST", f"{visit}/report", {"declined": labels})

    visit = "/visits/" + call(rep, "POST", f"{path}/visits")["id"]
    assert timed(manager, "PATCH", path, {"is_active": False})["declined"][-100:] == labels
    assert call(rep, "GET", visit)["status"] == "canceled"


def main():
    unmanaged = subprocess.run([os.environ["PROGRAM"]], capture_output=True, timeout=60)
    assert unmanaged.returncode == 1 and b"MANAGER_NAME" in unmanaged.stderr, unmanaged

    server = start()
    try:
        manager = log_in("manager")
        for name in ["ann", "bo", "cy"]:
            rep = call(manager, "POST", "/reps", {"name": name, "password": PASSWORD})["id"]
            assert timed(manager, "PUT", f"/reps/{rep}/areas", {"areas": AREAS})["areas"] == AREAS
        ann, bo = log_in("ann"), log_in("bo")
        wines, restaurants = add_catalog(manager)
        fill_bag(manager, ann, wines, restaurants)

        full_bag = timed(ann, "POST", "/calls", {"count": CALLS})["visits"]
        assert [[item["source"] for item in visit["lineup"]] for visit in full_bag] == [["open"] * 8] * CALLS
        empty_bag = timed(bo, "POST", "/calls", {"count": CALLS})["visits"]
        assert len(empty_bag) == CALLS

        labels = [{"wine": wines[i // 2], "year": 2000 + i % 2} for i in range(200)]
        orders = [{**label, "bottles": 100_000, "amount": 10_000_000} for label in labels[:100]]
        timed(ann, "POST", f"/visits/{full_bag[0]['id']}/report", {"orders": orders, "declined": labels[100:]})
        for path in ["/reps", "/wines", "/restaurants", "/visits", "/bottles", "/follow-ups"]:
            timed(manager, "GET", f"{path}?limit=200")
        board, summary = timed(ann, "GET", "/calls"), timed(manager, "GET", "/summary")
        assert summary["total"]["poured_ml"] == BOTTLES * 60
        assert summary["total"]["sample_cost_per_sale"] == BOTTLES * 10_000_000

        server.kill()
        server.wait()
        server = start()
        assert without_times(call(ann, "GET", "/calls")) == without_times(board)
        assert call(manager, "GET", "/summary") == summary

        pour_out_of_turn(log_in("bo"), empty_bag, wines[0])

        booked = call(manager, "GET", "/visits?status=booked")["items"]
        add_history(log_in("cy"), wines, set(restaurants) - {visit["restaurant"]["id"] for visit in booked})
        assert len(timed(log_in("cy"), "POST", "/calls", {})["visits"]) == 3
        assert len(timed(log_in("cy"), "GET", "/calls")["visits"]) == 3

        booked = {visit["restaurant"]["id"] for visit in call(manager, "GET", "/visits?status=booked")["items"]}
        record_late_and_close(manager, log_in("cy"), wines[-5:], min(set(restaurants) - booked))

        server.terminate()
        assert server.wait(20) == 0, "the server didn't stop cleanly"
    finally:
        server.kill()


if __name__ == "__main__":
    main()
