#!/usr/bin/env python3
"""Fills the built server with a large school, and checks its board against a plain model."""
import datetime
import http.client
import json
import os
import random
import re
import subprocess
import tempfile
import time
from concurrent.futures import ThreadPoolExecutor

FAMILIES, CHILDREN_EACH, OUTINGS_EACH = 20, 10, 100
BOATS = ["Optimist", "Topper", "Pico"]
PASSWORD = "a-long-password"


def post(export, cookie, **arguments):
    connection = http.client.HTTPConnection("127.0.0.1", int(os.environ["PORT"]), timeout=30)
    headers = {"content-type": "application/json", "origin": os.environ["URL"], "cookie": cookie}
    connection.request("POST", f"/_calls/{export}", json.dumps(arguments), headers)
    reply = connection.getresponse()
    body = reply.read()
    connection.close()
    assert reply.status == 200, (export, reply.status, body)
    return reply, json.loads(body)


def call(export, cookie, **arguments):
    return post(export, cookie, **arguments)[1]


def sign_in(email):
    reply, _ = post("account/sign_in", "", email=email, password=PASSWORD)
    return "; ".join(line.split(";")[0] for line in reply.headers.get_all("set-cookie"))


def wait_for_log(pattern, position=0):
    for _ in range(600):
        with open("server.log") as log:
            found = re.findall(pattern, log.read())
        if len(found) > position:
            return found[position]
        time.sleep(0.05)
    raise TimeoutError(pattern)


def add_family(admin, number):
    email = f"parent{number}@example.com"
    call("people/invite", admin, name=f"Parent {number}", email=email, role="parent")
    code = wait_for_log(r"/reset#([\w.-]+)", number)
    call("reset/set_password", "", code=code, password=PASSWORD)
    parent = sign_in(email)
    return [add_child(admin, parent, f"Child {number}.{i}") for i in range(CHILDREN_EACH)]


def add_child(admin, parent, name):
    limit, boat, skill = random.randint(5, 25), random.choice(BOATS), random.randint(3, 25)
    child_id = call("children/register", parent, name=name, limit=limit)
    call("roll/enroll", admin, id=child_id, seen={"name": name, "enrollment": "waiting"}, boat=boat)
    outings = [random_outing(number, skill) for number in range(OUTINGS_EACH)]
    return {"id": child_id, "limit": limit, "boat": boat, "outings": outings}


def random_outing(number, skill):
    return {
        "day": str(datetime.date(2020, 1, 1) + datetime.timedelta(weeks=number)),
        "boat": random.choice(BOATS),
        "wind": random.randint(0, skill),
        "outcome": random.choice(["unaided", "helped"]),
        "note": "Sailed a triangle, and practiced tacking on the whistle.",
    }


def log_outings(admin, child):
    for report in child["outings"]:
        call("outings/log", admin, child_id=child["id"], known_that_day=[], report=report)


def expected_placing(child, wind):
    if wind > child["limit"]:
        return "ashore"
    in_boat = [outing for outing in child["outings"] if outing["boat"] == child["boat"]]
    proven = [it for it in in_boat if it["outcome"] == "unaided" and it["wind"] >= wind]
    return "alone" if len(proven) >= 2 else "with_instructor"


def expected_alert(child, wind):
    placing = expected_placing(child, wind)
    if placing == "ashore":
        return "over_limit"
    return "needs_instructor" if placing == "with_instructor" and not child["escort"] else None


def timed(what, export, cookie, **arguments):
    started = time.monotonic()
    result = call(export, cookie, **arguments)
    print(f"{what} took {(time.monotonic() - started) * 1000:.0f} ms.")
    return result


def check_board(admin, children, wind):
    readings = call("sailors/overview", admin)["today"]["readings"]
    call("readings/enter", admin, replacing=readings[0] if readings else None, wind=wind)
    sailors = timed(f"The board for {wind} knots", "sailors/overview", admin)["sailors"]
    placings = {sailor["id"]: sailor["verdict"]["placing"] for sailor in sailors}
    assert placings == {child["id"]: expected_placing(child, wind) for child in children}
    alerts = {it["id"]: it["afloat"].get("alert") for it in sailors if "afloat" in it}
    assert alerts == {it["id"]: expected_alert(it, wind) for it in children if "escort" in it}


def launch_everyone(admin, children):
    admin_id = call("trips/escorts", admin)[0]["id"]
    for group, escort in [(children[:6], admin_id), (children[6:], None)]:
        ids = [child["id"] for child in group]
        timed(f"Launching {len(ids)}", "trips/launch", admin, child_ids=ids, escort=escort)
        for child in group:
            child["escort"] = escort


def stint_of(sailor):
    trip_id, times_put_back = sailor["afloat"]["trip_id"], sailor["afloat"]["times_put_back"]
    return {"child_id": sailor["id"], "trip_id": trip_id, "times_put_back": times_put_back}


def land_and_put_back_everyone(admin):
    sailors = call("sailors/overview", admin)["sailors"]
    trips = [stint_of(it) for it in sailors]
    call("trips/land", admin, shown=trips)
    waiting = call("landed/waiting", admin)
    shown = [{"trip": it["key"], "landing_id": it["landing_id"]} for it in waiting]
    timed(f"Putting back {len(shown)}", "put_back/still_afloat", admin, shown=shown)
    assert timed(f"Skipping {len(trips)} old ticks", "trips/land", admin, shown=trips) == []
    for sailor in sailors:
        sailor["afloat"]["times_put_back"] += 1
    assert call("sailors/overview", admin)["sailors"] == sailors
    assert call("landed/waiting", admin) == []


def land_and_log_everyone(admin, children, wind):
    sailors = call("sailors/overview", admin)["sailors"]
    trips = [stint_of(it) for it in sailors]
    assert timed(f"Landing {len(trips)}", "trips/land", admin, shown=trips) == trips
    waiting = timed("Listing their trips", "landed/waiting", admin)
    reports = [{"trip": it["key"], "known_that_day": [], "outcome": "unaided"} for it in waiting]
    timed("Logging them", "landed/log", admin, wind=wind, reports=reports)
    for child in children:
        del child["escort"]
        child["outings"].append({"boat": child["boat"], "wind": wind, "outcome": "unaided"})


def run_school():
    wait_for_log("listening on")
    admin = sign_in("admin@example.com")
    for boat in BOATS:
        call("school/add_boat", admin, boat=boat)
    children = [child for number in range(FAMILIES) for child in add_family(admin, number)]
    with ThreadPoolExecutor(8) as pool:
        list(pool.map(lambda child: log_outings(admin, child), children))
    check_board(admin, children, 0)
    launch_everyone(admin, children)
    for wind in [0, 8, 14, 20, 60]:
        check_board(admin, children, wind)
    land_and_put_back_everyone(admin)
    land_and_log_everyone(admin, children, 14)
    check_board(admin, children, 14)


def main():
    random.seed(1)
    settings = {"ADMIN_EMAIL": "admin@example.com", "ADMIN_PASSWORD": PASSWORD, "SMTP": "log"}
    with tempfile.TemporaryDirectory() as folder:
        os.chdir(folder)
        with open("server.log", "w") as log:
            program, environment = os.environ["PROGRAM"], os.environ | settings
            server = subprocess.Popen([program], env=environment, stdout=log, stderr=log)
        try:
            run_school()
        finally:
            server.terminate()
            server.wait()


main()
