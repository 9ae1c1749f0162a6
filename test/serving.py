"""What the scripts share. Each runs the built program beside an empty database."""
import json
import os
import subprocess
import time
import urllib.error
import urllib.request
from datetime import date, timedelta

ADMIN = "an admin token for this script"
FIRST, LAST = date(1902, 1, 1), date(2024, 12, 31)


def send(token, path, body=None):
    """Returns the reply's status and body."""
    request = urllib.request.Request(
        os.environ["URL"] + path,
        data=None if body is None else json.dumps(body).encode(),
        headers={"authorization": f"Bearer {token}", "content-type": "application/json"},
    )
    began = time.monotonic()
    try:
        reply = urllib.request.urlopen(request, timeout=120)
    except urllib.error.HTTPError as refusal:
        reply = refusal
    text = reply.read()
    if (took := time.monotonic() - began) > 0.1 and "/readings" not in path:
        print(f"{took:5.1f} s {len(text):>11,} bytes  {path}", flush=True)
    return reply.status, text


def call(token, path, body=None, status=200):
    answered, text = send(token, path, body)
    assert answered == status, (path, answered, text[:300])
    return json.loads(text or "null")


def wait_until_up():
    for _ in range(600):
        try:
            return urllib.request.urlopen(os.environ["URL"] + "/healthz", timeout=5)
        except OSError:
            time.sleep(0.1)
    raise SystemExit("the server didn't start")


def calibrate(token, kind, day, post=1, **terms):
    body = {"kind": kind, "starts_at": f"{day}T00:00:00-04:00", **terms}
    proposal = call(token, f"/posts/{post}/calibrations", body, 201)
    call(token, f"/calibrations/{proposal['id']}/approve", {})


def add_hydrologist(name):
    """Returns their token."""
    account = call(ADMIN, "/accounts", {"name": name, "role": "hydrologist"}, 201)
    return call(ADMIN, f"/accounts/{account['id']}/token", {}, 201)["token"]


def run(check):
    with open("server.log", "w") as log:
        server = subprocess.Popen(
            [os.environ["PROGRAM"]], env={**os.environ, "ADMIN_TOKEN": ADMIN}, stderr=log
        )
    try:
        wait_until_up()
        check()
    except BaseException:
        print("".join(line for line in open("server.log") if "audit:" not in line)[-3000:])
        raise
    finally:
        server.terminate()
        server.wait()


def add_post(token, name):
    """Returns the id of a new post that has a zero, a table and an interpolation."""
    post = call(token, "/posts", {"name": name, "utc_offset_minutes": -240}, 201)["id"]
    calibrate(token, "zero", FIRST, post, level_m=10)
    points = [{"level_m": 10, "flow_m3s": 0}, {"level_m": 20, "flow_m3s": 10_000}]
    calibrate(token, "table", FIRST, post, points=points)
    calibrate(token, "interpolation", FIRST, post, max_gap_hours=48)
    return post


def add_long_record(token, name):
    """Returns the id of a new post that was read twice a day from 1902 to 2024."""
    post = add_post(token, name)
    readings = [
        {"at": f"{FIRST + timedelta(day)}T{hour}:00:00-04:00", "height_m": 2 + day % 5}
        for day in range((LAST - FIRST).days + 1)
        for hour in ["07", "17"]
    ]
    for start in range(0, len(readings), 10_000):
        call(token, f"/posts/{post}/readings", {"readings": readings[start : start + 10_000]})
    return post


def revise_long_record(token, post):
    revision = {"from": str(FIRST), "to": str(LAST), "reason": "the whole record"}
    assert call(token, f"/posts/{post}/revisions", revision, 201)["changed_days"] == 44_926
