"""Runs the built program beside an empty database for a script, and sends it requests."""
import json
import os
import subprocess
import time
import urllib.error
import urllib.request

ADMIN = "an admin token for this script"


def send(token, path, body=None):
    """Returns the reply's status and body."""
    request = urllib.request.Request(
        os.environ["URL"] + path,
        data=None if body is None else json.dumps(body).encode(),
        headers={"authorization": f"Bearer {token}", "content-type": "application/json"},
    )
    began = time.monotonic()
    try:
        reply = urllib.request.urlopen(request, timeout=120)
    except urllib.error.HTTPError as refusal:
        reply = refusal
    text = reply.read()
    if (took := time.monotonic() - began) > 0.1 and "/readings" not in path:
        print(f"{took:5.1f} s {len(text):>11,} bytes  {path}", flush=True)
    return reply.status, text


def call(token, path, body=None, status=200):
    answered, text = send(token, path, body)
    assert answered == status, (path, answered, text[:300])
    return json.loads(text or "null")


def wait_until_up():
    for _ in range(600):
        try:
            return urllib.request.urlopen(os.environ["URL"] + "/healthz", timeout=5)
        except OSError:
            time.sleep(0.1)
    raise SystemExit("the server didn't start")


def run(check):
    with open("server.log", "w") as log:
        server = subprocess.Popen(
            [os.environ["PROGRAM"]], env={**os.environ, "ADMIN_TOKEN": ADMIN}, stderr=log
        )
    try:
        wait_until_up()
        check()
    except BaseException:
        print("".join(line for line in open("server.log") if "audit:" not in line)[-3000:])
        raise
    finally:
        server.terminate()
        server.wait()
