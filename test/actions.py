"""What the scripts do through the API to set things up. Every post is at UTC-4."""
from serving import ADMIN, call

MAX_BATCH = 10_000


def add_account(name, role):
    """Returns its id."""
    return call(ADMIN, "/accounts", {"name": name, "role": role}, 201)["id"]


def replace_token(account):
    """Returns the new one."""
    return call(ADMIN, f"/accounts/{account}/token", {}, 201)["token"]


def add_hydrologist(name):
    """Returns their token."""
    return replace_token(add_account(name, "hydrologist"))


def add_post(token, name):
    """Returns its id."""
    return call(token, "/posts", {"name": name, "utc_offset_minutes": -240}, 201)["id"]


def calibrate(token, post, kind, day, **terms):
    """Proposes and approves a calibration from the start of that day."""
    body = {"kind": kind, "starts_at": f"{day}T00:00:00-04:00", **terms}
    proposal = call(token, f"/posts/{post}/calibrations", body, 201)
    call(token, f"/calibrations/{proposal['id']}/approve", {})


def reading(day, time, height):
    return {"at": f"{day}T{time}-04:00", "height_m": height}


def send_readings(token, post, readings):
    """Sends them in as few batches as the limit allows."""
    for start in range(0, len(readings), MAX_BATCH):
        call(token, f"/posts/{post}/readings", {"readings": readings[start : start + MAX_BATCH]})
