#!/usr/bin/env python3
"""Runs the largest requests that the limits allow through the built program, and times them."""
from concurrent.futures import ThreadPoolExecutor
from datetime import date, timedelta

from actions import add_hydrologist, calibrate
from serving import call, run

DAYS, READINGS_A_DAY, BATCH = 50_000, 10, 10_000
FIRST = date(1880, 1, 1)
LAST = FIRST + timedelta(DAYS - 1)
RANGE = f"from={FIRST}&to={LAST}"


def batch(number):
    """The river is 5 m up the gauge, and 9 m on every other day, which makes the most floods."""
    days = range(number * BATCH // READINGS_A_DAY, (number + 1) * BATCH // READINGS_A_DAY)
    return {
        "readings": [
            {"at": f"{FIRST + timedelta(day)}T{2 * n:02}:00:00-04:00", "height_m": 5 + day % 2 * 4}
            for day in days
            for n in range(READINGS_A_DAY)
        ]
    }


def check():
    ana = add_hydrologist("ana")
    call(ana, "/posts", {"name": "Manaus", "utc_offset_minutes": -240}, 201)
    calibrate(ana, 1, "zero", FIRST, level_m=10)
    calibrate(ana, 1, "flood_level", FIRST, level_m=18)
    points = [{"level_m": n / 10, "flow_m3s": n * 1000} for n in range(1000)]
    for year in range(FIRST.year, LAST.year + 1):
        calibrate(ana, 1, "table", date(year, 1, 1), points=points)

    with ThreadPoolExecutor(4) as pool:
        numbers = range(DAYS * READINGS_A_DAY // BATCH)
        receipts = pool.map(lambda n: call(ana, "/posts/1/readings", batch(n)), numbers)
        assert all(receipt["added"] == BATCH for receipt in receipts)
    assert call(ana, "/posts/1/readings", batch(0)) == {"added": 0, "repeated": BATCH}
    assert len(call(ana, f"/posts/1/readings?{RANGE}")["items"]) == 1000
    assert len(call(ana, f"/posts/1/conversions?{RANGE}")["items"]) == 1000
    assert len(call(ana, "/posts/1/calibrations")["items"]) == 100

    days = call(ana, f"/posts/1/daily?{RANGE}")["days"]
    assert [day["flow_m3s"] for day in days] == [150_000, 190_000] * (DAYS // 2)
    assert [day["rise_m"] for day in days] == [None, 4] + [-4, 4] * (DAYS // 2 - 1)
    floods = call(ana, f"/posts/1/floods?{RANGE}")["floods"]
    assert [flood["peak_may_be_higher"] for flood in floods] == [False] * (DAYS // 2 - 1) + [True]

    revision = {"from": str(FIRST), "to": str(LAST), "reason": "the whole record"}
    assert call(ana, "/posts/1/revisions", revision, 201)["changed_days"] == DAYS
    assert call(ana, f"/posts/1/published/floods?{RANGE}")["floods"] == floods

    # A new survey of the zero changes every day.
    calibrate(ana, 1, "zero", FIRST, level_m=10.1)
    review = call(ana, f"/posts/1/comparison?{RANGE}")
    assert [change["after"]["flow_m3s"] for change in review["changes"]] == [151_000, 191_000] * (DAYS // 2)
    call(ana, "/posts/1/revisions", {**revision, "fingerprint": review["fingerprint"]}, 201)
    assert call(ana, "/posts/1/revisions/2")["changes"] == review["changes"]
    assert call(ana, f"/posts/1/published?{RANGE}&revision=1")["days"] == days

    # The largest revision can still be made with a published day on each side of it.
    outside = [FIRST - timedelta(1), LAST + timedelta(1)]
    calibrate(ana, 1, "zero", outside[0], level_m=10.1)
    for day in outside:
        call(ana, "/posts/1/readings", {"readings": [{"at": f"{day}T07:00:00-04:00", "height_m": 5}]})
        call(ana, "/posts/1/revisions", {**revision, "from": str(day), "to": str(day)}, 201)
    for day in [outside[0], FIRST]:
        calibrate(ana, 1, "zero", day, level_m=10.2)
    refusal = call(ana, "/posts/1/revisions", revision, 409)
    assert refusal["code"] == "leaves_step" and all(str(day) in refusal["error"] for day in outside)
    issued = call(ana, "/posts/1/revisions", {**revision, "allow_step": True}, 201)
    assert issued == {"number": 5, "changed_days": DAYS, "step_allowed": True}

    # Every day is weighted. The first and last are covered by readings beyond the limit of 500,000.
    calibrate(ana, 1, "interpolation", FIRST, max_gap_hours=720)
    review = call(ana, f"/posts/1/comparison?{RANGE}")
    weighted = [change["after"] for change in review["changes"]]
    assert [day["method"] for day in weighted] == ["weighted"] * DAYS
    assert [day["flow_m3s"] for day in weighted[:-1]] == ([157_000, 187_000] * (DAYS // 2))[:-1]
    assert call(ana, f"/posts/1/daily?{RANGE}")["days"] == weighted
    assert call(ana, f"/posts/1/floods?{RANGE}")["floods"][0]["days"] == DAYS
    reviewed = {**revision, "fingerprint": review["fingerprint"], "allow_step": True}
    assert call(ana, "/posts/1/revisions", reviewed, 201)["changed_days"] == DAYS

    # The first rise needs the day before, whose readings don't count even if there's one every second.
    seconds = [f"{outside[0]}T{s // 3600:02}:{s // 60 % 60:02}:{s % 60:02}-04:00" for s in range(86_400)]
    for start in range(0, len(seconds), BATCH):
        readings = [{"at": at, "height_m": 5} for at in seconds[start : start + BATCH]]
        call(ana, "/posts/1/readings", {"readings": readings})
    assert call(ana, f"/posts/1/daily?{RANGE}")["days"][0]["rise_m"] == 0.5
    calibrate(ana, 1, "zero", FIRST, level_m=10.3)
    assert call(ana, "/posts/1/revisions", {**revision, "allow_step": True}, 201)["changed_days"] == DAYS
    assert call(ana, f"/posts/1/published?{RANGE}")["days"][0]["rise_m"] == 0.6

    # At another post, the gauge is only read every 30 days.
    call(ana, "/posts", {"name": "Tefé", "utc_offset_minutes": -240}, 201)
    calibrate(ana, 2, "zero", FIRST, level_m=10)
    calibrate(ana, 2, "flood_level", FIRST, level_m=18)
    calibrate(ana, 2, "interpolation", FIRST, max_gap_hours=720)
    visits = [f"{FIRST + timedelta(day)}T00:00:00-04:00" for day in range(0, DAYS + 30, 30)]
    call(ana, "/posts/2/readings", {"readings": [{"at": at, "height_m": 9} for at in visits]})
    [flood] = call(ana, f"/posts/2/floods?{RANGE}")["floods"]
    assert (flood["days"], flood["filled_days"]) == (DAYS, DAYS - len(visits) + 1)

    # One more day, or one more reading, is refused.
    call(ana, f"/posts/1/daily?from={FIRST}&to={LAST + timedelta(1)}", status=400)
    call(ana, "/posts/1/readings", {"readings": [{"at": f"{FIRST}T12:30:00Z", "height_m": 5}]})
    assert call(ana, f"/posts/1/daily?{RANGE}", status=422)["code"] == "too_many_readings"


run(check)
