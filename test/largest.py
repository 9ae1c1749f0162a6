#!/usr/bin/env python3
"""Runs the largest requests that the limits allow through the built program, and times them.

The record at Manaus is slow to import, so its checks share it, and each starts where the last ended.
"""
from concurrent.futures import ThreadPoolExecutor
from datetime import date, timedelta

from actions import MAX_BATCH, add_hydrologist, add_post, calibrate, reading, send_readings
from serving import call, run

# As many days as one request may cover, with as many readings.
DAYS, READINGS_A_DAY = 50_000, 10
FIRST = date(1880, 1, 1)
LAST = FIRST + timedelta(DAYS - 1)
DAY_BEFORE, DAY_AFTER = FIRST - timedelta(1), LAST + timedelta(1)
RANGE = f"from={FIRST}&to={LAST}"


def read_all(ana, post, route, more="", status=200):
    return call(ana, f"/posts/{post}/{route}?{RANGE}{more}", status=status)


def revise(ana, post, first=FIRST, last=LAST, status=201, **options):
    revision = {"from": str(first), "to": str(last), "reason": "the whole record", **options}
    return call(ana, f"/posts/{post}/revisions", revision, status)


def batch(number):
    """The river is 5 m up the gauge, and 9 m on every other day, which makes the most floods."""
    days = range(number * MAX_BATCH // READINGS_A_DAY, (number + 1) * MAX_BATCH // READINGS_A_DAY)
    return {
        "readings": [
            reading(FIRST + timedelta(day), f"{2 * n:02}:00:00", 5 + day % 2 * 4)
            for day in days
            for n in range(READINGS_A_DAY)
        ]
    }


def add_post_with_largest_tables(ana):
    post = add_post(ana, "Manaus")
    calibrate(ana, post, "zero", FIRST, level_m=10)
    calibrate(ana, post, "flood_level", FIRST, level_m=18)
    points = [{"level_m": n / 10, "flow_m3s": n * 1000} for n in range(1000)]
    for year in range(FIRST.year, LAST.year + 1):
        calibrate(ana, post, "table", date(year, 1, 1), points=points)
    return post


def the_largest_batches_are_imported_once(ana, post):
    with ThreadPoolExecutor(4) as pool:
        numbers = range(DAYS * READINGS_A_DAY // MAX_BATCH)
        receipts = pool.map(lambda n: call(ana, f"/posts/{post}/readings", batch(n)), numbers)
        assert all(receipt["added"] == MAX_BATCH for receipt in receipts)
    assert call(ana, f"/posts/{post}/readings", batch(0)) == {"added": 0, "repeated": MAX_BATCH}


def long_lists_come_a_page_at_a_time(ana, post):
    assert len(read_all(ana, post, "readings")["items"]) == 1000
    assert len(read_all(ana, post, "conversions")["items"]) == 1000
    assert len(call(ana, f"/posts/{post}/calibrations")["items"]) == 100


def every_day_and_flood_is_worked_out_and_published(ana, post):
    """Returns the days of this first revision."""
    days = read_all(ana, post, "daily")["days"]
    assert [day["flow_m3s"] for day in days] == [150_000, 190_000] * (DAYS // 2)
    assert [day["rise_m"] for day in days] == [None, 4] + [-4, 4] * (DAYS // 2 - 1)
    floods = read_all(ana, post, "floods")["floods"]
    assert [flood["peak_may_be_higher"] for flood in floods] == [False] * (DAYS // 2 - 1) + [True]

    assert revise(ana, post)["changed_days"] == DAYS
    assert read_all(ana, post, "published/floods")["floods"] == floods
    return days


def a_new_zero_revises_every_day_and_leaves_the_first_revision(ana, post, first_issued):
    calibrate(ana, post, "zero", FIRST, level_m=10.1)
    review = read_all(ana, post, "comparison")
    assert [change["after"]["flow_m3s"] for change in review["changes"]] == [151_000, 191_000] * (DAYS // 2)
    revise(ana, post, fingerprint=review["fingerprint"])
    assert call(ana, f"/posts/{post}/revisions/2")["changes"] == review["changes"]
    assert read_all(ana, post, "published", "&revision=1")["days"] == first_issued


def neighbours_are_checked_outside_the_limits(ana, post):
    neighbours = [DAY_BEFORE, DAY_AFTER]
    calibrate(ana, post, "zero", DAY_BEFORE, level_m=10.1)
    for day in neighbours:
        send_readings(ana, post, [reading(day, "07:00:00", 5)])
        revise(ana, post, day, day)

    for day in [DAY_BEFORE, FIRST]:
        calibrate(ana, post, "zero", day, level_m=10.2)
    refusal = revise(ana, post, status=409)
    assert refusal["code"] == "leaves_step" and all(str(day) in refusal["error"] for day in neighbours)
    assert revise(ana, post, allow_step=True) == {"number": 5, "changed_days": DAYS, "step_allowed": True}


def every_day_is_weighted(ana, post):
    """The first and last days are covered by readings beyond the limit of 500,000."""
    calibrate(ana, post, "interpolation", FIRST, max_gap_hours=720)
    review = read_all(ana, post, "comparison")
    weighted = [change["after"] for change in review["changes"]]
    assert [day["method"] for day in weighted] == ["weighted"] * DAYS
    assert [day["flow_m3s"] for day in weighted[:-1]] == ([157_000, 187_000] * (DAYS // 2))[:-1]
    assert read_all(ana, post, "daily")["days"] == weighted
    assert read_all(ana, post, "floods")["floods"][0]["days"] == DAYS
    assert revise(ana, post, fingerprint=review["fingerprint"], allow_step=True)["changed_days"] == DAYS


def the_first_rise_uses_a_reading_for_every_second_of_the_day_before(ana, post):
    """Those readings don't count towards the limit."""
    times = [f"{s // 3600:02}:{s // 60 % 60:02}:{s % 60:02}" for s in range(86_400)]
    send_readings(ana, post, [reading(DAY_BEFORE, time, 5) for time in times])
    assert read_all(ana, post, "daily")["days"][0]["rise_m"] == 0.5

    calibrate(ana, post, "zero", FIRST, level_m=10.3)
    assert revise(ana, post, allow_step=True)["changed_days"] == DAYS
    assert read_all(ana, post, "published")["days"][0]["rise_m"] == 0.6


def one_more_day_or_reading_is_refused(ana, post):
    call(ana, f"/posts/{post}/daily?from={FIRST}&to={DAY_AFTER}", status=400)
    send_readings(ana, post, [reading(FIRST, "08:30:00", 5)])
    assert read_all(ana, post, "daily", status=422)["code"] == "too_many_readings"


def the_longest_gaps_are_filled(ana):
    """This post's gauge is only read every 30 days."""
    post = add_post(ana, "Tefé")
    calibrate(ana, post, "zero", FIRST, level_m=10)
    calibrate(ana, post, "flood_level", FIRST, level_m=18)
    calibrate(ana, post, "interpolation", FIRST, max_gap_hours=720)
    visits = [reading(FIRST + timedelta(day), "00:00:00", 9) for day in range(0, DAYS + 30, 30)]
    send_readings(ana, post, visits)
    [flood] = read_all(ana, post, "floods")["floods"]
    assert (flood["days"], flood["filled_days"]) == (DAYS, DAYS - len(visits) + 1)


def check():
    ana = add_hydrologist("ana")
    manaus = add_post_with_largest_tables(ana)
    the_largest_batches_are_imported_once(ana, manaus)
    long_lists_come_a_page_at_a_time(ana, manaus)
    first_issued = every_day_and_flood_is_worked_out_and_published(ana, manaus)
    a_new_zero_revises_every_day_and_leaves_the_first_revision(ana, manaus, first_issued)
    neighbours_are_checked_outside_the_limits(ana, manaus)
    every_day_is_weighted(ana, manaus)
    the_first_rise_uses_a_reading_for_every_second_of_the_day_before(ana, manaus)
    one_more_day_or_reading_is_refused(ana, manaus)
    the_longest_gaps_are_filled(ana)


run(check)
