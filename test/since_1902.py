"""A record as long as the one at Manaus, for the scripts that need a revision to take a while."""
from datetime import date, timedelta

from actions import add_post, calibrate, reading, send_readings
from serving import call

RECORD_START, RECORD_END, RECORD_DAYS = date(1902, 1, 1), date(2024, 12, 31), 44_926
WHOLE_RECORD = {"from": str(RECORD_START), "to": str(RECORD_END), "reason": "the whole record"}


def survey_zero(token, post, level):
    """Approves a zero from 1902. A new level changes every day of the record."""
    calibrate(token, post, "zero", RECORD_START, level_m=level)


def add_calibrated_post(token, name):
    """Returns the id of a new post that has a zero, a table and an interpolation of 48 hours."""
    post = add_post(token, name)
    survey_zero(token, post, 10)
    points = [{"level_m": 10, "flow_m3s": 0}, {"level_m": 20, "flow_m3s": 10_000}]
    calibrate(token, post, "table", RECORD_START, points=points)
    calibrate(token, post, "interpolation", RECORD_START, max_gap_hours=48)
    return post


def add_long_record(token, name):
    """Returns the id of a new post that was read twice a day from 1902 to 2024."""
    post = add_calibrated_post(token, name)
    readings = [
        reading(RECORD_START + timedelta(day), time, 2 + day % 5)
        for day in range(RECORD_DAYS)
        for time in ["07:00:00", "17:00:00"]
    ]
    send_readings(token, post, readings)
    return post


def revise_long_record(token, post):
    assert call(token, f"/posts/{post}/revisions", WHOLE_RECORD, 201)["changed_days"] == RECORD_DAYS
