#!/usr/bin/env python3
"""Revises a long record six times, while each second one of twenty other posts publishes a day."""
import threading
from concurrent.futures import ThreadPoolExecutor
from datetime import timedelta

from actions import add_hydrologist, reading, send_readings
from serving import call, run
from since_1902 import RECORD_START, add_calibrated_post, add_long_record, revise_long_record, survey_zero

# A post's readings are further apart than its interpolation of 48 hours can bridge. So a new one
# changes no day that's already published, and can't put a neighbour out of date.
BETWEEN_READINGS = timedelta(weeks=1)


def publish_day(token, post, day):
    send_readings(token, post, [reading(day, "07:00:00", 5)])
    call(token, f"/posts/{post}/revisions", {"from": str(day), "to": str(day), "reason": "routine"}, 201)


def publish_days_until(done, token, posts):
    """Goes round the posts, and returns how many days it published."""
    published = 0
    while not done.wait(1):
        rounds, position = divmod(published, len(posts))
        publish_day(token, posts[position], RECORD_START + rounds * BETWEEN_READINGS)
        published += 1
    return published


def check():
    ana = add_hydrologist("ana")
    manaus = add_long_record(ana, "Manaus")
    others = [add_calibrated_post(ana, f"Post {n}") for n in range(20)]
    done = threading.Event()

    with ThreadPoolExecutor(1) as pool:
        published = pool.submit(publish_days_until, done, ana, others)
        try:
            for centimetres in range(1001, 1007):
                survey_zero(ana, manaus, centimetres / 100)
                revise_long_record(ana, manaus)
        finally:
            done.set()
        assert published.result() > 0


run(check)
