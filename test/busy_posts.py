#!/usr/bin/env python3
"""Revises a long record six times, while twenty other posts publish a day each second."""
import threading
from concurrent.futures import ThreadPoolExecutor
from datetime import timedelta

from serving import FIRST, add_hydrologist, add_long_record, add_post, calibrate, call, revise_long_record, run


def publish_day(token, post, day):
    call(token, f"/posts/{post}/readings", {"readings": [{"at": f"{day}T07:00:00-04:00", "height_m": 5}]})
    call(token, f"/posts/{post}/revisions", {"from": str(day), "to": str(day), "reason": "routine"}, 201)


def check():
    ana = add_hydrologist("ana")
    manaus = add_long_record(ana, "Manaus")
    others = [add_post(ana, f"Post {n}") for n in range(20)]
    done = threading.Event()

    def take_turns():
        turn = 0
        while not done.wait(1):
            publish_day(ana, others[turn % 20], FIRST + timedelta(7 * (turn // 20)))
            turn += 1
        return turn

    with ThreadPoolExecutor(1) as pool:
        turns = pool.submit(take_turns)
        try:
            for centimetres in range(1001, 1007):
                calibrate(ana, "zero", FIRST, manaus, level_m=centimetres / 100)
                revise_long_record(ana, manaus)
        finally:
            done.set()
        assert turns.result() > 0


run(check)
