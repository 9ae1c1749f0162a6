#!/usr/bin/env python3
"""Publishes twelve long records two at a time, and then revises them four at a time."""
import time
from concurrent.futures import ThreadPoolExecutor

from serving import ADMIN, FIRST, LAST, add_hydrologist, add_long_record, calibrate, call, revise_long_record, run, send


def check():
    ana = add_hydrologist("ana")
    posts = [add_long_record(ana, f"Post {n}") for n in range(12)]
    with ThreadPoolExecutor(2) as pool:
        list(pool.map(lambda post: revise_long_record(ana, post), posts))

    for post in posts:
        calibrate(ana, "zero", FIRST, post, level_m=10.01)
    with ThreadPoolExecutor(4) as pool:
        list(pool.map(lambda post: revise_long_record(ana, post), posts))

    # A token is replaced during a revision. Whichever wins, nothing is saved after the admin's reply.
    bia = add_hydrologist("bia")
    calibrate(ana, "zero", FIRST, posts[0], level_m=10.02)
    with ThreadPoolExecutor(1) as pool:
        revision = {"from": str(FIRST), "to": str(LAST), "reason": "a last one"}
        reply = pool.submit(send, bia, f"/posts/{posts[0]}/revisions", revision)
        time.sleep(0.2)
        call(ADMIN, "/accounts/3/token", {}, 201)
        seen = call(ana, f"/posts/{posts[0]}/revisions")["items"]
    assert (reply.result()[0], len(seen)) in [(201, 3), (401, 2)]
    assert call(ana, f"/posts/{posts[0]}/revisions")["items"] == seen


run(check)
