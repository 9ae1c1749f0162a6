#!/usr/bin/env python3
"""Publishes twelve long records two at a time, and then revises them four at a time."""
from concurrent.futures import ThreadPoolExecutor

from serving import FIRST, add_hydrologist, add_long_record, calibrate, revise_long_record, run


def check():
    ana = add_hydrologist("ana")
    posts = [add_long_record(ana, f"Post {n}") for n in range(12)]
    with ThreadPoolExecutor(2) as pool:
        list(pool.map(lambda post: revise_long_record(ana, post), posts))

    for post in posts:
        calibrate(ana, "zero", FIRST, post, level_m=10.01)
    with ThreadPoolExecutor(4) as pool:
        list(pool.map(lambda post: revise_long_record(ana, post), posts))


run(check)
