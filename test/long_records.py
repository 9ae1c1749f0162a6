#!/usr/bin/env python3
"""Publishes twelve long records two at a time, and then revises them four at a time."""
from concurrent.futures import ThreadPoolExecutor

from actions import add_hydrologist
from serving import run
from since_1902 import add_long_record, revise_long_record, survey_zero


def revise_all(token, posts, at_a_time):
    with ThreadPoolExecutor(at_a_time) as pool:
        list(pool.map(lambda post: revise_long_record(token, post), posts))


def check():
    ana = add_hydrologist("ana")
    posts = [add_long_record(ana, f"Post {n}") for n in range(12)]
    revise_all(ana, posts, at_a_time=2)

    for post in posts:
        survey_zero(ana, post, 10.01)
    revise_all(ana, posts, at_a_time=4)


run(check)
