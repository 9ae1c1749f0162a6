#!/usr/bin/env python3
"""Replaces a token while its owner revises a long record. Whichever wins, nothing is saved after
the admin's reply."""
import time
from concurrent.futures import ThreadPoolExecutor

from actions import add_account, add_hydrologist, replace_token
from serving import call, run, send
from since_1902 import WHOLE_RECORD, add_long_record, revise_long_record, survey_zero


def check():
    ana = add_hydrologist("ana")
    post = add_long_record(ana, "Manaus")
    revise_long_record(ana, post)
    survey_zero(ana, post, 10.01)

    bia_account = add_account("bia", "hydrologist")
    bia = replace_token(bia_account)
    revisions = f"/posts/{post}/revisions"
    with ThreadPoolExecutor(1) as pool:
        reply = pool.submit(send, bia, revisions, WHOLE_RECORD)
        time.sleep(0.2)  # The revision takes about a second, so it's usually under way by now.
        replace_token(bia_account)
        seen = call(ana, revisions)["items"]

    # Either her revision was saved before the token ended, or it was refused.
    status, _ = reply.result()
    assert (status, len(seen)) in [(201, 2), (401, 1)]
    assert call(ana, revisions)["items"] == seen


run(check)
