#!/usr/bin/env python3
"""Sends the built server the largest corrections, many at once, and beside approvals."""
import json
from concurrent.futures import ThreadPoolExecutor

from glossary import call, link, reviewer_token, run, save, sense, timed

LONGEST = {"term": "\U0001d160" * 200, "definition": "\U00020000" * 1000}


def correct(id, body):
    return call(f"/senses/{id}/correct", body)[0]


def term(id):
    return json.loads(call(f"/senses/{id}")[1])["term"]


def hub(last_status):
    id = sense("en")
    for status in ["pending"] * 19_999 + [last_status]:
        link(id, sense("fr"), status=status)
    return id


def beside_approval(pool, reviewer, link_id, id):
    """Only one goes through, and the term that's shown once the approval is answered stays."""
    correction = pool.submit(correct, id, {"term": "corrected"})
    approval = call(f"/links/{link_id}/approve", {}, reviewer)[0]
    shown = term(id)
    assert (approval, correction.result(), shown) in [(409, 200, "corrected"), (200, 409, "term")]
    assert term(id) == shown


def check():
    ends = [sense("de") for _ in range(100)]
    for id in ends:
        link(id, sense("es"), status="pending")
    pending, approved = hub("pending"), hub("approved")
    typos = [sense("it") for _ in range(100)]
    save()

    assert timed("20,000 pending links", lambda: correct(pending, LONGEST)) == 200
    assert timed("the last of them approved", lambda: correct(approved, LONGEST)) == 409
    assert (term(pending), term(approved)) == (LONGEST["term"], "term")

    reviewer = reviewer_token()
    with ThreadPoolExecutor(16) as pool:
        statuses = pool.map(lambda id: correct(id, {"term": f"term {id}"}), typos)
        assert timed("100 corrections, 16 at a time", lambda: list(statuses)) == [200] * 100
        assert [term(id) for id in typos] == [f"term {id}" for id in typos]
        for link_id, id in enumerate(ends, start=1):
            beside_approval(pool, reviewer, link_id, id)


run(check)
