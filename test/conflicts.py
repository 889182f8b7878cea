#!/usr/bin/env python3
"""Runs the built server on links that contradict each other, up to too many to check in full."""
import itertools
import json
import random

from glossary import call, link, run, save, sense, translate


def lattice(rng, width, leaves):
    """Thousands of ways lead to a hub, with every verdict, and each goes on to all of its words."""
    source, hub = sense("de", "woven"), sense("en")
    layers = [[source]] + [[sense("en") for _ in range(width)] for _ in range(3)] + [[hub]]
    for near, far in zip(layers, layers[1:]):
        for a, b in itertools.product(near, far):
            relation = rng.choice(["equal"] * 6 + ["broader", "narrower"])
            link(a, b, relation, rng.choice(["approved"] * 4 + ["pending"]))
    for _ in range(leaves):
        link(hub, sense("es"))
    return source


def web(rng, size, count):
    """Mostly equals, so that nearly every route that drifts is crossed by one that doesn't."""
    ids = [sense("fr") for _ in range(size)]
    for a, b in rng.sample(list(itertools.combinations(ids, 2)), count):
        relation = rng.choice(["equal"] * 16 + ["broader", "narrower"])
        link(a, b, relation, rng.choice(["approved"] * 4 + ["pending"]))
    return ids[0]


def check():
    webs = [web(random.Random(seed), 200, 900) for seed in range(4)]
    sources = [lattice(random.Random(width), width, 19_000) for width in [6, 8, 12, 16, 20]]
    save()

    for source in webs:
        assert translate("web", source, "to=fr&max_links=8&include_pending=true")["total"] == 199

    query = "to=es&max_links=8&include_pending=true"
    assert translate("lattice", sources[-1], query, may_be_cut_short=True)["total"] == 19_000

    status, body = call(f"/translations?from=de&term=woven&{query}")
    assert status == 200, body
    items = json.loads(body)["items"]
    assert [item["is_conflict_check_cut_short"] for item in items] == [True] * 5
    # It still finds the conflicts that a plain search comes to.
    assert [word["verdict"] for item in items for word in item["candidates"]] == ["disputed"] * 100


run(check)
