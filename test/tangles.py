#!/usr/bin/env python3
"""Runs the built server on tangles whose support would take too long to count in full."""
import itertools
import json
import random

from glossary import call, link, maze, run, save, sense, translate


def tangle(rng):
    """Thousands of candidates hang from a crowd, which only a few of the source's links reach."""
    gates, size = rng.choice([1, 2, 4, 8]), rng.choice([140, 500, 2000])
    relations = ["equal", "broader", "narrower"][: rng.randint(1, 3)]
    statuses = ["approved", "pending"][: rng.randint(1, 2)]
    source, crowd = sense("de"), [sense("fr") for _ in range(size)]
    pairs = [(source, other) for other in [sense("en")] + crowd[:gates]]
    pairs += rng.sample(list(itertools.combinations(crowd, 2)), 9000)
    targets = [sense("es") for _ in range(10_000 // (gates + 2))]
    pairs += [(other, target) for target in targets for other in rng.sample(crowd, gates + 2)]
    for a, b in pairs:
        link(a, b, rng.choice(relations), rng.choice(statuses))
    return source, len(targets)


def check():
    vast = maze(140, 5000)
    for _ in range(5):
        namesake = sense("de", "lost")
        link(namesake, vast + 1)
        link(namesake, sense("en"))
    tangles = [tangle(random.Random(seed)) for seed in range(8)]
    save()

    for seed, (source, total) in enumerate(tangles):
        query = "to=es&max_links=8&include_pending=true"
        reply = translate(f"tangle {seed}", source, query, may_be_cut_short=True)
        assert (reply["total"], reply["searched_links"]) == (total, 8)

    status, body = call("/translations?from=de&term=lost&to=es&max_links=8")
    assert status == 200, body
    items = json.loads(body)["items"]
    assert [(item["total"], item["is_support_cut_short"]) for item in items] == [(5000, True)] * 5


run(check)
