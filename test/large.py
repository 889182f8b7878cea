#!/usr/bin/env python3
"""Runs the built server on a large glossary, and on the shapes that cost a search the most."""
import itertools
import json
import time
from concurrent.futures import ThreadPoolExecutor

from glossary import call, clique, link, maze, reviewer_token, run, save, sense, translate

CAPACITY = 20_000


def ordinary(concepts):
    """Concepts in ten languages, linked through English and French, in a tree of English terms."""
    languages = ["en", "fr", "de", "es", "ar", "so", "uk", "sw", "vi", "ti"]
    rows = [[sense(language, f"term {n}") for language in languages] for n in range(concepts)]
    for n, row in enumerate(rows):
        link(row[0], row[1])
        for pivot, other in itertools.product(row[:2], row[2:]):
            link(pivot, other)
        if n > 0:
            link(row[0], rows[(n - 1) // 10][0], "broader")
    return rows[500][5]


def contradict(source):
    """Adds a word that's equal to the source, and also broader by a route of four links."""
    word, wider, a, c = sense("am"), sense("en"), sense("en"), sense("en")
    link(source, word)
    link(word, wider, "broader")
    link(source, a)
    link(a, wider, "broader")
    link(wider, c)
    link(c, word)
    return source


def star(leaves):
    hub = sense("en")
    for _ in range(leaves):
        link(hub, sense("fr"), "narrower")
    return hub


def funnel(gates, middles, targets):
    """Many candidates that tie, each with a wide search for more support that finds nothing."""
    source = sense("de")
    gate_ids, middle_ids = ([sense("en") for _ in range(n)] for n in (gates, middles))
    for gate in gate_ids:
        link(source, gate)
    for gate, middle in itertools.product(gate_ids, middle_ids):
        link(gate, middle)
    for n in range(targets):
        target = sense("fr")
        for k in range(gates + 1):
            link(middle_ids[(n * 7 + k * 11) % middles], target)
    return source


def twin_hubs(targets):
    """Every candidate has two routes, and the source's links are the newest."""
    source, hubs = sense("de"), [sense("en"), sense("es")]
    for _ in range(targets):
        target = sense("fr")
        for hub in hubs:
            link(hub, target, "narrower")
    for hub in hubs:
        link(source, hub)
    return source


def largest_reply():
    """A hundred candidates, each with ten routes of eight links between the longest terms."""
    def wordy(language):
        return sense(language, "\U00020000" * 200, "\U00020000" * 1000)

    source, targets = wordy("de"), [wordy("fr") for _ in range(100)]
    for _ in range(10):
        path = [source] + [wordy("en") for _ in range(7)]
        for a, b in list(zip(path, path[1:])) + [(path[-1], target) for target in targets]:
            link(a, b)
    return source


def review(count):
    """The database's rules are checked as one reviewer, who approved all the rest, approves more."""
    token = reviewer_token()
    ids = []
    for n in range(count):
        status, body = call("/links", {"from_id": 10 * n + 3, "to_id": 10 * n + 4, "relation": "equal"})
        assert status == 201, body
        ids.append(json.loads(body)["id"])

    began = time.monotonic()
    with ThreadPoolExecutor(16) as pool:
        statuses = list(pool.map(lambda id: call(f"/links/{id}/approve", {}, token)[0], ids))
    assert statuses == [200] * count, statuses
    print(f"{count} approvals, 16 at a time: {time.monotonic() - began:.3f} s")


def check():
    common, full, overfull = ordinary(10_000), star(CAPACITY), star(CAPACITY + 1)
    beside_overfull = sense("de")
    link(beside_overfull, overfull)
    # These take up no room, unless pending links are asked for.
    link(full, sense("fr"), status="pending")
    almost_full = star(CAPACITY - 1)
    for status in ["pending", "rejected", "withdrawn"]:
        link(almost_full, sense("fr"), status=status)
    crowded, tied, wordy = clique(200), funnel(3, 101, 4900), largest_reply()
    twinned, lost = twin_hubs(9999), maze(140, 5000)
    # A second link from the source means that each candidate's search does have to be made.
    teased = maze(140, 500)
    link(teased, sense("en"))
    # Contradictions near a source don't make a tangle of all that lies beyond them.
    mistaken, mistaken_hub = contradict(common + 40_000), contradict(star(CAPACITY - 6))
    save()

    reply = translate("ordinary", common, "to=ti")
    best = reply["candidates"][0]
    assert (best["sense"]["term"], best["verdict"], best["support"]) == ("term 500", "exact", 2)
    assert reply["searched_links"] == 4
    assert translate("ordinary, eight links", common, "to=ti&max_links=8")["total"] > reply["total"]

    for name, source in [("ordinary", mistaken), ("hub", mistaken_hub)]:
        [word] = translate(f"{name}, with a contradiction", source, "to=am&max_links=8")["candidates"]
        assert (word["verdict"], len(word["conflicting_route"]["steps"])) == ("disputed", 4)

    reply = translate("as many links as fit", full, "to=fr&max_links=8")
    assert (reply["total"], reply["searched_links"]) == (CAPACITY, 8)
    assert call(f"/senses/{overfull}/translations?to=fr")[0] == 422
    assert call(f"/senses/{full}/translations?to=fr&include_pending=true")[0] == 422
    reply = translate("as many live links as fit", almost_full, "to=fr&include_pending=true")
    assert (reply["total"], reply["searched_links"]) == (CAPACITY, 4)
    reply = translate("cut short", beside_overfull, "to=en")
    assert (reply["total"], reply["searched_links"]) == (1, 1)

    assert translate("clique", crowded, "to=fr&max_links=8&limit=100")["total"] == 199
    reply = translate("funnel", tied, "to=fr&max_links=8")
    assert (reply["total"], reply["candidates"][0]["support"]) == (4900, 3)

    reply = translate("twin hubs", twinned, "to=fr&max_links=8")
    assert (reply["total"], reply["candidates"][0]["support"]) == (9999, 2)
    reply = translate("maze", lost, "to=es&max_links=8")
    assert (reply["total"], reply["candidates"][0]["support"]) == (5000, 1)
    reply = translate("maze with a dead end", teased, "to=es&max_links=8")
    assert (reply["total"], reply["candidates"][0]["support"]) == (500, 1)

    reply = translate("largest reply", wordy, "to=fr&max_links=8&limit=100")
    assert [(c["length"], c["support"]) for c in reply["candidates"]] == [(8, 10)] * 100

    longest = {"term": "\U00020000" * 200, "definition": "\U00020000" * 1000}
    assert call("/senses", {"language": "zh", "register": "everyday", **longest})[0] == 201

    began = time.monotonic()
    paths = [f"/translations?from=so&term=term+{n}&to=ti" for n in range(0, 10_000, 25)]
    with ThreadPoolExecutor(16) as pool:
        assert all(status == 200 for status, _ in pool.map(call, paths))
    print(f"{len(paths)} lookups, 16 at a time: {time.monotonic() - began:.3f} s", flush=True)
    review(200)


run(check)
