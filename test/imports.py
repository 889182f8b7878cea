#!/usr/bin/env python3
"""Sends the built server the largest imports, alone, together and among other writes."""
import json
import threading
from concurrent.futures import ThreadPoolExecutor

from glossary import call, reviewer_token, run, timed_call

HEADER = (
    "from_language,from_term,from_definition,from_register,relation,"
    "to_language,to_term,to_definition,to_register\n"
)
MOST_ROWS, MOST_BYTES = 5000, 5_000_000


def sheet(name, term=None, rows=MOST_ROWS):
    """Rows of new senses, and blank lines to make it exactly as large as is allowed."""
    def side(language, n):
        return f"{language},{term or f'{name} {n}'},{name} {n} {'x' * 440},clinical"

    text = HEADER + "".join(f"{side('en', n)},equal,{side('de', n)}\n" for n in range(rows))
    return text.encode().ljust(MOST_BYTES, b"\n")


def added(reply):
    return reply["senses_added"], reply["links_added"]


def add_sense(language, term, definition="definition"):
    new = {"language": language, "term": term, "definition": definition, "register": "clinical"}
    status, body = call("/senses", new)
    assert status == 201, body
    return json.loads(body)["id"]


def limits():
    assert call("/imports", sheet("over", rows=MOST_ROWS + 1))[0] == 413
    # The server may hang up on a body that's too large, so this only says how large it will be.
    assert call("/imports", b"", headers={"content-length": str(MOST_BYTES + 1)})[0] == 413
    assert call("/senses", b"", headers={"content-length": "65537"})[0] == 413
    assert added(timed_call("one row of commas", "/imports", HEADER.encode().ljust(MOST_BYTES, b","))) == (0, 0)


def largest(reviewer):
    assert added(timed_call("dry run", "/imports?dry_run=true", sheet("a"))) == (10_000, 5000)
    first = timed_call("largest", "/imports", sheet("a"))
    assert added(first) == (10_000, 5000)
    assert len(timed_call("again", "/imports", sheet("a"))["skipped"]) == 5000
    assert len(timed_call("its links", f"/imports/{first['id']}/links")["items"]) > 0
    assert timed_call("approval", f"/imports/{first['id']}/approve", b"", reviewer) == {"changed": 5000}


def lookalikes():
    """Every sense has five lookalikes, whose definitions are as long as they can be."""
    ids = [add_sense(language, "same", "\U00020000" * 1000) for language in ["en", "de"] * 5]

    upload, key = sheet("b", term="same"), {"idempotency-key": "b"}
    first = timed_call("largest reply", "/imports", upload, headers=key)
    assert [len(one["senses"]) for one in first["lookalikes"]] == [5] * 10_000
    for id in ids:
        assert call(f"/senses/{id}/correct", {"definition": "corrected"})[0] == 200
    assert timed_call("its repeat", "/imports", upload, headers=key) == first
    assert added(timed_call("among 10,000 of one spelling", "/imports", upload)) == (0, 0)
    assert timed_call("withdrawal", f"/imports/{first['id']}/withdraw", b"") == {"changed": 5000}


def farthest_lookalikes():
    """A repeat gets the same reply, though each lookalike has five of the longest row numbers."""
    rows = "".join(f"en,far,{n},clinical,equal,de,far,{n},clinical\n" for n in range(MOST_ROWS))
    upload = HEADER.encode() + rows.encode().rjust(MOST_BYTES - len(HEADER), b"\n")
    for language in ["en", "de"] * 5:
        add_sense(language, "far")

    key = {"idempotency-key": "far"}
    first = timed_call("farthest rows", "/imports", upload, headers=key)
    top, last = first["lookalikes"][0]["row"], first["lookalikes"][-1]
    assert (len(last["senses"]), last["rows"]) == (5, list(range(top, top + 5)))
    assert timed_call("its repeat", "/imports", upload, headers=key) == first


def corrected(reviewer):
    """Every link of an import has a sense that's often corrected, and one has the reviewer's words."""
    hub = add_sense("fr", "hub")
    rows = "".join(f"{hub},equal,es,spoke {n},definition,clinical\n" for n in range(MOST_ROWS))
    header = "from_id,relation,to_language,to_term,to_definition,to_register\n"
    id = timed_call("one hub", "/imports", (header + rows).encode())["id"]
    for n in range(100):
        assert call(f"/senses/{hub}/correct", {"term": f"hub {n}"})[0] == 200
    assert call(f"/senses/{hub + 1}/correct", {"term": "spoke"}, reviewer)[0] == 200

    assert timed_call("the imports", "/imports")["items"][-1]["corrections"] == 101
    links = timed_call("its links", f"/imports/{id}/links")["items"]
    assert [link["corrections"] for link in links[:2]] == [101, 100]
    assert timed_call("approval", f"/imports/{id}/approve?corrections=101", b"", reviewer) == {"changed": 4999}


def together():
    upload = sheet("c")
    with ThreadPoolExecutor(2) as pool:
        replies = pool.map(lambda _: timed_call("two at once", "/imports", upload), range(2))
    assert sorted(map(added, replies)) == [(0, 0), (10_000, 5000)]


def among_other_writes():
    """An import conflicts with each of these, and has to finish all the same."""
    is_done = threading.Event()

    def contribute():
        while not is_done.wait(0.02):
            ends = {"from_id": add_sense("fr", "d"), "to_id": add_sense("es", "d")}
            assert call("/links", {**ends, "relation": "equal"})[0] == 201

    with ThreadPoolExecutor(1) as pool:
        others = pool.submit(contribute)
        try:
            status, body = call("/imports", sheet("d"))
        finally:
            is_done.set()
    others.result()
    assert status == 201 and added(json.loads(body)) == (10_000, 5000), body


def check():
    call("/accounts", {"name": "Rex", "role": "reviewer"})
    limits()
    reviewer = reviewer_token()
    largest(reviewer)
    corrected(reviewer)
    lookalikes()
    farthest_lookalikes()
    together()
    among_other_writes()


run(check)
