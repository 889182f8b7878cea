"""Helpers for the scripts that run the built server, often on a glossary that they load in bulk."""
import itertools
import json
import os
import subprocess
import time
import urllib.error
import urllib.request

TOKEN = "the-admin-token-for-scripts"
MOST_SECONDS = 10
senses, links = [], []


def call(path, body=None, token=TOKEN, headers={}):
    """A body of bytes is sent as it is, and any other as JSON."""
    request = urllib.request.Request(
        os.environ["URL"] + path,
        data=body if body is None or isinstance(body, bytes) else json.dumps(body).encode(),
        headers={"authorization": f"Bearer {token}", "content-type": "application/json", **headers},
    )
    try:
        with urllib.request.urlopen(request, timeout=60) as reply:
            return reply.status, reply.read()
    except urllib.error.HTTPError as refusal:
        return refusal.code, refusal.read()


def reviewer_token():
    """A new token for account 2, who is a reviewer."""
    return json.loads(call("/accounts/2/token", {})[1])["token"]


def timed(name, work):
    """Returns what the work does, and fails if that takes too long."""
    began = time.monotonic()
    result = work()
    seconds = time.monotonic() - began
    print(f"{name}: {seconds:.3f} s", flush=True)
    assert seconds < MOST_SECONDS, f"{name} took {seconds:.0f} s"
    return result


def timed_call(name, path, body=None, token=TOKEN, headers={}, statuses=(200, 201)):
    """Returns the reply's JSON, and fails if the call is refused or takes too long."""
    status, reply = timed(name, lambda: call(path, body, token, headers))
    assert status in statuses, reply
    return json.loads(reply)


def wait_for_server():
    for _ in range(600):
        try:
            return call("/healthz")
        except OSError:
            time.sleep(0.1)
    raise SystemExit("the server didn't start")


def sense(language, term="term", definition="definition"):
    senses.append(f"{language}\t{term}\t{term}\t{definition}\tclinical\t1\n")
    return len(senses)


def link(from_id, to_id, relation="equal", status="approved"):
    approved_by = 2 if status == "approved" else "\\N"
    links.append(f"{from_id}\t{to_id}\t{relation}\t{status}\t1\t{approved_by}\n")


def save():
    script = (
        "insert into account (name, role) values ('rex', 'reviewer');\n"
        # The triggers would have each link go through review, which isn't what this tests.
        "alter table link disable trigger user;\n"
        "copy sense (language, term, term_key, definition, register, author_id) from stdin;\n"
        + "".join(senses)
        + "\\.\ncopy link (from_id, to_id, relation, status, author_id, approved_by) from stdin;\n"
        + "".join(links)
        + "\\.\nalter table link enable trigger user;\nanalyze sense, link;\n"
    )
    psql = ["psql", "-q", "-v", "ON_ERROR_STOP=1", os.environ["DATABASE_URL"]]
    subprocess.run(psql, input=script.encode(), check=True)


def clique(size):
    """Every pair is linked, and the links contradict each other."""
    ids = [sense("fr") for _ in range(size)]
    for a, b in itertools.combinations(ids, 2):
        link(a, b, ["equal", "broader", "narrower"][(a * 7 + b * b) % 3])
    return ids[0]


def maze(size, targets):
    """The only way to the source is taken, and a search for another gets lost in a clique."""
    source, first = sense("de"), clique(size)
    link(source, first)
    for n in range(targets):
        target = sense("es")
        link(first + 1 + n % (size - 2), target)
        link(first + 2 + n % (size - 2), target)
    return source


def translate(name, source, query, may_be_cut_short=False):
    reply = timed_call(name, f"/senses/{source}/translations?{query}", statuses=[200])
    assert may_be_cut_short or not reply["is_support_cut_short"], name
    assert may_be_cut_short or not reply["is_conflict_check_cut_short"], name
    return reply


def run(check):
    server = subprocess.Popen([os.environ["PROGRAM"]], env={**os.environ, "ADMIN_TOKEN": TOKEN})
    try:
        wait_for_server()
        check()
    finally:
        server.terminate()
        server.wait()
