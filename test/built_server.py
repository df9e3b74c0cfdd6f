"""What the scripts in this folder share, to run the built server and call it."""
import contextlib
import json
import os
import subprocess
import time
import urllib.error
import urllib.request

ADMIN = "a token that only this script uses"


def call(token, method, path, body=None):
    request = urllib.request.Request(
        os.environ["URL"] + path,
        method=method,
        data=None if body is None else json.dumps(body).encode(),
        headers={"authorization": f"Bearer {token}", "content-type": "application/json"},
    )
    with urllib.request.urlopen(request, timeout=60) as reply:
        return json.loads(reply.read() or "null")


def timed(token, method, path):
    began = time.monotonic()
    reply = call(token, method, path)
    print(f"{method} {path}: {time.monotonic() - began:.2f} s")
    return reply


def sql(statements):
    command = ["psql", os.environ["DATABASE_URL"], "-q", "-v", "ON_ERROR_STOP=1", "-c", statements]
    subprocess.run(command, check=True)


def bulk_load(statements):
    """Runs inserts with the database's own check of each entry off, since it would take minutes."""
    sql(f"""
        alter table settlement disable trigger user;
        {statements};
        analyze member, class_change, settlement, term""")
    sql("alter table settlement enable trigger user")


def all_pages(token, path):
    """Reads a list whose path already has a query, and times its first page."""
    pages = [timed(token, "GET", path)]
    while "next" in pages[-1]:
        pages.append(call(token, "GET", f"{path}&after={pages[-1]['next']}"))
    return pages


def items_of(pages):
    return [one for page in pages for one in page["items"]]


def draw_and_certify(secretary, cutoff_on, held_on):
    """Adds a meeting, and checks that it's certified as it was drawn up. Gives its path and roll."""
    meeting = {"title": "Jubilee", "cutoff_on": cutoff_on, "held_on": held_on}
    path = f"/meetings/{call(secretary, 'POST', '/meetings', meeting)['id']}"
    roll = timed(secretary, "GET", path)["roll"]
    assert timed(secretary, "POST", path + "/certify")["roll"] == roll
    return path, roll


def wait_until_up():
    for _ in range(300):
        try:
            return urllib.request.urlopen(os.environ["URL"] + "/healthz").close()
        except urllib.error.URLError:
            time.sleep(0.1)
    raise SystemExit("the server didn't start")


def add_officer(role):
    account = call(ADMIN, "POST", "/accounts", {"name": role, "role": role})
    return call(ADMIN, "POST", f"/accounts/{account['id']}/token")["token"]


@contextlib.contextmanager
def running():
    """Runs the server, and gives the secretary's token and the treasurer's."""
    server = subprocess.Popen([os.environ["PROGRAM"]], env={**os.environ, "ADMIN_TOKEN": ADMIN})
    try:
        wait_until_up()
        yield add_officer("secretary"), add_officer("treasurer")
    finally:
        server.terminate()
        server.wait()
