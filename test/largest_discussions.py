#!/usr/bin/env python3
"""Has the built server move a very deep discussion, and close an account with many answered notes."""
import time
from concurrent.futures import ThreadPoolExecutor

from harness import PASSWORD, Server, call, get_within, join


def move_deep_discussion(rabbi, author):
    """It's 2,000 replies deep, and every other one is removed."""
    group = call(rabbi, "POST", "/groups", {"name": "Deep", "private": False, "members": ["rabbi"]}, 201)
    call(rabbi, "PUT", "/books/ruth", {"name": "Ruth", "chapters": [22, 23]}, 201)
    call(rabbi, "PUT", f"/groups/{group['id']}/schedule/2027-07-01", {"reading": "Ruth 2"})
    ids = [call(author, "POST", "/notes", {"text": "Ruth 1:1"}, 201)["id"]]
    for n in range(2_000):
        reply = {"text": "Ruth 1:2", "reply_to": ids[-1]}
        ids.append(call(author, "POST", "/notes", reply, 201, n == 1_999 and "the deepest reply")["id"])
    for id in ids[1::2]:
        call(author, "DELETE", f"/notes/{id}", status=204)
    call(author, "PUT", f"/notes/{ids[0]}", {"text": "Ruth 2:1", "revision": 1}, label="revising above them")
    assert get_within(4, rabbi, "/page?week=2027-07-01", "their page")["total"] == 1_001


def close_answered_account(rabbi, author, answerer):
    """The stubs of its 2,500 notes come to more than one change may write."""
    call(rabbi, "PUT", "/books/" + "b" * 64, {"name": "Psalms", "chapters": [200]}, 201)
    call(rabbi, "PUT", "/commentaries/" + "c" * 64, {"name": "Radak"}, 201)
    note = {"text": "Radak on Psalms 1:" + ",".join(str(n + 1) for n in range(200))}

    def post(_):
        id = call(author, "POST", "/notes", note, 201)["id"]
        call(answerer, "POST", "/notes", {"text": "Yes", "reply_to": id}, 201)
        return id

    with ThreadPoolExecutor(8) as pool:
        last = max(pool.map(post, range(2_500)))
    call(author, "DELETE", "/me", {"password": PASSWORD}, 204)
    deadline = time.monotonic() + 30
    while call(answerer, "GET", f"/notes/{last}", status=(200, 404)).get("id"):
        assert time.monotonic() < deadline, "the account's notes weren't removed"
        time.sleep(0.1)


def main():
    with Server() as server:
        rabbi = server.rabbi
        move_deep_discussion(rabbi, join(rabbi, "deep"))
        close_answered_account(rabbi, join(rabbi, "leaver"), join(rabbi, "stayer"))


main()
