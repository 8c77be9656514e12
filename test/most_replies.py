#!/usr/bin/env python3
"""Asks the built server for a full page whose notes have the most replies that a member can write."""
from concurrent.futures import ThreadPoolExecutor
from datetime import datetime

from harness import Server, call, get_within, join


def count_many_replies(rabbi, author, answerer):
    group = call(rabbi, "POST", "/groups", {"name": "Busy", "private": False, "members": ["rabbi"]}, 201)
    call(rabbi, "PUT", "/books/esther", {"name": "Esther", "chapters": [22]}, 201)
    call(rabbi, "PUT", f"/groups/{group['id']}/schedule/2027-08-01", {"reading": "Esther 1:1"})
    ids = [call(author, "POST", "/notes", {"text": "Cf. Esther 1:1"}, 201)["id"] for _ in range(100)]
    path = "/page?week=2027-08-01&limit=100"
    call(rabbi, "GET", path, label="a page with no replies")

    def answer(id):
        return call(answerer, "POST", "/notes", {"text": "Yes", "reply_to": id}, 201)["posted"]

    with ThreadPoolExecutor(8) as pool:
        posted = list(pool.map(answer, ids + [ids[0]] * 9_900))
    wanted = {id: (1, at) for id, at in zip(ids, posted)}
    wanted[ids[0]] = (9_901, max([posted[0]] + posted[100:], key=datetime.fromisoformat))

    notes = [entry["note"] for entry in get_within(4, rabbi, path, "that page with 10,000 replies")["entries"]]
    assert {note["id"]: (note["replies"], note["last_reply"]) for note in notes} == wanted
    revised = call(author, "PUT", f"/notes/{ids[0]}", {"text": "So", "revision": 1}, label="revising the most answered")
    assert (revised["replies"], revised["last_reply"]) == wanted[ids[0]]


def main():
    with Server() as server:
        rabbi = server.rabbi
        count_many_replies(rabbi, join(rabbi, "asker"), join(rabbi, "eager"))


main()
