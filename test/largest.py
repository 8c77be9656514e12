#!/usr/bin/env python3
"""Sends the built server the largest inputs that its limits allow, then kills and restarts it.

NOTES sets how many ordinary notes it posts, for timing a larger archive by hand.
"""
import os
import random
from concurrent.futures import ThreadPoolExecutor

from harness import Server, call, get_within, join

NOTES = int(os.environ.get("NOTES", 2_000))
WEEK = "2027-03-01"


def supply_tables(rabbi):
    call(rabbi, "PUT", "/books/genesis", {"name": "Genesis", "chapters": [30] * 50}, 201)
    abbreviations = [f"{n} " + "\U00010400" * 77 for n in range(50)]
    huge = {"name": "Huge", "abbreviations": abbreviations, "chapters": [1_000] * 1_000}
    call(rabbi, "PUT", "/books/huge", huge, 201, "the largest book")
    call(rabbi, "PUT", "/commentaries/rabbah", {"name": "Genesis Rabbah", "chapters": [100] * 100}, 201)
    in_words = {"from": "Gen. Rab. chapter 1, verse 1", "to": "Huge chapter 1, verse 1 to chapter 1000"}
    call(rabbi, "PUT", "/commentaries/rabbah/links", {"links": [in_words] * 10_000}, 204, "links in words")
    links = [
        {"from": f"Gen. Rab. {n // 100 + 1}:{n % 100 + 1}", "to": f"Gen {n // 200 + 1}:{n % 30 + 1}"}
        for n in range(10_000)
    ]
    call(rabbi, "PUT", "/commentaries/rabbah/links", {"links": links}, 204, "10,000 links")
    call(rabbi, "PUT", "/commentaries/rabbah/links", {"links": links}, 204, "replacing them")


def post_largest_notes(author):
    def post(text, status, label):
        return call(author, "POST", "/notes", {"text": text[:20_000]}, status, label)

    whole = post("Huge 1:1-1000:1000; " * 200, 201, "200 citations of a million verses")
    assert whole["citations"][0]["verses"] == 1_000_000
    post("Gen Rab 1-100; " * 200, 201, "200 citations of a whole commentary")
    post("\U00010400" * 20_000, 201, "the most bytes")
    post("gen 1 " * 4_000, 201, "words that nearly cite")
    post("1 " * 10_000, 201, "numbers")
    post("1 a " * 5_000, 201, "numbers and words")
    post("`" + "ש.(" * 7_000, 201, "punctuation")
    post("Gen v 1 " * 2_500, 201, "verse words that don't cite")
    post("In 1:1 " * 3_000, 201, "ordinary words before verses")
    post("1 ch ch ch ch ch ch " * 1_000, 201, "chapter words that might end a name")
    post("*a_ " * 5_000, 201, "italics")
    post("a\n\n" * 7_000, 201, "paragraphs")
    post("(cf " * 5_000, 201, "asides in brackets")
    post("cf\n1." * 4_000, 201, "asides in lists")
    post("to 1 a " * 3_000, 201, "numbers that might begin a name")
    post("Huge 1 v 1 to ch 1000" + ";1 v 1-ch 1000" * 1_500, 400, "too many citations in words")
    post("Gen 1:1" + ",1" * 10_000, 400, "too many citations")
    refusal = post("Huge 1:1" + ",0" * 10_000, 422, "the most mistakes")
    assert len(refusal["corrections"]) == 9_996
    post("Huge 1 " * 3_000, 400, "too many citations of the largest book")


def post_archive(authors):
    """Returns the ids of the notes that cite Genesis 1-6."""
    rng = random.Random(1)
    chapters = [rng.randint(1, 50) for _ in range(NOTES)]

    def post(n):
        text = f"On Gen {chapters[n]}:{n % 30 + 1}, and Gen. Rab. {chapters[n] * 2}:5. " + "word " * 200
        return call(authors[n % len(authors)], "POST", "/notes", {"text": text}, 201)["id"]

    with ThreadPoolExecutor(8) as pool:
        ids = list(pool.map(post, range(NOTES)))
    return {id for id, chapter in zip(ids, chapters) if chapter <= 6}


def list_largest_notes(author, answerer):
    """A part of a list has up to 100 notes, however large they are."""
    first = call(author, "POST", "/notes", {"text": "A question"}, 201)["id"]
    for _ in range(100):
        call(answerer, "POST", "/notes", {"text": "\U00010400" * 20_000, "reply_to": first}, 201)
    for path, field in [("/notes", "notes"), (f"/notes/{first}/replies", "notes"), ("/notices", "notices")]:
        assert len(call(author, "GET", f"{path}?limit=100", label=f"the largest {field}")[field]) == 100


def pass_over_notes(author, other):
    """The author's one note is about 9,800 linked sections. The other's million citations miss them."""
    call(author, "POST", "/notes", {"text": "Gen 1-49"}, 201)
    wanted = call(other, "POST", "/notes", {"text": "Gen. Rab. 98:100"}, 201)["id"]
    missing = {"text": "Gen. Rab. 100:100" + ",100" * 199}
    with ThreadPoolExecutor(8) as pool:
        ids = list(pool.map(lambda _: call(other, "POST", "/notes", missing, 201)["id"], range(5_000)))
    notices = get_within(4, author, "/notices", "notices past a million citations")["notices"]
    assert [notice["note"]["id"] for notice in notices] == [wanted]

    # A note that has had another subject is looked at for every list of notices.
    revised = {"text": "Gen. Rab. 100:99" + ",100" * 199, "revision": 1}
    with ThreadPoolExecutor(8) as pool:
        list(pool.map(lambda id: call(other, "PUT", f"/notes/{id}", revised)["id"], ids))
    assert get_within(4, author, "/notices", "notices past a million revised citations")["notices"] == notices
    get_within(12, other, "/notices", "the notices of their author")


def revise_to_the_limit(author, other):
    """Each revision leaves out 199 verses that no other does, so the last has 19,701 pieces to date."""

    def subject(revision):
        gaps = [2 * revision + 1 + 500 * n for n in range(199)]
        pieces = zip([0] + [gap + 1 for gap in gaps], [gap - 1 for gap in gaps] + [999_999])
        return "Huge " + "; ".join(f"{a // 1000 + 1}:{a % 1000 + 1}-{b // 1000 + 1}:{b % 1000 + 1}" for a, b in pieces)

    id = call(author, "POST", "/notes", {"text": subject(1)}, 201)["id"]
    taken_up = call(other, "POST", "/notes", {"text": "Huge 1-1000"}, 201)["id"]
    for revision in range(1, 100):
        text = f"{subject(revision + 1)}. ".ljust(20_000, "\U00010400")
        label = revision == 99 and "the largest revision"
        note = call(author, "PUT", f"/notes/{id}", {"text": text, "revision": revision}, label=label)
        first_edit = note["edited"] if revision == 1 else first_edit
    [notice] = get_within(4, other, "/notices", "a notice of a note with 100 subjects")["notices"]
    assert (notice["note"]["id"], notice["at"]) == (id, first_edit)
    [notice] = get_within(4, author, "/notices", "the notices of its author")["notices"]
    assert notice["note"]["id"] == taken_up


def read_scattered_page(rabbi):
    """Three groups read a verse that 4,999 separate sections explain. The million citations miss those too."""
    links = [{"from": f"Gen. Rab. {n // 100 + 1}:{n % 100 + 1}", "to": "Gen 50:30"} for n in range(1, 9_999, 2)]
    call(rabbi, "PUT", "/commentaries/rabbah/links", {"links": links}, 204)
    for name in "ABC":
        group = call(rabbi, "POST", "/groups", {"name": name, "private": False, "members": ["rabbi"]}, 201)
        call(rabbi, "PUT", f"/groups/{group['id']}/schedule/2027-06-01", {"reading": "Gen 50:30"})
    page = get_within(12, rabbi, "/page?week=2027-06-01", "a page past a million citations")
    assert [entry["note"]["text"] for entry in page["entries"][:1]] == ["Gen. Rab. 98:100"]


def read_page(member):
    entries, query = [], ""
    while True:
        page = call(member, "GET", f"/page?week={WEEK}&limit=100{query}", label=not query and "a page")
        entries += page["entries"]
        if "next" not in page:
            return entries
        query = f"&from={page['next']}"


def main():
    with Server() as server:
        rabbi = server.rabbi
        supply_tables(rabbi)
        authors = [join(rabbi, f"member{n}") for n in range(NOTES // 10_000 + 2)]
        group = call(rabbi, "POST", "/groups", {"name": "All", "private": False, "members": ["rabbi"]}, 201)
        reading = ("Gen 1-6; Huge 1:1" + ",1" * 500)[:999]
        call(rabbi, "PUT", f"/groups/{group['id']}/schedule/{WEEK}", {"reading": reading}, label="a reading")
        post_largest_notes(rabbi)
        wanted = post_archive(authors)

        server.kill()
        server.start()
        entries = read_page(rabbi)
        ids = [entry["note"]["id"] for entry in entries]
        assert len(ids) == len(wanted) + 2 and set(ids[:-2]) == wanted
        assert [entry["treatment"] for entry in entries] == ["close"] * len(wanted) + ["passing"] * 2
        for label, member in [("the widest author's notices", rabbi), ("a busy author's notices", authors[0])]:
            assert len(call(member, "GET", "/notices?limit=100", label=label)["notices"]) == 100
        list_largest_notes(rabbi, authors[0])
        pass_over_notes(join(rabbi, "wide"), join(rabbi, "prolific"))
        read_scattered_page(rabbi)
        revise_to_the_limit(join(rabbi, "restless"), join(rabbi, "steady"))


main()
