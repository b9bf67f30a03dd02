#!/usr/bin/env python3
"""Takes the largest document that's allowed through a whole review on the built server."""
import os
import random
import time

from built_server import Refused, first_readings, serving

PARAGRAPHS, CHARACTERS, REVIEWERS = 200, 4000, 12


def review(server):
    author = server.member("author")
    reviewers = [server.member(f"reviewer{n}") for n in range(REVIEWERS)]
    addresses = [reviewer.address for reviewer in reviewers]

    # This character takes four bytes, which is the most that any does.
    texts = [f"{n} ".ljust(CHARACTERS, "𠮷") for n in range(PARAGRAPHS)]
    id = author.call("documents/create", title="Long", text="\n\n".join(texts), reviewers=addresses)

    readings = first_readings(texts)
    for reviewer in reviewers:
        reviewer.call("verdicts/approve_all", id=id, seen=readings[1:])
        started = time.monotonic()
        reviewer.call("verdicts/approve", id=id, seen=readings[0])
    print(f"The last approval took {time.monotonic() - started:.2f} s.")

    # The last reviewer objects and is dropped, and the first paragraph is moved and struck out.
    reviewers.pop().call("verdicts/object", id=id, seen=dict(readings[0], verdict_count=1), comment="𠮷" * 1000)
    author.call("reviewers/drop", id=id, reviewer=addresses.pop(), seen=1)
    author.call("paragraphs/move", id=id, paragraph_id=1)
    author.call("paragraphs/remove", id=id, paragraph_id=1, seen=dict(text=texts[0]), strikes_out=True)
    removal = dict(text=texts[0], is_struck=True)
    for reviewer in reviewers:
        reviewer.call("verdicts/approve", id=id, seen=dict(readings[0], wording=removal, verdict_count=1, move_count=1))

    edition = dict(title="Long", wordings=[dict(text=text) for text in texts[1:]] + [removal], reviewers=addresses)
    author.call("acceptance/accept", id=id, seen=edition)
    shown = author.call("overview/show", id=id)
    assert shown["stage"] == "accepted"
    assert [objection["number"] for objection in shown["parting_objections"]] == [PARAGRAPHS]
    assert author.call("history/page", id=id, cursor="")["entries"]

    author.call("acceptance/reopen", id=id, seen=shown["accepted_at"])
    revise(author, id, [f"x{text[:-1]}" for text in texts[1:]] + texts[:1], replacing=range(2, PARAGRAPHS + 1))
    revise_prose(author, reviewers[0])


def revise(author, id, texts, replacing=(), moves=False):
    """Previews and sends a text that changes every paragraph, and moves all or none. Then takes it back."""
    earlier = wordings(author, id)
    corrections = [dict(place=place, replaces=replaced) for place, replaced in enumerate(replacing)]
    revision = dict(id=id, text="\n\n".join(texts), corrections=corrections)
    started = time.monotonic()
    preview = author.call("revisions/preview", **revision)
    previewed = time.monotonic()
    author.call("revisions/send", seen=preview["basis"], note="𠮷" * 1000, **revision)
    seconds = previewed - started, time.monotonic() - previewed
    print("A preview took {:.2f} s, and sending it {:.2f} s.".format(*seconds))
    assert max(seconds) < 10
    assert all(share["count"] == PARAGRAPHS for share in preview["to_read"])
    assert all(change["was"] and change["is_moved"] == moves for change in preview["changes"])
    assert [wording["text"] for wording in wordings(author, id)] == texts

    offer = author.call("overview/show", id=id)["offer"]
    started = time.monotonic()
    author.call("taking_back/take_back", id=id, seen=offer["revision"])
    print(f"Taking it back took {time.monotonic() - started:.2f} s.")
    assert offer["change_count"] == PARAGRAPHS and wordings(author, id) == earlier
    (entry,) = author.call("history/page", id=id, cursor="")["entries"]
    assert len(entry["action"]["taken_back"]) == PARAGRAPHS


def wordings(person, id):
    return [shown["wording"] for shown in person.call("overview/show", id=id)["paragraphs"]]


def revise_prose(author, reviewer):
    # Every paragraph has the same 800 words, in its own order, which gives the guess the most to do.
    words, rng = [f"w{n:03}" for n in range(CHARACTERS // 5)], random.Random(1)
    texts = [" ".join(rng.sample(words, len(words))) + "." for _ in range(PARAGRAPHS)]
    id = author.call("documents/create", title="Prose", text="\n\n".join(texts), reviewers=[reviewer.address])
    reviewer.call("verdicts/approve_all", id=id, seen=first_readings(texts))

    try:
        author.call("revisions/preview", id=id, text="\n\n".join(texts[1:] + ["Unrelated."]), corrections=[])
        raise SystemExit("a 201st paragraph wasn't refused")
    except Refused as refusal:
        assert "That makes 201 paragraphs" in str(refusal)

    revise(author, id, [text.replace("w000", "else") for text in texts])

    # Every two neighbours swap, so there are 2 ** 100 ways to make the fewest moves.
    revise(author, id, [texts[n ^ 1] for n in range(PARAGRAPHS)], moves=True)


with serving(os.environ["PROGRAM"], os.environ["PORT"]) as server:
    review(server)
