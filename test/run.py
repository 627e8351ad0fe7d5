#!/usr/bin/env python3
"""Checks the built server for what a simulation can't show: real sockets, signals and sizes."""
import collections
import itertools
import json
import os
import random
import socket
import subprocess

PORT = int(os.environ["PORT"])
MAX_DOCUMENT_SIZE = 4 << 20
LONGEST_ANNEX_NAME = "Annex " + ".".join(["111"] * 16)
CLOSE = b'{"type":"close"}\n'


def request(text):
    """Takes a paragraph's text, or the members of a `known` message."""
    if isinstance(text, dict):
        return json.dumps({"type": "known", **text})
    return json.dumps({"type": "paragraph", "text": text})


def start_draft(paragraphs):
    """Sends every paragraph before it reads anything, as a simple editor would."""
    editor = socket.create_connection(("127.0.0.1", PORT), timeout=50)
    editor.sendall("".join(request(text) + "\n" for text in paragraphs).encode())
    return editor, map(json.loads, editor.makefile("rb"))


def text_of(pieces):
    return "".join(piece["text"] for piece in pieces)


def notes_of(pieces):
    return {kind for piece in pieces for kind in piece.get("note", {})}


def follow(events):
    """Applies the events as an editor would. Returns the texts, the errors and the report."""
    paragraphs, errors, replaced = [], [], {}
    for event in events:
        if event["type"] == "paragraph":
            paragraphs.append(event["pieces"])
            assert event["paragraph"] == len(paragraphs)
        elif event["type"] in ("settled", "late_link"):
            place = (event["paragraph"] - 1, event["piece"])
            before = paragraphs[place[0]][place[1]]
            assert place not in replaced and text_of(event["pieces"]) == before["text"]
            assert before.get("note") == ({"pending": event["mark"]} if "mark" in event else None)
            notes = notes_of(event["pieces"])
            outcome = "fault" if "fault" in notes else "link"
            assert outcome in notes and event.get("outcome", "link") == outcome
            replaced[place] = event["pieces"]
        elif event["type"] == "error":
            errors.append(event["message"])

    texts = []
    for number, first in enumerate(paragraphs):
        pieces = [new for at, old in enumerate(first) for new in replaced.get((number, at), [old])]
        assert "pending" not in notes_of(pieces)
        texts.append(text_of(pieces))
    assert event["type"] == "report"
    return texts, errors, event


def annotate(paragraphs):
    editor, events = start_draft(paragraphs)
    editor.sendall(CLOSE)
    return follow(events)


def as_many_as_fit(paragraphs):
    draft, size = [], 0
    for text in paragraphs:
        size += len(request(text))
        if size > MAX_DOCUMENT_SIZE:
            return draft
        draft.append(text)


def check_largest_contract():
    clause = ("The Supplier shall deliver the Services described in clause 1 with reasonable "
              "skill and care, and shall tell the Customer of any delay as soon as it can. "
              "Services start at once.")
    opening = ['1. "Supplier" and "Service" mean this', "Annex A"]
    draft = as_many_as_fit(itertools.chain(opening, itertools.repeat(clause)))
    texts, errors, report = annotate(draft)
    assert (texts, errors) == (draft, [])
    assert [finding["name"] for finding in report["missing"]] == ["Customer"]

    texts, errors, _ = annotate(draft + [clause])
    assert (texts, errors) == (draft, ["the document is too large"])


def check_drafts_that_would_fill_memory():
    all_terms = itertools.chain(['"B" means'], itertools.repeat("B " * 130_000))
    deep_numbers = (f"{n // 1000}.{n % 1000}" + ".1" * 28 for n in itertools.count())
    for paragraphs in [all_terms, deep_numbers]:
        assert annotate(as_many_as_fit(paragraphs))[1] == ["the document is too large"]


def check_densest_drafts():
    """Whatever a document keeps, a draft with nothing else still ends with its report."""
    for text in [
        "'a'" * 85_000 + " means",     # unusable definitions
        "'A'" * 85_000 + " means",     # repeated definitions
        "a)b)" * 65_000,               # repeated items
        "Bb," * 85_000,                # missing terms
        "clauses " + "1," * 130_000,   # missing clauses
        "Annexes " + "1," * 130_000,   # missing annexes
    ]:
        paragraphs = itertools.chain([LONGEST_ANNEX_NAME], itertools.repeat(text))
        editor, _ = start_draft(as_many_as_fit(paragraphs))
        editor.sendall(CLOSE)
        (last_line,) = collections.deque(editor.makefile("rb"), maxlen=1)
        assert last_line.startswith(b'{"type":"report"') and last_line.endswith(b"}\n")


def check_longest_runs_of_wording():
    """Dots, captions, qualifiers and mentions are read ahead or back, but not in quadratic time."""
    for opening, words in [
        ("clauses ", "1., "),
        ("Annexes ", "A. (B 1), "),
        ("Annex A (B ", "Annex A "),
        ("", "Annex A (B) Art. 1) Art. 1 "),
        ("", "'a,' b ("),
        ("(such as ", "the 'a', "),
        ("(", "hereinafter the A "),
        ("hereinafter jointly ", "'a' or separately "),
        ("", "paragraph (a) et seq. of "),
    ]:
        text = opening + words * (250_000 // len(words)) + ")"
        assert annotate([text])[:2] == ([text], [])


def check_draft_of_unusable_definitions():
    opening = ["see Annex B", LONGEST_ANNEX_NAME]
    paragraphs = itertools.chain(opening, itertools.repeat("'a'" * 85_000 + " means"))
    assert annotate(as_many_as_fit(paragraphs))[1] == ["the document is too large"]


def check_draft_of_broken_pointers():
    names = "".join(f"'T{n}'" for n in range(1000))
    pointers = itertools.repeat(f"{names} is defined in clause 1 of {LONGEST_ANNEX_NAME}")
    texts, errors, report = annotate(as_many_as_fit(itertools.chain([LONGEST_ANNEX_NAME], pointers)))
    assert errors == ["the document is too large"]
    assert len(report["unusable"]) == 1000 * (len(texts) - 1)


def check_longest_chains_of_pointers():
    """Each clause or annex defines the term and points to the next, so only the last is broken."""
    for keyword in ["Clause", "Annex"]:
        places = (f"{keyword} {n // 1000}.{n % 1000}" for n in itertools.count())
        chain = (f"{place}: 'Fee' means 5. 'Fee' is defined in {after}"
                 for place, after in itertools.pairwise(places))
        draft = as_many_as_fit(itertools.chain([next(chain), "the Fee"], chain))
        _, errors, report = annotate(draft)
        assert (errors, report["unused"]) == ([], [])
        assert [finding["paragraphs"] for finding in report["unusable"]] == [[len(draft)]]


def check_most_that_can_be_known():
    """Usable names count as items, even if they're sent again. All count as bytes."""
    terms = [{"names": [f"T{m}x{n}" for n in range(10_000)], "source": "S" * 20_000}
             for m in range(24)]
    assert annotate(terms + [{"names": ["A"] * 9_999 + ["a"]}, "the T23x9999"])[:2] == (
        ["the T23x9999"], [])
    assert annotate(terms + [{"names": ["A"] * 10_000}, {"names": []}])[1] == [
        "the document is too large"]
    for opening in [[], ["the Fee"]]:
        draft = opening + [{"names": ["a" * 250_000]}] * 17
        assert annotate(draft)[1] == ["the document is too large"]


def check_most_that_can_be_known_in_an_annex():
    """Each name starts as some of the body's words do, but none of them would change it."""
    letters = random.Random(1).choices("BCDEFGHJK", k=150_000)
    varied = ["the Bb " + " ".join(letters[at:at + 50_000]) for at in range(0, 150_000, 50_000)]
    long_names = [{"names": [" ".join(letters[at:at + 15]) + " Z" for at in range(m, m + 7000)]}
                  for m in range(0, 98_000, 7000)]
    many_messages = [{"names": [f"Bb Bb T{n}"]} for n in range(60_000)]
    distinct = ["the " + ",".join(f"Longname{m}x{n}" for n in range(5000)) for m in range(49)]
    for body, known, late in [
        (varied, long_names, " ".join(letters[:16])),
        (["the " + "Bb " * n for n in range(60_000, 60_003)], many_messages, "Bb Bb"),
        ([LONGEST_ANNEX_NAME] + distinct, [{"names": ["Jira"]}], "Longname48x4999"),
    ]:
        _, errors, _ = annotate(body + ["Annex A"] + known + [{"names": [late]}])
        assert errors == [f'bad request: "{late}" had to be known before a part that uses it ended']


def check_replies_larger_than_memory():
    """One settlement, or the report, repeats a long name or source until it's over 512 MiB."""
    names = [f"T{n}" for n in range(3000)]
    for known, text in [
        ({"names": ["Bb" + " " * 200_000]}, "the" + " Bb" * 3000),
        ({"names": names, "source": "S" * 200_000}, "".join(f"'{n}'" for n in names) + " means"),
    ]:
        editor, _ = start_draft([known, text])
        editor.sendall(CLOSE)
        size, ending = 0, b""
        while chunk := editor.recv(1 << 20):
            size, ending = size + len(chunk), ending[-20:] + chunk[-20:]
        assert size > 3000 * 200_000 and ending.endswith(b'"unusable":[]}\n')


def check_many_editors():
    editors = [start_draft([f"the Fee{n}"]) for n in range(100)]
    for n, (editor, events) in enumerate(editors):
        editor.sendall(CLOSE)
        assert follow(events)[2]["missing"][0]["name"] == f"Fee{n}"


def check_input_that_ends_early():
    editor, events = start_draft(["the Fee"])
    editor.shutdown(socket.SHUT_WR)
    assert [event["type"] for event in events] == ["paragraph", "error", "settled", "report"]


def check_shutdown(server):
    _editor, events = start_draft(["the Fee"])
    assert next(events)["type"] == "paragraph"
    server.terminate()
    assert [event["type"] for event in events] == ["error", "settled", "report"]
    assert server.wait(10) == 0


def main():
    command = [os.environ["PROGRAM"], "--listen", f"127.0.0.1:{PORT}"]
    server = subprocess.Popen(command, stdout=subprocess.PIPE)
    try:
        assert server.stdout.readline().startswith(b"listening on ")
        check_largest_contract()
        check_drafts_that_would_fill_memory()
        check_densest_drafts()
        check_longest_runs_of_wording()
        check_draft_of_unusable_definitions()
        check_draft_of_broken_pointers()
        check_longest_chains_of_pointers()
        check_most_that_can_be_known()
        check_most_that_can_be_known_in_an_annex()
        check_replies_larger_than_memory()
        check_many_editors()
        check_input_that_ends_early()
        check_shutdown(server)
    finally:
        server.kill()


main()
