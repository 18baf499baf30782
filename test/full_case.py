#!/usr/bin/env python3
"""Fills cases to their limits on the built program, and checks the refusals and the reports."""
from concurrent.futures import ThreadPoolExecutor

from large_cases import LAST, LATER, SERVED, add_set, call, correct, enter, new_case, pages, read_everything, run, whole


def most_text():
    """The most sets and requests, with the longest wording, and several clerks at work at once."""
    case = new_case(requests=5_000, topics=1, long_wording=True)
    for number in range(2, 201):
        add_set(case, f"P{number}")
    assert add_set(case, "P201", 409)["code"] == "case_full"
    enter(case, LATER, "narrowing", about=whole(range(1, 5_001)), scope="s" * 2_000)

    def discuss(first):
        enter(case, LAST, "discussion", about=whole(range(first, first + 100)), participants="Both")

    with ThreadPoolExecutor(8) as clerks:
        list(clerks.map(discuss, range(1, 5_001, 100)))
    assert [topic["stage"] for topic in read_everything(case)] == ["ready"] * 5_000


def most_pages():
    """Every topic cites one production, which the most recalls cut into the most pieces."""
    case = new_case(requests=100, topics=50)
    enter(case, LATER, "production", deliveries=[{"pages": pages(1, 10**9), "about": whole(range(1, 101))}])
    recalled = [pages(page, page) for page in range(39_998, 0, -2)]
    enter(case, LAST, "recall", pages=recalled[:10_000])
    enter(case, LAST, "recall", pages=recalled[10_000:])
    assert enter(case, LAST, "recall", 409, pages=[pages(1, 1)])["code"] == "case_full"
    counts = [(topic["pages_produced"], topic["pages_recalled"]) for topic in read_everything(case)]
    assert counts == [(10**9 - 19_999, 19_999)] * 5_000


def most_deliveries():
    """Half of the ranges are deliveries, which cite all that fits, and each has a page recalled."""
    case = new_case(requests=100, topics=50)
    starts = [number * 7_919 % 10_000 * 10 for number in range(10_000)]
    for batch in range(0, 10_000, 1_000):
        about = whole(range(batch // 2_500 * 25 + 1, batch // 2_500 * 25 + 26))
        deliveries = [{"pages": pages(first, first + 4), "about": about} for first in starts[batch:batch + 1_000]]
        enter(case, LATER, "production", deliveries=deliveries)
    recall = enter(case, LAST, "recall", pages=[pages(first + 2, first + 2) for first in starts])["id"]
    enter(case, LAST, "acceptance", recall=recall)
    found = [(topic["discuss_from"], topic["pages_recalled"]) for topic in read_everything(case)]
    assert found == ([(LAST, 3_000)] * 1_250 + [(LAST, 2_000)] * 1_250) * 2


def most_citations():
    """The docket is full of objections, each of which cites every topic many times."""
    case = new_case(requests=100, topics=50)
    objection = {"about": whole(range(1, 101)) * 360, "grounds": ["burden"]}
    for _ in range(8):
        last = enter(case, LATER, "objection", **objection)["id"]
    assert enter(case, LATER, "objection", 409, **objection)["code"] == "case_full"
    assert [topic["grounds"] for topic in read_everything(case)] == [["burden"]] * 5_000
    assert call("DELETE", f"{case}/sets/P1/requests/1", status=409)["code"] == "cited"
    assert correct(case, 100, ["t"] * 49, 409)["code"] == "cited"
    correct(case, 100, ["reworded"] * 50)
    call("POST", f"{case}/entries/{last}/void", {"reason": "To make room"})
    enter(case, LAST, "withdrawal", objection=last - 1, about=objection["about"])


def most_labels():
    """An objection names all topics but one by label, many times, and its withdrawals fill the docket."""
    case = new_case(requests=100, topics=50)
    labels = [f"t{i}" for i in range(50)]
    every = [{**citation, "topics": labels} for citation in whole(range(1, 101))]
    all_but_one = (every[:-1] + [{**every[-1], "topics": labels[:-1]}]) * 31
    objection = enter(case, SERVED, "objection", about=all_but_one, grounds=["burden"])["id"]
    slip = enter(case, LATER, "withdrawal", 400, objection=objection, about=all_but_one + every[-1:])
    assert slip["code"] == "not_objected_to"
    for date in [LAST] * 5 + [LATER]:
        enter(case, date, "withdrawal", objection=objection, about=all_but_one)
    assert enter(case, LAST, "withdrawal", 409, objection=objection, about=all_but_one)["code"] == "case_full"
    assert [topic["discuss_from"] for topic in read_everything(case)] == [LATER] * 4_999 + ["2020-02-06"]

    wordings = [f"{i:t>2000}" for i in range(50)]
    correct(case, 100, wordings)
    assert correct(case, 100, wordings[::-1], 409)["code"] == "cited"
    correct(case, 100, wordings[:-1])


run(most_text, most_pages, most_deliveries, most_citations, most_labels)
