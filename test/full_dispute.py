#!/usr/bin/env python3
"""Fills dockets with long disputes on the built program, and checks the refusals and the reports."""
from concurrent.futures import ThreadPoolExecutor

from large_cases import LAST, LATER, SERVED, call, enter, new_case, pages, read_everything, run, whole


def most_reopenings():
    """The docket is full of answers and what reopens their topics, each citing every topic many times."""
    case = new_case(requests=100, topics=50)
    about = whole(range(1, 101)) * 28
    for month in range(1, 21):
        date = f"{2021 + month * 7 % 20 // 4}-{1 + month * 7 % 4:02}"
        objection = enter(case, f"{date}-01", "objection", about=about, grounds=["burden"])["id"]
        enter(case, f"{date}-02", "response", about=about, answer="will_produce", promised_by=f"{date}-20")
        enter(case, f"{date}-03", "withdrawal", about=about, objection=objection)
        enter(case, f"{date}-04", "response", about=about, answer="none_exist")
        enter(case, f"{date}-05", "production", deliveries=[{"pages": pages(month, month), "about": about}])
    found = [(topic["reason"], topic["discuss_from"], topic.get("promised_by")) for topic in read_everything(case)]
    assert found == [("partly_produced", "2025-04-05", None)] * 5_000
    assert enter(case, LAST, "extension", 400, requests=about[:100] * 360, until=LATER)["code"] == "before_entry"

    details = {"title": "First", "requested_by": "us", "served_by": "hand"}
    call("PUT", f"{case}/sets/P1", {**details, "served_on": "2021-01-01"})
    assert call("PUT", f"{case}/sets/P1", {**details, "served_on": "2021-01-02"}, 409)["code"] == "before_service"
    finish = {"deliveries": [{"pages": pages(1, 1), "about": []}], "completes": whole(range(1, 101)) * 360}
    assert enter(case, LAST, "production", 400, **finish)["code"] == "before_service"


def most_rulings():
    """The docket is full of motions, their rulings and what those lift, each citing every topic many times."""
    case = new_case(requests=100, topics=50)
    about = whole(range(1, 101)) * 28
    for month in range(1, 21):
        date = f"{2021 + month * 7 % 20 // 4}-{1 + month * 7 % 4:02}"
        objection = enter(case, f"{date}-01", "objection", about=about, grounds=["burden"])["id"]
        motion = enter(case, f"{date}-02", "motion", about=about)["id"]
        enter(case, f"{date}-03", "ruling", motion=motion, about=about, outcome="denied")
        terms = {"comply_by": f"{date}-20", "scope": date}
        enter(case, f"{date}-04", "ruling", motion=motion, about=about, outcome="granted", **terms)
        enter(case, f"{date}-05", "withdrawal", about=about, objection=objection)
    found = [(topic["stage"], topic["comply_by"], topic["narrowed_to"]) for topic in read_everything(case)]
    assert found == [("order_overdue", "2025-04-20", "2025-04")] * 5_000
    assert call("POST", f"{case}/entries/{motion}/void", {"reason": "A mistake"}, 409)["code"] == "cited"


def most_motions():
    """There are a thousand motions on every topic, and each but the last is granted."""
    case = new_case(requests=100, topics=50)
    about = whole(range(1, 101))
    enter(case, SERVED, "response", about=about, answer="none_exist")

    def litigate(number):
        date = f"{2021 + number % 5}-{1 + number % 12:02}-{1 + number % 23:02}"
        motion = enter(case, date, "motion", about=about)["id"]
        enter(case, date, "ruling", motion=motion, about=about, outcome="granted", comply_by="2199-01-01")

    with ThreadPoolExecutor(4) as clerks:
        list(clerks.map(litigate, range(999)))
    last = enter(case, LAST, "motion", about=about * 360)["id"]
    first_topic = [{"set": "P1", "request": 1, "topics": ["t0"]}] * 22_000
    enter(case, LAST, "ruling", motion=last, about=first_topic, outcome="no_decision")
    found = [(topic["stage"], topic.get("motion")) for topic in read_everything(case)]
    assert found == [("ordered", None)] + [("before_court", last)] * 4_999


def most_settlements():
    """There are a thousand objections to every topic, and as many settlements, which leave only the last."""
    case = new_case(requests=100, topics=50)
    about = whole(range(1, 101))
    enter(case, SERVED, "response", about=about, answer="none_exist")

    def settle(number):
        date = f"{2021 + number % 5}-{1 + number % 12:02}-{1 + number % 23:02}"
        enter(case, date, "objection", about=about, grounds=["burden"])
        enter(case, date, "narrowing", about=about, scope=date, settles=True)
        return date

    with ThreadPoolExecutor(4) as clerks:
        latest = max(clerks.map(settle, range(999)))
    enter(case, "2026-01-01", "objection", about=about[:1], grounds=["privilege"])
    largest = {"about": about * 360, "scope": "s" * 2_000, "settles": True}
    for _ in range(2):
        enter(case, LAST, "narrowing", **largest)
    assert enter(case, LAST, "narrowing", 409, **largest)["code"] == "case_full"
    found = [(topic["grounds"], topic["discuss_from"], topic["narrowed_to"]) for topic in read_everything(case)]
    assert found == [(["privilege"], "2026-01-01", latest)] * 50 + [([], latest, latest)] * 4_950


run(most_reopenings, most_rulings, most_motions, most_settlements)
