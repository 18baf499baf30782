#!/usr/bin/env python3
"""Fills cases to their limits on the built program, and checks the refusals and the reports."""
import json
import os
import subprocess
import time
import urllib.error
import urllib.request
from concurrent.futures import ThreadPoolExecutor

TOKEN = "a token for this script alone"
SERVED, LATER, LAST = "2020-01-06", "2020-06-01", "2020-07-01"
slowest = {}


def call(method, path, body=None, status=None):
    data = None if body is None else json.dumps(body, separators=(",", ":")).encode()
    headers = {"authorization": f"Bearer {TOKEN}", "content-type": "application/json"}
    request = urllib.request.Request(os.environ["URL"] + path, data, headers, method=method)
    start = time.monotonic()
    try:
        reply = urllib.request.urlopen(request, timeout=60)
    except urllib.error.HTTPError as refusal:
        reply = refusal
    text = reply.read()
    name = f"{method} {path} {(body or {}).get('event', {}).get('kind', '')}"
    slowest[name] = max(slowest.get(name, 0), time.monotonic() - start)
    assert reply.status == status if status else reply.status < 300, (name, reply.status, text[:300])
    return json.loads(text) if text else None


def new_case(requests, topics, long_wording=False):
    rules = {"response_days": 30, "rollover": "off"}
    details = {"name": "Large", "time_zone": "UTC", "rules": rules}
    case = f"/cases/{call('POST', '/cases', details)['id']}"
    add_set(case, "P1")
    wording, remark = ("w" * 10_000, "t" * 2_000) if long_wording else ("w", "t")
    details = {"wording": wording, "topics": [{"label": f"t{i}", "wording": remark} for i in range(topics)]}
    for first in range(1, requests + 1, 50):
        batch = [{"number": number, **details} for number in range(first, first + 50)]
        call("POST", f"{case}/sets/P1/requests", {"requests": batch})
    extra = {"requests": [{"number": requests + 1, **details}]}
    assert call("POST", f"{case}/sets/P1/requests", extra, 409)["code"] == "case_full"
    return case


def add_set(case, code, status=None):
    details = {"title": "First", "requested_by": "us", "served_on": SERVED, "served_by": "hand"}
    return call("POST", f"{case}/sets", {"code": code, **details}, status)


def enter(case, date, kind, status=None, **fields):
    return call("POST", f"{case}/entries", {"date": date, "event": {"kind": kind, **fields}}, status)


def whole(numbers):
    return [{"set": "P1", "request": number} for number in numbers]


def pages(first, last):
    return {"prefix": "ACME", "first": first, "last": last}


def read_everything(case):
    call("GET", f"{case}/sets")
    call("GET", f"{case}/entries")
    call("GET", f"{case}/sets/P1/requests")
    call("GET", f"{case}/sets/P1/requests/1")
    call("GET", f"{case}/sets/P1/requests/1/topics/t0/pages")
    return [item["topic"] for item in call("GET", f"{case}/deficiencies")["items"]]


def most_text():
    """The most sets and requests, with the longest wording, and several clerks at work at once."""
    case = new_case(requests=5_000, topics=1, long_wording=True)
    for number in range(2, 201):
        add_set(case, f"P{number}")
    assert add_set(case, "P201", 409)["code"] == "case_full"
    enter(case, LATER, "narrowing", about=whole(range(1, 5_001)), scope="s" * 2_000)

    def discuss(first):
        enter(case, LAST, "discussion", about=whole(range(first, first + 100)), participants="Both")

    with ThreadPoolExecutor(8) as clerks:
        list(clerks.map(discuss, range(1, 5_001, 100)))
    assert [topic["stage"] for topic in read_everything(case)] == ["ready"] * 5_000


def most_pages():
    """Every topic cites one production, which the most recalls cut into the most pieces."""
    case = new_case(requests=100, topics=50)
    enter(case, LATER, "production", deliveries=[{"pages": pages(1, 10**9), "about": whole(range(1, 101))}])
    recalled = [pages(page, page) for page in range(39_998, 0, -2)]
    enter(case, LAST, "recall", pages=recalled[:10_000])
    enter(case, LAST, "recall", pages=recalled[10_000:])
    assert enter(case, LAST, "recall", 409, pages=[pages(1, 1)])["code"] == "case_full"
    counts = [(topic["pages_produced"], topic["pages_recalled"]) for topic in read_everything(case)]
    assert counts == [(10**9 - 19_999, 19_999)] * 5_000


def most_deliveries():
    """Half of the ranges are deliveries, which cite all that fits, and each has a page recalled."""
    case = new_case(requests=100, topics=50)
    starts = [number * 7_919 % 10_000 * 10 for number in range(10_000)]
    for batch in range(0, 10_000, 1_000):
        about = whole(range(batch // 2_500 * 25 + 1, batch // 2_500 * 25 + 26))
        deliveries = [{"pages": pages(first, first + 4), "about": about} for first in starts[batch:batch + 1_000]]
        enter(case, LATER, "production", deliveries=deliveries)
    recall = enter(case, LAST, "recall", pages=[pages(first + 2, first + 2) for first in starts])["id"]
    enter(case, LAST, "acceptance", recall=recall)
    found = [(topic["discuss_from"], topic["pages_recalled"]) for topic in read_everything(case)]
    assert found == ([(LAST, 3_000)] * 1_250 + [(LAST, 2_000)] * 1_250) * 2


def most_citations():
    """The docket is full of objections, each of which cites every topic many times."""
    case = new_case(requests=100, topics=50)
    objection = {"about": whole(range(1, 101)) * 360, "grounds": ["burden"]}
    for _ in range(8):
        last = enter(case, LATER, "objection", **objection)["id"]
    assert enter(case, LATER, "objection", 409, **objection)["code"] == "case_full"
    assert [topic["grounds"] for topic in read_everything(case)] == [["burden"]] * 5_000
    assert call("DELETE", f"{case}/sets/P1/requests/1", status=409)["code"] == "cited"
    call("POST", f"{case}/entries/{last}/void", {"reason": "To make room"})
    enter(case, LAST, "withdrawal", objection=last - 1, about=objection["about"])


def most_labels():
    """An objection names all topics but one by label, many times, and its withdrawals fill the docket."""
    case = new_case(requests=100, topics=50)
    labels = [f"t{i}" for i in range(50)]
    every = [{**citation, "topics": labels} for citation in whole(range(1, 101))]
    all_but_one = (every[:-1] + [{**every[-1], "topics": labels[:-1]}]) * 31
    objection = enter(case, SERVED, "objection", about=all_but_one, grounds=["burden"])["id"]
    slip = enter(case, LATER, "withdrawal", 400, objection=objection, about=all_but_one + every[-1:])
    assert slip["code"] == "not_objected_to"
    for date in [LAST] * 5 + [LATER]:
        enter(case, date, "withdrawal", objection=objection, about=all_but_one)
    assert enter(case, LAST, "withdrawal", 409, objection=objection, about=all_but_one)["code"] == "case_full"
    assert [topic["discuss_from"] for topic in read_everything(case)] == [LATER] * 4_999 + ["2020-02-06"]


def most_reopenings():
    """The docket is full of answers and what takes them back, each citing every topic many times."""
    case = new_case(requests=100, topics=50)
    about = whole(range(1, 101)) * 28
    for month in range(1, 21):
        date = f"{2021 + month * 7 % 20 // 4}-{1 + month * 7 % 4:02}"
        objection = enter(case, f"{date}-01", "objection", about=about, grounds=["burden"])["id"]
        enter(case, f"{date}-02", "response", about=about, answer="will_produce")
        enter(case, f"{date}-03", "withdrawal", about=about, objection=objection)
        enter(case, f"{date}-04", "response", about=about, answer="none_exist")
        enter(case, f"{date}-05", "production", deliveries=[{"pages": pages(month, month), "about": about}])
    found = [(topic["reason"], topic["discuss_from"]) for topic in read_everything(case)]
    assert found == [("partly_produced", "2025-04-05")] * 5_000

    details = {"title": "First", "requested_by": "us", "served_by": "hand"}
    call("PUT", f"{case}/sets/P1", {**details, "served_on": "2021-01-01"})
    assert call("PUT", f"{case}/sets/P1", {**details, "served_on": "2021-01-02"}, 409)["code"] == "before_service"
    finish = {"deliveries": [{"pages": pages(1, 1), "about": []}], "completes": whole(range(1, 101)) * 360}
    assert enter(case, LAST, "production", 400, **finish)["code"] == "before_service"


def most_rulings():
    """The docket is full of motions, their rulings and what those lift, each citing every topic many times."""
    case = new_case(requests=100, topics=50)
    about = whole(range(1, 101)) * 28
    for month in range(1, 21):
        date = f"{2021 + month * 7 % 20 // 4}-{1 + month * 7 % 4:02}"
        objection = enter(case, f"{date}-01", "objection", about=about, grounds=["burden"])["id"]
        motion = enter(case, f"{date}-02", "motion", about=about)["id"]
        enter(case, f"{date}-03", "ruling", motion=motion, about=about, outcome="denied")
        terms = {"comply_by": f"{date}-20", "scope": date}
        enter(case, f"{date}-04", "ruling", motion=motion, about=about, outcome="granted", **terms)
        enter(case, f"{date}-05", "withdrawal", about=about, objection=objection)
    found = [(topic["stage"], topic["comply_by"], topic["narrowed_to"]) for topic in read_everything(case)]
    assert found == [("order_overdue", "2025-04-20", "2025-04")] * 5_000
    assert call("POST", f"{case}/entries/{motion}/void", {"reason": "A mistake"}, 409)["code"] == "cited"


def most_motions():
    """There are a thousand motions on every topic, and each but the last is granted."""
    case = new_case(requests=100, topics=50)
    about = whole(range(1, 101))
    enter(case, SERVED, "response", about=about, answer="none_exist")

    def litigate(number):
        date = f"{2021 + number % 5}-{1 + number % 12:02}-{1 + number % 23:02}"
        motion = enter(case, date, "motion", about=about)["id"]
        enter(case, date, "ruling", motion=motion, about=about, outcome="granted", comply_by="2199-01-01")

    with ThreadPoolExecutor(4) as clerks:
        list(clerks.map(litigate, range(999)))
    last = enter(case, LAST, "motion", about=about * 360)["id"]
    first_topic = [{"set": "P1", "request": 1, "topics": ["t0"]}] * 22_000
    enter(case, LAST, "ruling", motion=last, about=first_topic, outcome="no_decision")
    found = [(topic["stage"], topic.get("motion")) for topic in read_everything(case)]
    assert found == [("ordered", None)] + [("before_court", last)] * 4_999


def wait_for_server():
    for _ in range(300):
        try:
            return urllib.request.urlopen(os.environ["URL"] + "/healthz")
        except OSError:
            time.sleep(0.1)
    raise SystemExit("the server didn't start")


server = subprocess.Popen([os.environ["PROGRAM"]], env={**os.environ, "ADMIN_TOKEN": TOKEN})
try:
    wait_for_server()
    most_text()
    most_pages()
    most_deliveries()
    most_citations()
    most_labels()
    most_reopenings()
    most_rulings()
    most_motions()
finally:
    server.terminate()
    server.wait()
    for name in sorted(slowest, key=slowest.get, reverse=True)[:12]:
        print(f"{slowest[name]:6.2f} s  {name}")
