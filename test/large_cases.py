"""What the scripts share: starting the built program, and calling it."""
import json
import os
import subprocess
import time
import urllib.error
import urllib.request

TOKEN = "a token for this script alone"
SERVED, LATER, LAST = "2020-01-06", "2020-06-01", "2020-07-01"
slowest = {}


def call(method, path, body=None, status=None):
    data = None if body is None else json.dumps(body, separators=(",", ":")).encode()
    headers = {"authorization": f"Bearer {TOKEN}", "content-type": "application/json"}
    request = urllib.request.Request(os.environ["URL"] + path, data, headers, method=method)
    start = time.monotonic()
    try:
        reply = urllib.request.urlopen(request, timeout=60)
    except urllib.error.HTTPError as refusal:
        reply = refusal
    text = reply.read()
    name = f"{method} {path} {(body or {}).get('event', {}).get('kind', '')}"
    slowest[name] = max(slowest.get(name, 0), time.monotonic() - start)
    assert reply.status == status if status else reply.status < 300, (name, reply.status, text[:300])
    return json.loads(text) if text else None


def new_case(requests, topics, long_wording=False):
    rules = {"response_days": 30, "rollover": "off"}
    details = {"name": "Large", "time_zone": "UTC", "rules": rules}
    case = f"/cases/{call('POST', '/cases', details)['id']}"
    add_set(case, "P1")
    wording, remark = ("w" * 10_000, "t" * 2_000) if long_wording else ("w", "t")
    details = {"wording": wording, "topics": [{"label": f"t{i}", "wording": remark} for i in range(topics)]}
    for first in range(1, requests + 1, 50):
        batch = [{"number": number, **details} for number in range(first, first + 50)]
        call("POST", f"{case}/sets/P1/requests", {"requests": batch})
    extra = {"requests": [{"number": requests + 1, **details}]}
    assert call("POST", f"{case}/sets/P1/requests", extra, 409)["code"] == "case_full"
    return case


def add_set(case, code, status=None):
    details = {"title": "First", "requested_by": "us", "served_on": SERVED, "served_by": "hand"}
    return call("POST", f"{case}/sets", {"code": code, **details}, status)


def enter(case, date, kind, status=None, **fields):
    return call("POST", f"{case}/entries", {"date": date, "event": {"kind": kind, **fields}}, status)


def correct(case, number, wordings, status=None):
    topics = [{"label": f"t{i}", "wording": wording} for i, wording in enumerate(wordings)]
    return call("PUT", f"{case}/sets/P1/requests/{number}", {"wording": "w" * 10_000, "topics": topics}, status)


def whole(numbers):
    return [{"set": "P1", "request": number} for number in numbers]


def pages(first, last):
    return {"prefix": "ACME", "first": first, "last": last}


def read_everything(case):
    call("GET", f"{case}/sets")
    call("GET", f"{case}/entries")
    call("GET", f"{case}/sets/P1/requests")
    call("GET", f"{case}/sets/P1/requests/1")
    call("GET", f"{case}/sets/P1/requests/1/topics/t0/pages")
    return [item["topic"] for item in call("GET", f"{case}/deficiencies")["items"]]


def wait_for_server():
    for _ in range(300):
        try:
            return urllib.request.urlopen(os.environ["URL"] + "/healthz")
        except OSError:
            time.sleep(0.1)
    raise SystemExit("the server didn't start")


def run(*checks):
    server = subprocess.Popen([os.environ["PROGRAM"]], env={**os.environ, "ADMIN_TOKEN": TOKEN})
    try:
        wait_for_server()
        for check in checks:
            check()
    finally:
        server.terminate()
        server.wait()
        for name in sorted(slowest, key=slowest.get, reverse=True)[:12]:
            print(f"{slowest[name]:6.2f} s  {name}")
