#!/usr/bin/env python3
"""Sends the largest allowed proposal through each route of the built program."""
import json
import os
import subprocess
import time
import urllib.error
import urllib.request
from concurrent.futures import ThreadPoolExecutor

ADMIN_TOKEN = "an-admin-token-for-this-script"
INSTITUTIONS, STAFF, LINES, MOST_CENTS = 100, 500, 5000, 100_000_000_000
DIRECT_CENTS = LINES * MOST_CENTS
STEPS, REVISION_SECONDS = 1000, 5
BODY_BYTES = 512 << 10


def encode(body):
    return json.dumps(body, ensure_ascii=False, separators=(",", ":")).encode()


def call(token, method, path, body=None, status=200):
    request = urllib.request.Request(
        os.environ["URL"] + path,
        method=method,
        data=None if body is None else encode(body),
        headers={"authorization": f"Bearer {token}", "content-type": "application/json"},
    )
    began = time.monotonic()
    try:
        reply = urllib.request.urlopen(request, timeout=60)
    except urllib.error.HTTPError as refusal:
        reply = refusal
    text = reply.read()
    print(f"{time.monotonic() - began:.2f} s  {reply.status} {method} {path[:50]}")
    assert reply.status == status, text[:500]
    return json.loads(text) if text.startswith(b"{") else None


def wait_until_up():
    for _ in range(300):
        try:
            return urllib.request.urlopen(os.environ["URL"] + "/healthz", timeout=5)
        except OSError:
            time.sleep(0.1)
    raise TimeoutError("the server didn't start")


def code(number):
    return f"{number:040}"


def name(number):
    return "\U0001d11e" * 296 + f"{number:04}"


def institution(number):
    return {"name": name(number), "overhead": {"rate_percent": 300}}


def person(number):
    return {"name": name(number), "institution": code(number % INSTITUTIONS)}


def line(number):
    return {
        "description": name(number),
        "category": "participant_support",
        "amount_cents": MOST_CENTS,
        "holder": {"person": code(number % STAFF)},
    }


def check_budget(reply):
    """At 300%, the lead's own costs are multiplied by 4, and its partners' by 4 twice."""
    budget = reply["budget"]
    at_lead = budget["lead"]["direct_cents"]
    assert budget["direct_cents"] == DIRECT_CENTS
    assert budget["total_cents"] == 4 * at_lead + 16 * (DIRECT_CENTS - at_lead) < 2**53


def costly_steps():
    """Yields a list of each kind of step that looks through every line. They keep every cost."""
    first, second, last = code(0), code(1), code(STAFF - 1)

    def promote(lead, **more):
        return {"lead_change": {"new_lead": lead, "lead_investigator": first, **more}}

    def rejoin(partner):
        return {"put_institution": {"id": partner, "name": "A", "overhead": {"rate_percent": 300}}}

    yield [promote(second), promote(first)]
    yield [
        *[promote(second, former_lead_leaves=True), rejoin(first)],
        *[promote(first, former_lead_leaves=True), rejoin(second)],
    ]
    yield [{"withdrawal": {"partner": second, "successor": code(2)}}, rejoin(second)]
    rehire = {"put_person": {"id": last, "name": "A", "institution": first}}
    yield [{"remove_person": {"id": last}}, rehire]
    yield [
        *[promote(second, leaving_staff=[last]), rehire],
        *[promote(first, leaving_staff=[last]), rehire],
    ]


def revise(token, proposal, steps):
    """Repeats the steps to the limit, and trims every line, so that every row is saved again."""
    path = f"/proposals/{call(token, 'POST', '/proposals', proposal, 201)['id']}/revision"
    steps = steps * (STEPS // len(steps))
    trim = [{"line": id, "floor_cents": 1} for id in proposal["lines"]]
    ceiling = 1_000_000_000
    reports = []
    for route in [f"{path}/preview", path]:
        began = time.monotonic()
        body = {"steps": steps, "fit": {"ceiling_cents": ceiling, "trim": trim}}
        reports.append(call(token, "POST", route, body))
        assert time.monotonic() - began < REVISION_SECONDS

    assert reports[0] == reports[1] and len(reports[0]["changed_amounts"]) == LINES
    assert ceiling - 16 < reports[0]["budget"]["total_cents"] <= ceiling


def let_everyone_leave(token, proposal, route, body):
    """All but the lead investigator leave, and one is named until the body is full."""
    staff = {**proposal["staff"], "a": person(1)}
    del staff[code(1)]
    lines = {id: {**cost, "holder": {"person": code(0)}} for id, cost in proposal["lines"].items()}
    created = call(token, "POST", "/proposals", {**proposal, "staff": staff, "lines": lines}, 201)
    path = f"/proposals/{created['id']}"

    body = {**body, "leaving_staff": [id for id in staff if id != code(0)]}
    body["leaving_staff"] += ["a"] * ((BODY_BYTES - len(encode(body))) // len('"a",'))
    preview = call(token, "POST", f"{path}{route}/preview", body)
    assert call(token, "POST", path + route, body) == preview
    check_budget(preview)
    assert list(call(token, "GET", path)["staff"]) == [code(0)]


def run():
    office = call(ADMIN_TOKEN, "POST", "/offices", {"name": name(0)}, 201)["id"]
    token = call(ADMIN_TOKEN, "POST", f"/offices/{office}/token", status=201)["token"]
    proposal = {
        "title": name(0),
        "sponsor": name(0),
        "deadline": "9999-01-01T00:00:00Z",
        "lead": code(0),
        "lead_investigator": code(0),
        "institutions": {code(n): institution(n) for n in range(INSTITUTIONS)},
        "staff": {code(n): person(n) for n in range(STAFF)},
        "lines": {code(n): line(n) for n in range(LINES)},
    }
    created = call(token, "POST", "/proposals", proposal, 201)
    check_budget(created)

    def send(method, route, body=None, status=200):
        return call(token, method, f"/proposals/{created['id']}{route}", body, status)

    with ThreadPoolExecutor(4) as pool:
        letters = created["letters"]["unsigned"][::75]
        list(pool.map(lambda letter: send("POST", "/letters", letter, 204), letters))

    for part, make in [("institutions", institution), ("staff", person), ("lines", line)]:
        assert send("PUT", f"/{part}/{code(1)}", make(1))["letters"]["valid"] == letters
        assert send("PUT", f"/{part}/extra", make(1), 409)["code"] == f"too_many_{part}"
        too_large = {**proposal, part: {**proposal[part], "extra": make(1)}}
        assert call(token, "POST", "/proposals", too_large, 409)["code"] == f"too_many_{part}"

    withdrawal = {"partner": code(2), "successor": code(3)}
    lead_change = {
        "new_lead": code(1),
        "lead_investigator": code(0),
        "moving_staff": list(proposal["staff"]),
        "former_lead_leaves": True,
    }
    for route, body in [("/withdrawal", withdrawal), ("/lead-change", lead_change)]:
        preview = send("POST", f"{route}/preview", body)
        assert send("POST", route, body) == preview
        check_budget(preview)
        assert send("GET", "")["budget"] == preview["budget"]

    send("PATCH", "", {"sponsor": name(1)})
    send("PUT", "/lead-investigator", {"person": code(1)})
    send("DELETE", f"/lines/{code(2)}")
    assert send("DELETE", f"/staff/{code(2)}", status=409)["code"] == "person_has_lines"
    send("DELETE", "", status=204)

    let_everyone_leave(token, proposal, "/withdrawal", withdrawal)
    let_everyone_leave(token, proposal, "/lead-change", {**lead_change, "moving_staff": [code(0)]})

    # The last person holds no line, so that they can be removed.
    lines = {code(n): {**line(n), "holder": {"person": code(n % (STAFF - 1))}} for n in range(LINES)}
    for steps in costly_steps():
        revise(token, {**proposal, "lines": lines}, steps)

    # The largest lead change also names each line, which it can only do if no person holds them.
    for cost in proposal["lines"].values():
        cost["holder"] = {"institution": code(0)}
    created = call(token, "POST", "/proposals", proposal, 201)
    report = send("POST", "/lead-change", {**lead_change, "moving_lines": list(proposal["lines"])})
    assert len(report["moved_lines"]) == LINES
    check_budget(report)

    # Here every step that passes on the lead moves every line.
    revise(token, proposal, list(costly_steps())[1])


server = subprocess.Popen([os.environ["PROGRAM"]], env={**os.environ, "ADMIN_TOKEN": ADMIN_TOKEN})
try:
    wait_until_up()
    run()
finally:
    server.terminate()
    server.wait()
