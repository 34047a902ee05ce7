#!/usr/bin/env python3
"""Fills the built server with ten years of a busy room, and checks that its screens stay right.

One account logs every session, which is the worst case for the queries that go by drummer.
"""
import http.client
import http.cookies
import json
import os
import re
import subprocess
import threading
import time
from concurrent.futures import ThreadPoolExecutor
from datetime import datetime, timedelta, timezone

URL = os.environ["URL"]
FIRST_DAY = datetime(2012, 1, 1, tzinfo=timezone.utc)
DAYS = 3650
SLOWEST_SECONDS = 5
SLOWEST_PADDED_SECONDS = 2

cookies = http.cookies.SimpleCookie()
this_thread = threading.local()


def call(export, **arguments):
    """Each thread keeps one connection open, and they all share the cookies."""
    if not hasattr(this_thread, "connection"):
        this_thread.connection = http.client.HTTPConnection(URL.removeprefix("http://"), timeout=30)
    cookie = "; ".join(f"{name}={morsel.value}" for name, morsel in cookies.items())
    headers = {"content-type": "application/json", "origin": URL, "cookie": cookie}
    this_thread.connection.request("POST", f"/_calls/{export}", json.dumps(arguments).encode(), headers)
    reply = this_thread.connection.getresponse()
    body = reply.read()
    assert reply.status == 200, (export, reply.status, body)
    for header in reply.headers.get_all("set-cookie", []):
        cookies.load(header)
    return json.loads(body)


def timed(export, limit=SLOWEST_SECONDS, **arguments):
    began = time.monotonic()
    result = call(export, **arguments)
    seconds = time.monotonic() - began
    print(f"{export}: {seconds * 1000:.0f} ms")
    assert seconds < limit
    return result


def moment(day, hour=0):
    return (FIRST_DAY + timedelta(days=day, hours=hour)).strftime("%Y-%m-%dT%H:%M:%S.000Z")


def sign_in():
    for _ in range(300):
        try:
            return call("account/sign_in", email="keeper@example.com", password="a-long-password")
        except ConnectionRefusedError:
            this_thread.connection.close()
            time.sleep(0.1)
    raise SystemExit("the server didn't start")


def sign_in_as_new_drummer():
    call("people/invite", name="Ann", email="ann@example.com", role="drummer")
    for _ in range(300):
        with open("server.log") as log:
            link = re.search(r"/reset#([\w.-]+)", log.read())
        if link:
            call("reset/set_password", code=link[1], password="a-long-password")
            return call("account/sign_in", email="ann@example.com", password="a-long-password")
        time.sleep(0.1)
    raise SystemExit("the invitation wasn't printed")


def add_piece(name):
    details = {"name": name, "place": "elsewhere", "model": "", "price": 20, "installed": moment(0)}
    return call("upkeep/add", details=details)


def replace(spot, day, buyer=None):
    replacement = {"price": 20, "replaced": moment(day), "buyer_id": buyer or call("account/me")["id"], "model": ""}
    piece = call("kit/piece", spot_id=spot)
    return call(
        "replacements/record",
        spot_id=spot,
        piece_id=piece["piece_id"],
        seen_piece=piece["details"],
        seen_stakes=call("replacements/preview", spot_id=spot, replaced=moment(day), price=20),
        replacement=replacement,
    )


def log_session(finished):
    call("sessions/log", entry={"finished": finished, "minutes": 60, "swapped": [], "note": ""})


def fill_and_check():
    sign_in()
    spots = [add_piece(f"Piece {number}") for number in range(12)]

    # Saves that arrive together share a wait for the disk, which is most of this script's time on a slow one.
    with ThreadPoolExecutor(12) as senders:
        for first in range(0, DAYS, 20):
            days = range(first, min(first + 20, DAYS))
            list(senders.map(log_session, [moment(day, hour) for day in days for hour in (10, 14, 18)]))
            if len(days) == 20:
                replace(spots[0], days.stop)
    whole_life = replace(spots[1], DAYS)

    played = [piece["minutes"] for piece in timed("kit/overview")["pieces"]]
    assert played == [10 * 180, 0] + [DAYS * 180] * 10
    assert len(timed("charges/receipt", id=whole_life)["uses"]) == DAYS * 3
    assert [charge["minutes"] for charge in timed("charges/list")] == [20 * 180] * 182 + [DAYS * 180]
    assert [balance["items"] for balance in timed("balances/everyone")] == [[]]
    assert timed("history/list", query={"search": "keeper"})["total"] == DAYS * 3
    check_old_pieces(spots[0])
    check_late_piece()
    check_padded_calls(spots[2])
    check_payments()
    check_whole_plan()


def check_old_pieces(spot):
    """Asks for the form of the spot's last piece but one, and cancels the charge that replaced it."""
    *_, before_last, last = [charge["id"] for charge in call("charges/list", spot_id=spot)]
    assert "already been replaced" in timed("replacements/refusal", spot_id=spot, piece_id=before_last)
    timed("cancellations/cancel", id=last)
    assert timed("charges/receipt", id=last)["canceled"]["may_redo"]
    assert call("replacements/refusal", spot_id=spot, piece_id=before_last) is None


def check_late_piece():
    """Marks and unmarks all ten years at once, for a piece that's dated back, and reads the record of that."""
    pedal = add_piece("Pedal")
    assert [spot["id"] for spot in timed("marks/open_spots")] == [pedal]
    for is_marked in (True, False, True):
        timed("marks/set_all", spot_id=pedal, is_marked=is_marked)
        assert call("kit/piece", spot_id=pedal)["minutes"] == (0 if is_marked else DAYS * 180)
    assert [row["is_marked"] for row in timed("marks/for_piece", spot_id=pedal)["sessions"]] == [True] * DAYS * 3

    changes = timed("corrections/for_piece", spot_id=pedal)
    assert [(change["minutes"], len(change["corrections"])) for change in changes] == [(-DAYS * 180, DAYS * 9)]
    assert timed("replacements/net_changes", spot_id=pedal, replaced=moment(DAYS)) == changes
    assert timed("charges/receipt", id=replace(pedal, DAYS))["net_changes"] == changes


def check_padded_calls(spot):
    """Pads each unbounded argument that a drummer can send, to near the largest body that's taken.

    The work mustn't be the padding times the history, or one request would hold up the room.
    """
    sign_in_as_new_drummer()
    ann = call("account/me")["id"]
    log_session(moment(-1))
    sign_in()
    replace(spot, DAYS, buyer=ann)
    call("account/sign_in", email="ann@example.com", password="a-long-password")

    def padded(export, **arguments):
        return timed(export, SLOWEST_PADDED_SECONDS, **arguments)

    assert padded("history/list", query={"search": "e" * 1_800_000})["total"] == 0
    assert padded("history/list", query={"search": "e " * 900_000})["total"] == DAYS * 3
    assert padded("history/list", query={"filter": ",".join([f"drummer:{ann}"] * 40_000)})["total"] == 1

    entry = {"finished": moment(-2), "minutes": 60, "swapped": [spot], "note": ""}
    longest = entry | {"swapped": [spot] * 50_000}
    session = padded("sessions/log", entry=longest)["id"]
    assert padded("sessions/update", id=session, change={"was": entry, "now": longest}) == entry


def check_payments():
    """The keeper owes Ann 20.00 by now. She records a cent of that for each day, and then reverses the last."""
    keeper, ann = [balance["drummer"]["id"] for balance in call("balances/everyone")]
    cent = {"payer_id": keeper, "payee_id": ann, "amount": 0.01}
    with ThreadPoolExecutor(12) as senders:
        list(senders.map(lambda _: call("payments/record", entered=cent), range(DAYS - 1)))
    last = timed("payments/record", entered=cent)
    timed("payments/take_step", id=last, kind="reversed")

    credit = (DAYS - 1 - 2000) / 100
    everyone = timed("balances/everyone")
    assert [(float(it["amount"]), len(it["items"])) for it in everyone] == [(credit, DAYS), (-credit, DAYS)]
    assert float(timed("balances/mine")) == -credit
    assert [(line["payer"]["id"], float(line["amount"])) for line in timed("plan/lines")] == [(ann, credit)]
    assert timed("payments/waiting") == []
    listed = timed("payments/list", SLOWEST_PADDED_SECONDS, query={"search": "e " * 900_000, "page_size": 10**9})
    assert listed["total"] == DAYS and listed["rows"][0]["id"] == last


def check_whole_plan():
    """Ann has been paid too much by now. The keeper records a cent from her line's form, and then the rest."""
    sign_in()
    [line] = call("plan/lines")
    people = {"payer_id": line["payer"]["id"], "payee_id": line["payee"]["id"]}
    timed("payments/record", entered=people | {"amount": 0.01}, line=line["stamp"])
    dues = [line["fate"]["recorded"] for line in timed("plan/lines")]
    assert len(timed("whole_plan/record", agreed=dues)) == 1
    assert [float(balance["amount"]) for balance in call("balances/everyone")] == [0, 0]


settings = {"ADMIN_EMAIL": "keeper@example.com", "ADMIN_PASSWORD": "a-long-password", "DATA": "data", "SMTP": "log"}
with open("server.log", "w") as log:
    server = subprocess.Popen([os.environ["PROGRAM"]], env=os.environ | settings, stdout=log, stderr=log)
    try:
        fill_and_check()
    finally:
        server.terminate()
        server.wait()
