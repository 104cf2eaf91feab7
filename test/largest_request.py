#!/usr/bin/env python3
"""Takes the largest requests that the forms allow through the built server, up to their release."""
import json
import os
import subprocess
import time
import urllib.error
import urllib.request
import uuid

URL = os.environ["URL"]
PASSWORD = "a long test password"


class Client:
    def __init__(self, email):
        self.cookie = ""
        self.call("account/sign_in", email=email, password=PASSWORD)

    def call(self, name, **arguments):
        headers = {
            "Content-Type": "application/json",
            "Cookie": self.cookie,
            "Idempotency-Key": str(uuid.uuid4()),
            "Origin": URL,
        }
        body = json.dumps(arguments, ensure_ascii=False).encode()
        request = urllib.request.Request(f"{URL}/_calls/{name}", body, headers)
        try:
            reply = urllib.request.urlopen(request, timeout=30)
        except urllib.error.HTTPError as refusal:
            raise SystemExit(f"{name} got {refusal.code}: {refusal.read()}")
        self.cookie = reply.headers.get("Set-Cookie", self.cookie).split(";")[0]
        return json.loads(reply.read() or "null")


def wait_for_server():
    for _ in range(300):
        try:
            return urllib.request.urlopen(f"{URL}/healthz", timeout=5)
        except OSError:
            time.sleep(0.1)
    raise SystemExit("the server didn't start")


def proposal(original, replacement):
    departure = {
        "original": {"kind": "table", "text": original},
        "replacement": {"kind": "table", "text": replacement},
    }
    return {"title": "𝔱" * 120, "page": "𝔭" * 20, "reason": "𝔯" * 2_000, "departure": departure}


def approve(signer, request_id):
    stops = signer.call("sheets/get", id=request_id)["stops"]
    signer.call("signing/approve", seen=next(stop["slip"] for stop in stops if stop["may_approve"]))


def check_long_history(converter, editor, book_id, versions):
    """Together these revisions are more than one call has the memory for."""
    request_id = converter.call("requests/submit", book_id=book_id, proposal=versions[0])
    for count in range(2_000):
        change = {"was": versions[count % 2], "now": versions[1 - count % 2]}
        converter.call("requests/revise", id=request_id, change=change)
    assert editor.call("history/list", id=request_id)[-1]["deed"] == "made revision 2001"
    for revision in (1, 1_000, 2_001):
        earlier = editor.call("history/proposal_at", id=request_id, revision=revision)
        assert earlier == versions[(revision - 1) % 2]


def check_crowded_page(converter, editor, book_id, largest):
    """These requests are also more than one call has the memory for, and all share a page."""
    crowding = largest | {"page": "10000–99999"}
    ids = [
        converter.call("requests/submit", book_id=book_id, proposal=crowding) for _ in range(2_000)
    ]
    for notice, others in (
        (editor.call("same_page/for_new", book_id=book_id, page="99999"), ids),
        (editor.call("same_page/for_request", id=ids[-1], page="10000–99999"), ids[:-1]),
    ):
        assert [neighbor["id"] for neighbor in notice["listed"]] == others[::-1][:5]
        assert notice["more"] == len(others) - 5


def run():
    manager = Client("manager@example.com")
    manager.call("samples/load", password=PASSWORD)
    converter, editor = Client("noor@press.example"), Client("edith@press.example")
    book_id = converter.call("books/list")[0]["id"]

    most_bytes = [proposal("𝔞" * 10_000, letter * 10_000) for letter in "𝔟𝔠"]
    most_words = [proposal(".," * 5_000, marks * 5_000) for marks in (",!", "?.")]
    # Only the first original's columns call for the editor here.
    most_columns = [proposal(cell * 5_000, "|𝔞" * 5_000) for cell in ("𝔞|", "|𝔞")]
    # And here only its last two rows, which are joined.
    apart, joined = ("𝔞|\n" * 3_331 + rows for rows in ("𝔞|\n𝔞|", "𝔞 𝔞|"))
    most_rows = [proposal(original, joined) for original in (apart, joined)]
    for first, second in (most_bytes, most_words, most_columns, most_rows):
        request_id = converter.call("requests/submit", book_id=book_id, proposal=first)
        converter.call("requests/revise", id=request_id, change={"was": first, "now": second})
        approve(editor, request_id)
        approve(manager, request_id)
        sheet = converter.call("sheets/get", id=request_id)
        assert sheet["stage"] == "released" and sheet["proposal"] == second

    check_long_history(converter, editor, book_id, most_bytes)
    check_crowded_page(converter, editor, book_id, most_bytes[0])


settings = {"ADMIN_EMAIL": "manager@example.com", "ADMIN_PASSWORD": PASSWORD}
with subprocess.Popen([os.environ["PROGRAM"]], env=os.environ | settings) as server:
    try:
        wait_for_server()
        run()
    finally:
        server.terminate()
