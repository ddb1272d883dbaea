#!/usr/bin/env python3
"""Has the built server make the plans with the most text, notices and segments. Each check books a carrier of
its own, so none depends on another.
"""
import http.client, os, socket, sys

sys.dont_write_bytecode = True
from helpers.client import call, draft, hire_each_duty, outbox, prepare_and_release, refusal, send, serving
from helpers.inputs import CARRIER, GSM, MAX_RECIPIENTS, ROOMY_CARRIER, TWO_DAYS, largest_brief


# JSON takes six bytes for each of these characters, so 31 MB of text makes a file of 187 MB.
def check_longest_notices(ann, rita):
    call(ann, "PUT", "/carriers/roomy", ROOMY_CARRIER)
    brief = {**largest_brief(), "carrier": "roomy", "template": [{"text": "{a}{a}{a}"}]}
    rows = "".join(f"+1555{i:07},UTC,x{chr(1) * 800_000}\n" for i in range(13))
    run = draft(ann, brief, "phone,time_zone,a\n" + rows)
    prepare_and_release(ann, rita, run)
    assert send(rita, "GET", f"{run}/outbox").count("\\u0001") == 13 * 2_400_000


def draft_reminders(ann, carrier, amount, count=MAX_RECIPIENTS, times=TWO_DAYS):
    brief = {
        "title": "Reminders",
        "carrier": carrier,
        "template": [{"text": "Pay {amount}."}],
        "quiet_hours": {"from": "21:00", "until": "08:00"},
        **times,
    }
    return draft(ann, brief, "phone,time_zone,amount\n" + "".join(f"+1555{i:07},UTC,{amount}\n" for i in range(count)))


def check_all_sent(ann, rita, sam):
    call(ann, "PUT", "/carriers/unbooked", CARRIER)
    run = draft_reminders(ann, "unbooked", "$1")
    prepare_and_release(ann, rita, run)
    assert call(sam, "POST", f"{run}/close", {"sent": [it["id"] for it in reversed(outbox(sam, run))]}) == {
        "sent": {"notices": MAX_RECIPIENTS, "segments": MAX_RECIPIENTS, "cost": 750},
        "unsent": {"notices": 0, "segments": 0, "cost": 0},
    }
    assert call(ann, "GET", f"{run}/notices?sent=false")["items"] == []
    assert refusal(ann, "POST", f"{run}/follow-up", TWO_DAYS) == (409, "nothing_left")


def begin_download(sam, run, version):
    connection = socket.create_connection(("127.0.0.1", int(os.environ["PORT"])), timeout=600)
    connection.sendall(f"GET {run}/outbox {version}\r\nHost: localhost\r\nAuthorization: Bearer {sam}\r\n\r\n".encode())
    reply = http.client.HTTPResponse(connection)
    reply.begin()
    assert reply.status == 200
    return reply


def is_broken_off(download):
    try:
        download.read()
    except (http.client.IncompleteRead, ConnectionResetError):
        return True
    return False


# This run has a million segments. Its file is too large for the sockets' buffers, so the downloads are
# still under way when it's withdrawn. HTTP/1.0, which some proxies use, has no end marker.
def check_most_segments(ann, rita, sam):
    tiny = {**GSM, "single_segment_units": 15, "multipart_segment_units": 15}
    call(ann, "PUT", "/carriers/tiny", {**CARRIER, "max_segments": 10, "segments_per_hour": 50_000, "character_sets": [tiny]})
    run = draft_reminders(ann, "tiny", "1" * 145)
    prepare_and_release(ann, rita, run)
    downloads = [begin_download(sam, run, version) for version in ("HTTP/1.1", "HTTP/1.0")]
    call(rita, "POST", f"{run}/withdraw")
    assert [is_broken_off(it) for it in downloads] == [True, True]
    assert call(sam, "POST", f"{run}/close", {"sent": []})["unsent"]["segments"] == 1_000_000


# Each notice has 250 segments of one character, so 4,000 of them are just at the limit.
def check_too_many_segments(ann):
    narrowest = {**GSM, "single_segment_units": 1, "multipart_segment_units": 1}
    limits = {"max_segments": 250, "segments_per_hour": 2_000_000}
    call(ann, "PUT", "/carriers/narrowest", {**CARRIER, **limits, "character_sets": [narrowest]})
    afternoon = {"starts_at": "2035-03-01T14:00:00Z", "deadline": "2035-03-01T20:00:00Z"}
    full, over = (draft_reminders(ann, "narrowest", "1" * 245, count, afternoon) for count in (4_000, 4_001))
    quote = call(ann, "POST", f"{full}/prepare")["summary"]["quote"]
    assert quote == {"notices": 4_000, "segments": 1_000_000, "cost": 7_500}
    assert refusal(ann, "POST", f"{over}/prepare") == (409, "run_too_large")
    assert call(ann, "GET", over)["status"] == "draft"


def main():
    with serving():
        ann, rita, sam = hire_each_duty()
        check_longest_notices(ann, rita)
        check_all_sent(ann, rita, sam)
        check_most_segments(ann, rita, sam)
        check_too_many_segments(ann)


if __name__ == "__main__":
    main()
