#!/usr/bin/env python3
"""Checks what can still be done with runs whose template or file would now be refused.

earlier_data/ was saved by the build of 4e37137, and has three runs of two rows each. "Released" and "Prepared"
shorten -$50.00 to $50.00, and earlier_outbox.jsonl is the first one's file, as that build sent it. "Two lines"
is released too, and has a line break in its first row's address.
"""
import pathlib, shutil, sys

sys.dont_write_bytecode = True
from helpers.client import call, log_in, outbox, refusal, send, serving
from helpers.inputs import TWO_DAYS

HERE = pathlib.Path(__file__).parent


def follow_up(ann, sam, run, sent):
    call(sam, "POST", f"{run}/close", {"sent": [sent["id"]]})
    return "/runs/" + call(ann, "POST", f"{run}/follow-up", TWO_DAYS)["id"]


def prepared_notices(ann, run):
    call(ann, "POST", f"{run}/prepare")
    return [(it["row"], it["character_set"], it["segments"]) for it in call(ann, "GET", f"{run}/notices")["items"]]


def check_released(ann, sam, run):
    assert send(sam, "GET", f"{run}/outbox") == (HERE / "earlier_outbox.jsonl").read_text("utf-8")
    rest = follow_up(ann, sam, run, outbox(sam, run)[0])
    assert refusal(ann, "POST", f"{rest}/prepare") == (400, "bad_request")

    brief = call(ann, "GET", rest)["brief"]
    brief["template"][1]["shorter"] = ["account adjusted by -$50.00."]
    call(ann, "PUT", rest, brief)
    assert prepared_notices(ann, rest) == [(3, "UCS-2", ["Dear Zoë Marsh, account adjusted by -$50.00."])]


def check_prepared(ann, rita, sam, run):
    shown = call(rita, "GET", run)
    assert refusal(ann, "POST", f"{run}/prepare") == (400, "bad_request")
    assert call(rita, "GET", run) == shown

    call(rita, "POST", f"{run}/release", {"revision": shown["revision"]})
    first, _ = outbox(sam, run)
    call(rita, "POST", f"{run}/withdraw")
    follow_up(ann, sam, run, first)


def check_two_lines(ann, sam, run):
    rest = follow_up(ann, sam, run, outbox(sam, run)[1])
    assert prepared_notices(ann, rest) == [(2, "GSM-7", ["Sent to 1 High St\nLeeds."])]


def main():
    shutil.copytree(HERE / "earlier_data", "data")
    with serving():
        ann, rita, sam = log_in("ann"), log_in("rita"), log_in("sam")
        runs = {it["title"]: "/runs/" + it["id"] for it in call(ann, "GET", "/runs")["runs"]}
        check_released(ann, sam, runs["Released"])
        check_prepared(ann, rita, sam, runs["Prepared"])
        check_two_lines(ann, sam, runs["Two lines"])


if __name__ == "__main__":
    main()
