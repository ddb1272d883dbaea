#!/usr/bin/env python3
"""Gives the built server the templates and files that are hardest to read. No check depends on another."""
import sys

sys.dont_write_bytecode = True
from helpers.client import call, draft, hire, refusal, serving
from helpers.inputs import CARRIER, MAX_RECIPIENTS, ROOMY_CARRIER, largest_brief, largest_file

ONE_ROW = "phone,time_zone\n+15550000000,UTC"


def check_most_parts(ann):
    call(ann, "PUT", "/carriers/acme", ROOMY_CARRIER)
    brief = {**largest_brief(), "template": [{"text": "a", "optional": True}] * 8 + [{"text": "b"}] * 9_992}
    run = draft(ann, brief, ONE_ROW)
    call(ann, "PUT", run, brief)
    call(ann, "POST", f"{run}/prepare")
    assert call(ann, "GET", f"{run}/notices")["items"][0]["segments"] == ["a" * 8 + "b" * 9_992]


# Each of its 256 versions has 4,996 figures. The second template joins two of them only in its last version.
def check_most_figures(ann):
    call(ann, "PUT", "/carriers/acme", ROOMY_CARRIER)
    figures, optional = [{"text": "1 " * 4_995 + "2"}], [{"text": " ", "optional": True}] * 8
    brief = {**largest_brief(), "template": figures + optional + [{"text": "."}]}
    run = draft(ann, brief, ONE_ROW)
    assert refusal(ann, "PUT", run, {**brief, "template": figures + optional + [{"text": "3"}]}) == (400, "bad_request")
    assert call(ann, "POST", f"{run}/prepare")["summary"]["quote"]["notices"] == 1


# Two stray quotes make one cell of nearly all of the largest file.
def check_farthest_quotes(ann):
    call(ann, "PUT", "/carriers/acme", CARRIER)
    run = draft(ann, largest_brief())
    file = largest_file().replace(",x", ',"', 1) + '"'
    assert refusal(ann, "PUT", f"{run}/recipients", file) == (400, "bad_request")


# Every row has quiet hours of its own, all within the run's, and they join into 1,000 sets.
def check_most_places(ann):
    call(ann, "PUT", "/carriers/acme", CARRIER)
    brief = {**largest_brief(), "template": [{"text": "Hello."}]}
    clock = [f"{minute // 60:02}:{minute % 60:02}" for minute in range(480)]
    hours = [f"{begins},{ends}" for at, begins in enumerate(clock) for ends in clock[at + 1:]]
    rows = "".join(f"+1555{i % 1_000:07},America/New_York,{hours[i]}\n" for i in range(MAX_RECIPIENTS))
    run = draft(ann, brief, "phone,time_zone,quiet_from,quiet_until\n" + rows)
    assert call(ann, "POST", f"{run}/prepare")["summary"]["quote"]["notices"] == MAX_RECIPIENTS


def main():
    with serving():
        ann = hire("ann", "author")
        for check in check_most_parts, check_most_figures, check_farthest_quotes, check_most_places:
            check(ann)


if __name__ == "__main__":
    main()
