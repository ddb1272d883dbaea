#!/usr/bin/env python3
"""Checks that the largest page of runs is full, however much each run's record holds."""
import sys

sys.dont_write_bytecode = True
from helpers.client import call, draft, hire_each_duty, prepare_and_release, serving
from helpers.inputs import CARRIER, GSM, TOMORROW, largest_brief

MAX_LIMIT = 200


# It gives back a half-hour window in each hour of 31 days. The list doesn't show those, so they
# mustn't use up a page's bytes.
def closed_run(ann, rita, sam):
    brief = {
        **largest_brief(TOMORROW.replace(minute=0)),
        "title": "x" * 200,
        "template": [{"text": "Hello."}],
        "quiet_hours": {"from": "00:30", "until": "01:00"},
    }
    hours = [f"{hour:02}:30,{(hour + 1) % 24:02}:00" for hour in range(24)]
    rows = "".join(f"+1555{i // 24:07},UTC,{hours[i % 24]}\n" for i in range(31 * 24))
    run = draft(ann, brief, "phone,time_zone,quiet_from,quiet_until\n" + rows)
    assert len(prepare_and_release(ann, rita, run)["summary"]["by_hour"]) == 31 * 24
    call(sam, "POST", f"{run}/close", {"sent": []})
    return run


def main():
    with serving():
        ann, rita, sam = hire_each_duty()
        narrow = {"character_sets": [GSM], "max_segments": 1, "segments_per_hour": 2}
        call(ann, "PUT", "/carriers/acme", {**CARRIER, **narrow})
        runs = [closed_run(ann, rita, sam) for _ in range(MAX_LIMIT)]
        for member, wanted in (ann, "needs_follow_up=true"), (sam, "status=closed"):
            page = call(member, "GET", f"/runs?{wanted}&limit={MAX_LIMIT}")
            assert ["/runs/" + it["id"] for it in page["runs"]] == runs[::-1] and page["next"] is None


if __name__ == "__main__":
    main()
