#!/usr/bin/env python3
"""Checks that the largest page of runs is full, however much each run's record holds."""
import datetime, sys

sys.dont_write_bytecode = True
from largest_run import CARRIER, call, hire, largest_brief, release, start

MAX_LIMIT = 200


# It gives back a half-hour window in each hour of 31 days. The list doesn't show those, so they
# mustn't use up a page's bytes.
def closed_run(ann, rita, sam):
    tomorrow = datetime.datetime.now(datetime.timezone.utc) + datetime.timedelta(days=1)
    brief = {
        **largest_brief(tomorrow.replace(minute=0, second=0, microsecond=0)),
        "title": "x" * 200,
        "template": [{"text": "Hello."}],
        "quiet_hours": {"from": "00:30", "until": "01:00"},
    }
    run_id = call(ann, "POST", "/runs", brief)["id"]
    hours = [f"{hour:02}:30,{(hour + 1) % 24:02}:00" for hour in range(24)]
    rows = "".join(f"+1555{i // 24:07},UTC,{hours[i % 24]}\n" for i in range(31 * 24))
    call(ann, "PUT", f"/runs/{run_id}/recipients", "phone,time_zone,quiet_from,quiet_until\n" + rows)
    assert len(release(ann, rita, f"/runs/{run_id}")["summary"]["by_hour"]) == 31 * 24
    call(sam, "POST", f"/runs/{run_id}/close", {"sent": []})
    return run_id


def main():
    server = start()
    try:
        ann, rita, sam = hire("ann", "author"), hire("rita", "reviewer"), hire("sam", "sender")
        narrow = {"character_sets": CARRIER["character_sets"][:1], "max_segments": 1, "segments_per_hour": 2}
        call(ann, "PUT", "/carriers/acme", {**CARRIER, **narrow})
        ids = [closed_run(ann, rita, sam) for _ in range(MAX_LIMIT)]
        for member, wanted in (ann, "needs_follow_up=true"), (sam, "status=closed"):
            page = call(member, "GET", f"/runs?{wanted}&limit={MAX_LIMIT}")
            assert [it["id"] for it in page["runs"]] == ids[::-1] and page["next"] is None
    finally:
        server.kill()


if __name__ == "__main__":
    main()
