#!/usr/bin/env python3
"""Checks that preparing gives up after a minute. Run it from the project's top, after `stet build`."""
import os, sys, tempfile, time

sys.dont_write_bytecode = True
sys.path.insert(0, "test")
from helpers.client import call, draft, hire, refusal, serving
from helpers.inputs import CARRIER, largest_brief


# Each of the 256 versions is cut to its very end before a character turns out to be too wide.
def draft_slow_run(ann):
    call(ann, "PUT", "/carriers/acme", {**CARRIER, "max_segments": 255})
    template = [{"text": "{a}" * 800 + "{b}"}] + [{"text": "c", "optional": True}] * 8
    rows = "".join(f"+1555{i:07},UTC,{'x' * 20},e{chr(0x301) * 68}\n" for i in range(20_000))
    return draft(ann, {**largest_brief(), "template": template}, "phone,time_zone,a,b\n" + rows)


def cpu_seconds(server):
    with open(f"/proc/{server.pid}/stat") as stat:
        return sum(map(int, stat.read().split()[13:15])) / os.sysconf("SC_CLK_TCK")


def check(server):
    ann = hire("ann", "author")
    run, began = draft_slow_run(ann), time.monotonic()
    assert refusal(ann, "POST", f"{run}/prepare") == (409, "too_slow")
    assert time.monotonic() - began < 70, time.monotonic() - began
    assert call(ann, "GET", run)["status"] == "draft"

    # The work has stopped too.
    used = cpu_seconds(server)
    time.sleep(2)
    assert cpu_seconds(server) - used < 1


with tempfile.TemporaryDirectory() as folder:
    port = os.environ.setdefault("PORT", "18080")
    os.environ.update(PROGRAM="tmp/main", URL=f"http://127.0.0.1:{port}", DATA=f"{folder}/data")
    with serving() as server:
        check(server)
