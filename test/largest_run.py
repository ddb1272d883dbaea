#!/usr/bin/env python3
"""Takes a run of the largest size through the built server, from its draft to its follow-up, and checks its
file independently.
"""
import collections, datetime, decimal, sys

sys.dont_write_bytecode = True
from helpers.client import call, draft, hire_each_duty, outbox, prepare_and_release, serving
from helpers.inputs import CARRIER, GSM, MAX_RECIPIENTS, TOMORROW, largest_brief, largest_file, person

BASIC, ESCAPED = (table["characters"] for table in GSM["tables"])

# This is a little too low, so that some notices miss the deadline.
SEGMENTS_PER_HOUR = 320


def units(segment, character_set):
    if character_set == "UCS-2":
        return len(segment.encode("utf-16-le")) // 2
    return sum(1 if character in BASIC else {character: 2 for character in ESCAPED}[character] for character in segment)


def check_notice(notice):
    phone, (_, offset), name, amount, date = person(notice["row"] - 2)
    segments, text = notice["segments"], "".join(notice["segments"])
    required = f"{amount} is due on {date}. We will never ask for your PIN, your password or a code. Call the"
    assert notice["phone"] == phone
    assert text.startswith((f"Dear {name}, your payment of {required}", f"{name}: {required}")), text

    single, multipart = {"GSM-7": (160, 153), "UCS-2": (70, 67)}[notice["character_set"]]
    assert all(units(it, notice["character_set"]) <= (multipart if segments[1:] else single) for it in segments)
    assert notice["cost"] == len(segments) * decimal.Decimal("0.0075")

    first, end = (datetime.datetime.fromisoformat(notice[key].replace("Z", "+00:00")) for key in ("send_at", "send_before"))
    assert TOMORROW <= first < end <= TOMORROW + datetime.timedelta(days=31)
    for moment in first, end - datetime.timedelta(seconds=1):
        assert 8 <= (moment + datetime.timedelta(minutes=offset)).hour < 21


def segments_by_hour(notices):
    by_hour = collections.Counter()
    for notice in notices:
        by_hour[notice["send_at"][:13]] += len(notice["segments"])
    return by_hour


def late_recipients(rita, run):
    late, position = [], 0
    while position is not None:
        page = call(rita, "GET", f"{run}/exceptions?missing_deadline=true&limit=1000&from={position}")
        late, position = late + page["items"], page["next"]
    return late


def check_file(notices, late, quote):
    assert 0 < len(late) < MAX_RECIPIENTS // 10, len(late)
    assert sorted(it["row"] for it in notices + late) == list(range(2, MAX_RECIPIENTS + 2))
    assert quote["cost"] == sum(notice["cost"] for notice in notices)
    for notice in notices:
        check_notice(notice)
    by_hour = segments_by_hour(notices)
    assert max(by_hour.values()) == SEGMENTS_PER_HOUR and sum(by_hour.values()) == quote["segments"]


def check_half_sent(ann, rita, sam, run, notices):
    sent = notices[::2]
    outcome = call(sam, "POST", f"{run}/close", {"sent": [it["id"] for it in sent]})
    assert outcome["sent"]["cost"] == sum(it["cost"] for it in sent)
    assert outcome["unsent"]["cost"] == sum(it["cost"] for it in notices[1::2])

    times = {key: largest_brief()[key] for key in ("starts_at", "deadline")}
    rest = "/runs/" + call(ann, "POST", f"{run}/follow-up", times)["id"]
    exceptions = prepare_and_release(ann, rita, rest)["summary"]["exceptions"]
    both = sent + outbox(sam, rest)
    assert len({it["row"] for it in both}) == len(both) == MAX_RECIPIENTS - exceptions > MAX_RECIPIENTS * 0.9
    assert max(segments_by_hour(both).values()) == SEGMENTS_PER_HOUR


def main():
    with serving(ends_in_crash=True):
        ann, rita, sam = hire_each_duty()
        call(ann, "PUT", "/carriers/acme", {**CARRIER, "segments_per_hour": SEGMENTS_PER_HOUR})
        run = draft(ann, largest_brief(), largest_file())
        call(ann, "POST", f"{run}/prepare")  # so that the plan that's released replaces one as large
        quote = prepare_and_release(ann, rita, run)["summary"]["quote"]

    with serving():
        notices = outbox(sam, run)
        check_file(notices, late_recipients(rita, run), quote)
        check_half_sent(ann, rita, sam, run, notices)


if __name__ == "__main__":
    main()
