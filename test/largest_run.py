#!/usr/bin/env python3
"""Takes a run of the largest size through the built server, and checks its file independently."""
import collections, datetime, decimal, http.client, json, os, pathlib, socket, subprocess, time
import urllib.error, urllib.request

CARRIER = json.loads((pathlib.Path(__file__).parent.parent / "examples/carrier.json").read_text("utf-8"))
BASIC, ESCAPED = (table["characters"] for table in CARRIER["character_sets"][0]["tables"])
COUNT = 100_000
TWO_DAYS = {"starts_at": "2035-03-01T08:00:00Z", "deadline": "2035-03-02T21:00:00Z"}

# These zones have no summer time, so their offsets in minutes are known without a database.
ZONES = [("Asia/Kathmandu", 345), ("Asia/Tokyo", 540), ("Pacific/Honolulu", -600), ("Africa/Lagos", 60)]
NAMES = ["Ann Lee", "Zoë Marsh", "Jose\u0301 Silva", "李明", "Kim 😀😀😀", "Søren [Jr]", "O'Neil"]


def start():
    settings = {**os.environ, "ADMIN_NAME": "admin", "ADMIN_PASSWORD": "admin's long password"}
    server = subprocess.Popen([os.environ["PROGRAM"]], env=settings, stdout=subprocess.PIPE)
    assert server.stdout.readline(), "the server didn't start"
    return server


def send(token, method, path, body=None):
    headers = {"Authorization": f"Bearer {token}"} if token else {}
    if isinstance(body, dict):
        body, headers["Content-Type"] = json.dumps(body), "application/json"
    elif body is not None:
        headers["Content-Type"] = "text/csv"
    request = urllib.request.Request(os.environ["URL"] + path, body and body.encode(), headers, method=method)
    began = time.monotonic()
    with urllib.request.build_opener(urllib.request.ProxyHandler({})).open(request, timeout=600) as reply:
        text = reply.read().decode()
    print(f"{time.monotonic() - began:5.1f} s  {method} {path}", flush=True)
    return text


def parse(text):
    return json.loads(text, parse_float=decimal.Decimal)


def call(*args):
    return parse(send(*args) or "null")


def refusal(*args):
    try:
        send(*args)
    except urllib.error.HTTPError as error:
        return error.code, parse(error.read())["error"]


def log_in(name):
    return call(None, "POST", "/login", {"name": name, "password": f"{name}'s long password"})["token"]


def hire(name, duty):
    call(log_in("admin"), "POST", "/members", {"name": name, "password": f"{name}'s long password", "duty": duty})
    return log_in(name)


def person(i):
    return f"+1555{i:07}", ZONES[i % len(ZONES)], NAMES[i % len(NAMES)], f"€{i}.00", f"{i % 28 + 1} March"


def largest_file():
    rows = ["phone,time_zone,name,amount,date,note"]
    for i in range(COUNT):
        phone, (zone, _), name, amount, date = person(i)
        rows.append(f"{phone},{zone},{name},{amount},{date},{'x' * 108}")
    file = "\n".join(rows)
    assert 16_000_000 < len(file.encode()) <= 16 << 20
    return file


# Its wordings combine in 256 ways, and it lasts 31 days.
def largest_brief(starts_at):
    return {
        "title": "Payments due",
        "carrier": "acme",
        "template": [
            {"text": "Dear {name}, your payment of ", "shorter": ["{name}: "]},
            {"text": "{amount} is due on {date}. We will never ask for your PIN, your password or a code."},
            {"text": " Call the number on your card if you think that this notice is a mistake."},
            *({"text": f" Offer {n}: ask us today{'!' * n}", "optional": True} for n in range(7)),
        ],
        "quiet_hours": {"from": "21:00", "until": "08:00"},
        "starts_at": starts_at.isoformat(),
        "deadline": (starts_at + datetime.timedelta(days=31)).isoformat(),
    }


def units(segment, character_set):
    if character_set == "UCS-2":
        return len(segment.encode("utf-16-le")) // 2
    return sum(1 if character in BASIC else {character: 2 for character in ESCAPED}[character] for character in segment)


def check_notice(notice, starts_at):
    phone, (_, offset), name, amount, date = person(notice["row"] - 2)
    segments, text = notice["segments"], "".join(notice["segments"])
    required = f"{amount} is due on {date}. We will never ask for your PIN, your password or a code. Call the"
    assert notice["phone"] == phone
    assert text.startswith((f"Dear {name}, your payment of {required}", f"{name}: {required}")), text

    single, multipart = {"GSM-7": (160, 153), "UCS-2": (70, 67)}[notice["character_set"]]
    assert all(units(it, notice["character_set"]) <= (multipart if segments[1:] else single) for it in segments)
    assert notice["cost"] == len(segments) * decimal.Decimal("0.0075")

    first, end = (datetime.datetime.fromisoformat(notice[key].replace("Z", "+00:00")) for key in ("send_at", "send_before"))
    assert starts_at <= first < end <= starts_at + datetime.timedelta(days=31)
    for moment in first, end - datetime.timedelta(seconds=1):
        assert 8 <= (moment + datetime.timedelta(minutes=offset)).hour < 21


# JSON takes six bytes for each of these characters, so 31 MB of text makes a file of 187 MB.
def check_longest_notices(ann, rita, starts_at):
    roomy = {**CARRIER["character_sets"][1], "single_segment_units": 10_000, "multipart_segment_units": 10_000}
    call(ann, "PUT", "/carriers/roomy", {**CARRIER, "max_segments": 255, "character_sets": [roomy]})
    brief = {**largest_brief(starts_at), "carrier": "roomy", "template": [{"text": "{a}{a}{a}"}]}
    run = "/runs/" + call(ann, "POST", "/runs", brief)["id"]
    rows = "".join(f"+1555{i:07},UTC,x{chr(1) * 800_000}\n" for i in range(13))
    call(ann, "PUT", f"{run}/recipients", "phone,time_zone,a\n" + rows)
    call(rita, "POST", f"{run}/release", {"revision": call(ann, "POST", f"{run}/prepare")["revision"]})
    assert send(rita, "GET", f"{run}/outbox").count("\\u0001") == 13 * 2_400_000


def check_most_parts(ann, starts_at):
    template = [{"text": "a", "optional": True}] * 8 + [{"text": "b"}] * 9_992
    brief = {**largest_brief(starts_at), "carrier": "roomy", "template": template}
    run = "/runs/" + call(ann, "POST", "/runs", brief)["id"]
    call(ann, "PUT", run, brief)
    call(ann, "PUT", f"{run}/recipients", "phone,time_zone\n+15550000000,UTC")
    call(ann, "POST", f"{run}/prepare")
    assert call(ann, "GET", f"{run}/notices")["items"][0]["segments"] == ["a" * 8 + "b" * 9_992]


# Each of its 256 versions has 4,996 figures. The second template joins two of them only in its last version.
def check_most_figures(ann, starts_at):
    figures, optional = [{"text": "1 " * 4_995 + "2"}], [{"text": " ", "optional": True}] * 8
    brief = {**largest_brief(starts_at), "carrier": "roomy", "template": figures + optional + [{"text": "."}]}
    run = "/runs/" + call(ann, "POST", "/runs", brief)["id"]
    assert refusal(ann, "PUT", run, {**brief, "template": figures + optional + [{"text": "3"}]}) == (400, "bad_request")
    call(ann, "PUT", f"{run}/recipients", "phone,time_zone\n+15550000000,UTC")
    assert call(ann, "POST", f"{run}/prepare")["summary"]["quote"]["notices"] == 1


# Two stray quotes make one cell of nearly all of the largest file.
def check_farthest_quotes(ann, starts_at):
    run = "/runs/" + call(ann, "POST", "/runs", largest_brief(starts_at))["id"]
    file = largest_file().replace(",x", ',"', 1) + '"'
    assert refusal(ann, "PUT", f"{run}/recipients", file) == (400, "bad_request")


# Every row has quiet hours of its own, all within the run's, and they join into 1,000 sets.
def check_most_places(ann, starts_at):
    call(ann, "PUT", "/carriers/plain", CARRIER)
    brief = {**largest_brief(starts_at), "carrier": "plain", "template": [{"text": "Hello."}]}
    run = "/runs/" + call(ann, "POST", "/runs", brief)["id"]
    clock = [f"{minute // 60:02}:{minute % 60:02}" for minute in range(480)]
    hours = [f"{begins},{ends}" for at, begins in enumerate(clock) for ends in clock[at + 1:]]
    rows = "".join(f"+1555{i % 1_000:07},America/New_York,{hours[i]}\n" for i in range(COUNT))
    call(ann, "PUT", f"{run}/recipients", "phone,time_zone,quiet_from,quiet_until\n" + rows)
    assert call(ann, "POST", f"{run}/prepare")["summary"]["quote"]["notices"] == COUNT


def release(ann, rita, run):
    return call(rita, "POST", f"{run}/release", {"revision": call(ann, "POST", f"{run}/prepare")["revision"]})


def released_reminders(ann, rita, carrier, amount):
    brief = {
        "title": "Reminders",
        "carrier": carrier,
        "template": [{"text": "Pay {amount}."}],
        "quiet_hours": {"from": "21:00", "until": "08:00"},
        **TWO_DAYS,
    }
    run = "/runs/" + call(ann, "POST", "/runs", brief)["id"]
    rows = "".join(f"+1555{i:07},UTC,{amount}\n" for i in range(COUNT))
    call(ann, "PUT", f"{run}/recipients", "phone,time_zone,amount\n" + rows)
    release(ann, rita, run)
    return run


def outbox(sam, run):
    return [parse(line) for line in send(sam, "GET", f"{run}/outbox").split("\n")[:-1]]


def check_all_sent(ann, rita, sam):
    call(ann, "PUT", "/carriers/unbooked", CARRIER)
    run = released_reminders(ann, rita, "unbooked", "$1")
    assert call(sam, "POST", f"{run}/close", {"sent": [it["id"] for it in reversed(outbox(sam, run))]}) == {
        "sent": {"notices": COUNT, "segments": COUNT, "cost": 750},
        "unsent": {"notices": 0, "segments": 0, "cost": 0},
    }
    assert call(ann, "GET", f"{run}/notices?sent=false")["items"] == []
    assert refusal(ann, "POST", f"{run}/follow-up", TWO_DAYS) == (409, "nothing_left")


def begin_download(sam, run, version):
    connection = socket.create_connection(("127.0.0.1", int(os.environ["PORT"])), timeout=600)
    connection.sendall(f"GET {run}/outbox {version}\r\nHost: localhost\r\nAuthorization: Bearer {sam}\r\n\r\n".encode())
    reply = http.client.HTTPResponse(connection)
    reply.begin()
    assert reply.status == 200
    return reply


def is_broken_off(download):
    try:
        download.read()
    except (http.client.IncompleteRead, ConnectionResetError):
        return True
    return False


# This run has a million segments. Its file is too large for the sockets' buffers, so the downloads are
# still under way when it's withdrawn. HTTP/1.0, which some proxies use, has no end marker.
def check_most_segments(ann, rita, sam):
    tiny = {**CARRIER["character_sets"][0], "single_segment_units": 15, "multipart_segment_units": 15}
    call(ann, "PUT", "/carriers/tiny", {**CARRIER, "max_segments": 10, "segments_per_hour": 50_000, "character_sets": [tiny]})
    run = released_reminders(ann, rita, "tiny", "1" * 145)
    downloads = [begin_download(sam, run, version) for version in ("HTTP/1.1", "HTTP/1.0")]
    call(rita, "POST", f"{run}/withdraw")
    assert [is_broken_off(it) for it in downloads] == [True, True]
    assert call(sam, "POST", f"{run}/close", {"sent": []})["unsent"]["segments"] == 1_000_000


def check_half_sent(ann, rita, sam, run, notices, starts_at):
    sent = notices[::2]
    outcome = call(sam, "POST", f"{run}/close", {"sent": [it["id"] for it in sent]})
    assert outcome["sent"]["cost"] == sum(it["cost"] for it in sent)
    assert outcome["unsent"]["cost"] == sum(it["cost"] for it in notices[1::2])

    times = {key: largest_brief(starts_at)[key] for key in ("starts_at", "deadline")}
    rest = "/runs/" + call(ann, "POST", f"{run}/follow-up", times)["id"]
    exceptions = release(ann, rita, rest)["summary"]["exceptions"]
    both = sent + outbox(sam, rest)
    assert len({it["row"] for it in both}) == len(both) == COUNT - exceptions > COUNT * 0.9
    assert max(segments_by_hour(both).values()) == 320


def segments_by_hour(notices):
    by_hour = collections.Counter()
    for notice in notices:
        by_hour[notice["send_at"][:13]] += len(notice["segments"])
    return by_hour


def main():
    starts_at = datetime.datetime.now(datetime.timezone.utc).replace(second=0, microsecond=0) + datetime.timedelta(days=1)
    server = start()
    try:
        ann, rita, sam = hire("ann", "author"), hire("rita", "reviewer"), hire("sam", "sender")

        # This capacity is a little too low, so that some notices miss the deadline.
        call(ann, "PUT", "/carriers/acme", {**CARRIER, "segments_per_hour": 320})
        run = "/runs/" + call(ann, "POST", "/runs", largest_brief(starts_at))["id"]
        call(ann, "PUT", f"{run}/recipients", largest_file())
        call(ann, "POST", f"{run}/prepare")
        revision = call(ann, "POST", f"{run}/prepare")["revision"]
        quote = call(rita, "POST", f"{run}/release", {"revision": revision})["summary"]["quote"]

        server.kill()
        server.wait()
        server = start()
        notices = outbox(sam, run)
        late, position = [], 0
        while position is not None:
            page = call(rita, "GET", f"{run}/exceptions?missing_deadline=true&limit=1000&from={position}")
            late, position = late + page["items"], page["next"]

        check_half_sent(ann, rita, sam, run, notices, starts_at)
        check_all_sent(ann, rita, sam)
        check_most_segments(ann, rita, sam)
        check_longest_notices(ann, rita, starts_at)
        check_most_parts(ann, starts_at)
        check_most_figures(ann, starts_at)
        check_farthest_quotes(ann, starts_at)
        check_most_places(ann, starts_at)
        server.terminate()
        assert server.wait(60) == 0
    finally:
        server.kill()

    assert 0 < len(late) < COUNT // 10, len(late)
    assert sorted(it["row"] for it in notices + late) == list(range(2, COUNT + 2))
    assert quote["cost"] == sum(notice["cost"] for notice in notices)
    for notice in notices:
        check_notice(notice, starts_at)
    by_hour = segments_by_hour(notices)
    assert max(by_hour.values()) == 320 and sum(by_hour.values()) == quote["segments"]


if __name__ == "__main__":
    main()
