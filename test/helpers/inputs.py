"""The carrier, times, file and brief that scripts share."""
import datetime, json, pathlib

CARRIER = json.loads((pathlib.Path(__file__).resolve().parents[2] / "examples/carrier.json").read_text("utf-8"))
GSM, UCS = CARRIER["character_sets"]
ROOMY_CARRIER = {
    **CARRIER,
    "max_segments": 255,
    "character_sets": [{**UCS, "single_segment_units": 10_000, "multipart_segment_units": 10_000}],
}

MAX_RECIPIENTS = 100_000
TOMORROW = datetime.datetime.now(datetime.timezone.utc).replace(second=0, microsecond=0) + datetime.timedelta(days=1)
TWO_DAYS = {"starts_at": "2035-03-01T08:00:00Z", "deadline": "2035-03-02T21:00:00Z"}

# These zones have no summer time, so their offsets in minutes are known without a database.
ZONES = [("Asia/Kathmandu", 345), ("Asia/Tokyo", 540), ("Pacific/Honolulu", -600), ("Africa/Lagos", 60)]
NAMES = ["Ann Lee", "Zoë Marsh", "Jose\u0301 Silva", "李明", "Kim 😀😀😀", "Søren [Jr]", "O'Neil"]


def person(i):
    return f"+1555{i:07}", ZONES[i % len(ZONES)], NAMES[i % len(NAMES)], f"€{i}.00", f"{i % 28 + 1} March"


def largest_file():
    rows = ["phone,time_zone,name,amount,date,note"]
    for i in range(MAX_RECIPIENTS):
        phone, (zone, _), name, amount, date = person(i)
        rows.append(f"{phone},{zone},{name},{amount},{date},{'x' * 108}")
    file = "\n".join(rows)
    assert 16_000_000 < len(file.encode()) <= 16 << 20
    return file


# Its wordings combine in 256 ways, and it lasts 31 days.
def largest_brief(starts_at=TOMORROW):
    return {
        "title": "Payments due",
        "carrier": "acme",
        "template": [
            {"text": "Dear {name}, your payment of ", "shorter": ["{name}: "]},
            {"text": "{amount} is due on {date}. We will never ask for your PIN, your password or a code."},
            {"text": " Call the number on your card if you think that this notice is a mistake."},
            *({"text": f" Offer {n}: ask us today{'!' * n}", "optional": True} for n in range(7)),
        ],
        "quiet_hours": {"from": "21:00", "until": "08:00"},
        "starts_at": starts_at.isoformat(),
        "deadline": (starts_at + datetime.timedelta(days=31)).isoformat(),
    }
