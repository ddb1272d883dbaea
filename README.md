# Customer text notice runs

An HTTP service that prepares a bank's bulk text notices. An author uploads a carrier's tables, a
template and recipients. The service gives each recipient the cheapest approved wording, cuts it into
billable segments, and schedules it around quiet hours and the carrier's hourly capacity. A reviewer
inspects the cost and the exceptions, and releases a file for another system to send.

## Running it

    stet build
    ADMIN_NAME=admin ADMIN_PASSWORD='the first password' tmp/main

It listens on `HOST` and `PORT` (127.0.0.1:8080), and keeps its data in the folder `DATA` (data/).
The admin adds each member with one duty: `author`, `reviewer` or `sender`. In another shell:

```sh
api() { curl -sS -H "Authorization: Bearer $1" "127.0.0.1:8080$2" "${@:3}"; echo; }
field() { python3 -c "import json, sys; print(json.load(sys.stdin)['$1'])"; }
log_in() {
  curl -sS 127.0.0.1:8080/login --json '{"name": "'$1'", "password": "the first password"}' | field token
}

admin=$(log_in admin)
for duty in author reviewer sender; do
  api $admin /members --json '{"name": "'$duty'", "password": "the first password", "duty": "'$duty'"}'
done
author=$(log_in author) reviewer=$(log_in reviewer) sender=$(log_in sender)

api $author /carriers/acme -X PUT --json @examples/carrier.json
run=/runs/$(api $author /runs --json '{
  "title": "Payments due",
  "carrier": "acme",
  "template": [
    {"text": "Dear {name}, your payment of ", "shorter": ["{name}: "]},
    {"text": "{amount} is due on {date}."},
    {"text": " Thank you for banking with us.", "optional": true}
  ],
  "quiet_hours": {"from": "21:00", "until": "08:00"},
  "starts_at": "2035-03-01T12:00:00Z",
  "deadline": "2035-03-01T18:00:00Z"
}' | field id)
api $author $run/recipients -X PUT --data-binary @examples/recipients.csv
api $author $run/prepare -X POST

api $reviewer $run/exceptions    # one recipient is quiet until the deadline, and one has a bad phone
api $reviewer $run/release --json '{"revision": '$(api $reviewer $run | field revision)'}'
api $sender $run/outbox          # two notices, of which Zoë's is shortened to one UCS-2 segment
```

## Routes

| Route | Who | What it does |
|-|-|-|
| `POST /login`, `/logout`, `/password` | anyone, then members | The last takes `old_password` and `new_password` |
| `POST /members`, `/members/:id/disable` | admin | Adds a member, or shuts one out |
| `PUT /carriers/:name` | author | Sets a carrier's tables, as in examples/carrier.json |
| `GET /carriers`, `/carriers/:name` | author, reviewer | |
| `POST /runs`, `PUT /runs/:id` | author | Drafts or rewrites a run |
| `PUT /runs/:id/recipients` | author | Replaces its recipients with a CSV file in UTF-8 |
| `POST /runs/:id/prepare` | author | Words, prices and schedules every notice |
| `GET /runs` | all three | Lists an author's own runs, every run for a reviewer, and released ones for a sender |
| `GET /runs/:id` | author, reviewer | Shows the run, with its quote, hourly load, shortenings and counts of exceptions |
| `GET /runs/:id/notices`, `/exceptions` | author, reviewer | `/exceptions?missing_deadline=true` has just the late ones |
| `POST /runs/:id/release` | reviewer | Releases the `revision` that they inspected |
| `DELETE /runs/:id` | author, reviewer | Discards a run that isn't released |
| `GET /runs/:id/outbox` | sender, reviewer | Sends the released file, as a line of JSON for each notice |

Lists of runs, notices and exceptions take `limit`, and `from`, which is the last page's `next`. An
error is `{"error": code, "message": …}`. A write that repeats an `idempotency-key` is done once.

- **A template** is a list of parts, which are joined as they are, so each brings its own spaces. A
  part is required word for word, unless it has `shorter` wordings or is `optional`. `{name}` is a
  column of the recipients' file, and `{{` and `}}` are braces.
- **Recipients** need the columns `phone` (as in +12025550101) and `time_zone` (as in
  America/New_York). `quiet_from` and `quiet_until` add someone's own quiet hours to the run's.
- **The sending system** sends a notice's `segments` from `send_at` and before `send_before`. Outside
  that window it may be quiet hours, so a notice whose window has passed mustn't be sent.
- **Limits.** A run has up to 100,000 recipients in 16 MiB and 100 columns, 1,000 combinations of zone
  and quiet hours, 31 days, a million segments and 32 MiB of text. A template has up to 10,000 bytes
  and 256 combinations of wordings. 100,000 ordinary notices take about a second to prepare, and a
  run at the limits takes up to about 500 MB of memory.

## What's proved, and what's only tested

These are proved for every input, of the plan and summary that preparing a run works out:
- Every version of a template has the same required text and fields in the same order, and a notice's
  segments spell out one version with its recipient's values, byte for byte. Reading the CSV file
  and the template, including which of its parts are required, is only tested.
- A text's segments join up to that text, and each fits its character set's limit. No code point is
  split, since a segment is valid text. Keeping a letter with its combining accent, keeping a joined
  emoji whole, and laying out the carrier's tables are only tested.
- The quote is the sum of each scheduled segment's price. Giving a notice its character set's price,
  and the totals by hour and by set, are only tested.
- No minute of a notice's window is in its recipient's quiet hours, before the start or after the
  deadline. Offsets come from the time zone database that's built in, so rebuild when a country
  changes its clocks. Turning an offset into the local time of day is only tested.
- No hour gets more segments than the room that it was given. Working out that room from other runs'
  bookings is only tested.
- There are as many notices and exceptions as rows that were read. That each row appears exactly once
  is only tested.

It's also proved that recipients' stored details can be opened only for the run's author, a reviewer,
or a sender once it's released, and that the check before a release passes only the named revision,
with unchanged tables, before its first notice is due. That each route asks these about the right
member and action is only tested.

These are checked on every change to the store: only a reviewer releases a run, just as it was
prepared; a released run and its notices never change; and a release books its segments within each
hour's capacity.

These are only tested: that the cheapest wording is chosen, that a notice is late only if none of its
open hours has room, that the saved pages and the file match the plan, and what survives races,
crashes and disk faults.
