# Customer text notice runs

An HTTP service that prepares a bank's bulk text notices. An author uploads a carrier's tables, a
template and recipients. The service gives each recipient the cheapest approved wording, cuts it into
billable segments, and schedules it around quiet hours and the carrier's hourly capacity. A reviewer
inspects the cost and the exceptions, and releases a file for another system to send. That system
reports what it sent, and the author can follow up the rest.

After the example, there's a section each for [authors](#for-authors), [reviewers](#for-reviewers),
[the sending system](#for-the-sending-system) and [admins](#for-admins). Then come the [routes](#routes), and
[what's proved and what's only tested](#whats-proved-and-whats-only-tested).

## Running it
Build the service and start it, from the project's folder:

    stet build
    ADMIN_NAME=admin ADMIN_PASSWORD='the first password' tmp/main

It listens on `HOST` and `PORT` (127.0.0.1:8080), and keeps its data in the folder `DATA` (data/).
The admin adds each member with one duty: `author`, `reviewer` or `sender`. This example takes a run
from its draft to its follow-up. Run it in bash, in another shell in the same folder. It needs Python 3, and
curl 7.82 or later.

```bash
api() { curl -sS -H "Authorization: Bearer $1" "127.0.0.1:8080$2" "${@:3}"; echo; }
field() { python3 -c "import json, sys; print(json.load(sys.stdin)['$1'])"; }
log_in() {
  curl -sS 127.0.0.1:8080/login --json '{"name": "'$1'", "password": "the first password"}' | field token
}

admin=$(log_in admin)
for duty in author reviewer sender; do
  api $admin /members --json '{"name": "'$duty'", "password": "the first password", "duty": "'$duty'"}'
done
author=$(log_in author) reviewer=$(log_in reviewer) sender=$(log_in sender)

api $author /carriers/acme -X PUT --json @examples/carrier.json
run=/runs/$(api $author /runs --json '{
  "title": "Payments due",
  "carrier": "acme",
  "template": [
    {"text": "Dear {name}, your payment of ", "shorter": ["{name}: "]},
    {"text": "{amount} is due on {date}."},
    {"text": " Thank you for banking with us.", "optional": true}
  ],
  "quiet_hours": {"from": "21:00", "until": "08:00"},
  "starts_at": "2035-03-01T12:00:00Z",
  "deadline": "2035-03-01T18:00:00Z"
}' | field id)
api $author $run/recipients -X PUT --data-binary @examples/recipients.csv
api $author $run/prepare -X POST

api $reviewer $run/exceptions    # one recipient is quiet until the deadline, and one has a bad phone
api $reviewer $run/release --json '{"revision": '$(api $reviewer $run | field revision)'}'
api $sender $run/outbox          # two notices, of which Zoë's is shortened to one UCS-2 segment
api $sender $run/close --json '{"sent": ["'${run#/runs/}'-2"]}'    # just the first one went
api $author $run/follow-up --json '{"starts_at": "2035-03-02T12:00:00Z", "deadline": "2035-03-03T12:00:00Z"}'
```

## For authors
You set a carrier's tables, draft a run from a brief, upload its recipients and prepare it, as the example does.
Preparing words, prices and schedules every notice. Each edit, upload or preparation makes a new revision of
the run, and an edit or an upload makes it a draft again.

### Templates
A template is a list of parts. They're joined as they are, so each brings its own spaces. `{name}` is a field,
which stands for a column of the recipients' file. To show a brace, write `{{` or `}}`.

A part is required word for word, unless it has `shorter` wordings or is `optional`. A shorter wording needs
the same fields as the full one, in the same order. An optional part can't have a field.

### Figures
Shortening also protects a notice's figures, such as the amounts and dates that you type. Every version of the
whole notice must have the full one's figures, spelled alike, less those that lie wholly in parts that it drops.
Figures with a field keep their order, as do those without. Otherwise the template gets 400, with a message that
shows a figure that differs. So "3 to 5 days" may become "3-5 days", but not "35 days" or "3 -5 days".

A figure is a stretch of digits in any script, fractions and fields. A field counts as one digit, whatever its
name. Two stretches with a single character between them are one figure, unless that's a letter, white space or
a dash. Hyphens and minus signs are dashes. Passing over a currency sign at either end, a figure also takes in
these, where they touch it:
- It takes in a point or comma at its start, as in `$.50`, unless that directly follows a letter, as in `Rs.500`.
- It takes in a dash at either end, as in `-$50`, unless that leads from a figure straight to a letter or another
  figure, as in `24-hour` or `$5-$10`.
- It takes in round brackets around all of that, as in `($50.00)`.

This rule refuses some faithful wordings: "1000" for "1,000.00", "1 day" for "24 hours", "5%-9%" for "5% to 9%",
and "-5" for "–5". It also [lets some changes through](#what-shortening-doesnt-protect).

### The recipients' file
The file is CSV in UTF-8. It needs the columns `phone` and `time_zone`, and one for each of the template's
fields. A phone is written as in +12025550101. A zone is UTC, Etc/UTC or a place, such as America/New_York.
Names such as EST and Etc/GMT+5 aren't accepted, since they ignore summer time. Values are sent exactly as they
were uploaded, and are never trimmed, normalized or stripped of accents.

- **Each row is one line.** Two stray quotes, such as ditto marks, would make one cell of all the lines between
  them. So an upload gets 400 if any cell or heading holds a CR or LF, even in an unused column. The message
  names the first such row, and the run is unchanged. That also refuses an address that's meant to have two
  lines, and doesn't catch stray quotes that pair up within one line.
- **A file that was cut short inside its last cell is accepted,** so `$1250.00` could go out as `$12`.
- **A spreadsheet's empty rows count.** A blank line is skipped, but a line of commas is an `invalid_phone`.
- **Separately uploaded runs aren't compared.** Someone who's in two uploads gets both notices, so follow
  a run up instead of uploading its rows again.

### Quiet hours
The brief's quiet hours apply to everyone, by their own clock. The columns `quiet_from` and `quiet_until` add
someone's own quiet hours to those. A minute is quiet for all of a phone's rows in a run if it's quiet for any
of them, each by its own zone and hours, even a row that's an exception.

- **A slip in a row loses its quiet hours.** A row isn't consulted if its zone or quiet hours can't be read, as
  with `9:00` for `09:00`, or if it spells the phone differently. The phone's other rows may then be scheduled
  in those hours. Other files aren't consulted either.
- **So can a slip in a heading.** A file is refused if any other heading has "quiet" in it, but hours under a
  heading such as `quite_from` or `dnd_from` are ignored, like any unused column.

### The schedule
- **A short window gets its share of the hour.** In each UTC hour, the notices whose windows last M
  minutes or less have at most M/60 of `segments_per_hour` between them, counting what's
  already booked. At 5,000 an hour, a run from 12:59 puts 83 segments in its first minute.
- **A phone has one window in each hour.** That's the first stretch that isn't quiet, even if a later one is
  longer, so a notice can be late although the rest of the hour is free.
- **The schedule is a quick one.** A nearly full run across distant zones can list several percent as
  late although all would fit. A wording is chosen for its cost, before it's scheduled, so a notice is
  never shortened just to be on time.

### Follow-ups
Once the sender has closed your run, you can follow it up. A follow-up has all of the run's rows that weren't
sent, exceptions included, with their numbers from the first file. The sent rows still count for quiet hours and
duplicates. You can edit its brief, but not its recipients, and it's prepared, released and closed like any run.
A run has one follow-up at most, though discarding that lets another be made.

`GET /runs?needs_follow_up=true` lists your closed runs that have an unsent row or an exception, and no
follow-up. A follow-up counts from its draft until it's discarded, so look for unfinished ones with
`status=draft` and `status=prepared`.

- **Some runs never leave those lists.** A row that can't ever be sent, such as an `invalid_phone` or a
  `duplicate_row`, still calls for a follow-up, and there's no way to correct or dismiss it.
- **A run that was withdrawn as wrong is listed too,** once it's closed. Neither the list nor the follow-up
  mentions the withdrawal, so open the run first.

### Limits on size
A run has up to 100,000 recipients in 16 MiB and 100 columns, 1,000 combinations of zone and quiet hours, 31
days, a million segments and 32 MiB of text. A phone's rows together make one combination. A template has up to
10,000 bytes and 256 combinations of wordings. 100,000 ordinary notices take about a second to prepare, and a run
at the limits takes up to about 500 MB of memory. Preparing gives up after a minute, with `too_slow`.

## For reviewers
`GET /runs?status=prepared` lists the runs that are waiting for you. Open one to see its template, its quote,
its load in each hour and the shortenings that it uses, and read its `/notices` and `/exceptions`. If it
`follows` another run, open that too, to see whether it was withdrawn.

### Exceptions
A row that gets no notice is an exception. It isn't charged for or sent, and doesn't stop a release. Its `row`
is the number that a spreadsheet shows, and it has one of these reasons:

| Reason | What it means |
|-|-|
| `invalid_phone`, `unknown_time_zone`, `invalid_quiet_hours` | That part of the row can't be read. |
| `blank_field` | A value that the template needs has only spaces, control characters and invisible ones. |
| `duplicate_row` | Every cell matches an earlier row's. One phone may still get several different rows' notices. |
| `unsupported_character` | None of the carrier's sets has all the characters of any wording. |
| `too_long` | No wording can be cut into `max_segments`, as when one character is wider than a segment. |
| `quiet_until_deadline` | The recipient is late, because the whole run is in their quiet hours. |
| `no_capacity_before_deadline` | The recipient is late, because none of their windows has room. |

### What shortening doesn't protect
Releasing a run approves its author's shorter wordings. The service protects fields, required parts and
[figures](#figures), but you still have to read each wording for these changes:
- Words such as "million", "CR" and "pm" are protected only in a required part. So are typed names and months,
  and numbers in letters, such as "fifty", 五 or Ⅳ.
- The same goes for any sign that a figure doesn't take in: a currency sign at its end, `%`, `+`, or a dash
  that's beyond a space or an invisible character. So `£{amount}` may become `{amount}`, or even `${amount}`.
- A figure doesn't take in a minus sign beyond its brackets or a currency's letters. So `-(50.00)` may become
  `(50.00)`, and `-US$50` may become `US$50`.
- An optional part is dropped with all that's typed in it, figures included.
- A figure with a field may change places with one that has none.

### Releasing and withdrawing
You release the `revision` that you inspected. That books the run's capacity, which isn't held for it before
then. A release gets 409 if the run has been revised, another run has taken its room, the carrier's tables have
changed, its first notice is overdue, or it has no notices.

A released run never changes, and is kept for good. You or its author can withdraw it, which stops its file from
being fetched, and can't be undone. The sender may have the file already.

## For the sending system
Sign in as a sender, find runs with `GET /runs?status=released`, and fetch each one's `/outbox`. That has a line
of JSON for each notice, earliest first. Send a notice's `segments` to its `phone`, in its `character_set`, from
`send_at` and before `send_before`. Outside that window it may be quiet hours, so a notice whose window has passed
mustn't be sent. A notice's `id` is the same in every download.

- **Watch for withdrawals.** Keep reading `GET /runs?status=withdrawn` while sending, and stop if the run
  is listed. It stays there until it's closed. Once a run is withdrawn or closed, its outbox gets 409, and a
  download under way breaks off, unless the service has already read all of it. Don't use a part of a file.
- **Close every run,** with the ids that you sent, once nothing more of it will go. Do that even if it's
  withdrawn, or all or none of it was sent. Until then it keeps all of its capacity, and can't be followed up.
- **A run that's never closed isn't flagged.** Its outbox is still served after its deadline.
- **Your word is taken, and can't be corrected.** A sent notice that's left off the list may
  be sent again by a follow-up, and an unsent one that's on it never will be.
- **Two senders each get the whole file,** so they could text everyone twice. Either can close the run, which
  takes it off the other's list of withdrawals, and leaves the other's notices counted as unsent.

## For admins
You add members, list them and disable them. A member's duty never changes. You have no duty, but you choose each
first password and could add accounts for yourself, so the split between author and reviewer trusts you.

- **Nobody can follow up a disabled author's run.** A run that they prepared can still be released and closed,
  and a reviewer still finds it by `needs_follow_up=true`, but its unsent rows have to be uploaded again.
- **Disabling a sender doesn't stop their download at once.** It can go on for about half a minute.

### Runs that an earlier build saved
- A run whose template is now refused can still be opened, released if it's prepared, fetched, withdrawn, closed
  and followed up. Preparing it, or its follow-up, gets 400 until the template is edited.
- A file that an earlier build accepted is read as it was then, by its follow-ups too. So have an unreleased
  run's file uploaded again, to check it for stray quotes.
- A run that was prepared before shares were counted is taken to have whole-hour windows, both when it books and
  when it gives back. It could overfill a short window, so have it prepared again before it's released.

## Routes

| Route | Who | What it does |
|-|-|-|
| `POST /login`, `/logout`, `/password` | anyone, then members | The last takes `old_password` and `new_password` |
| `GET /members` | admin | Lists each member who has a duty, by name, with their `id` and whether they're `disabled` |
| `POST /members`, `/members/:id/disable` | admin | Adds a member, or shuts one out |
| `PUT /carriers/:name` | author | Sets a carrier's tables, as in examples/carrier.json |
| `GET /carriers`, `/carriers/:name` | author, reviewer | |
| `POST /runs`, `PUT /runs/:id` | author | Drafts or rewrites a run |
| `PUT /runs/:id/recipients` | author | Replaces its recipients with a CSV file in UTF-8 |
| `POST /runs/:id/prepare` | author | Words, prices and schedules every notice |
| `GET /runs` | all three | Lists an author's own runs, every run for a reviewer, and released, withdrawn and closed ones for a sender, newest first. It takes `status` and `needs_follow_up` |
| `GET /runs/:id` | author, reviewer | Shows the run, with its quote, hourly load, shortenings and counts of exceptions, and any `withdrawal`, `outcome`, `follows` and `followed_by` |
| `GET /runs/:id/notices`, `/exceptions` | author, reviewer | `/exceptions?missing_deadline=true` has just the late ones. A closed run's `/notices` takes `sent=true` or `sent=false` |
| `POST /runs/:id/release` | reviewer | Releases the `revision` that they inspected |
| `DELETE /runs/:id` | author, reviewer | Discards a run that isn't released |
| `GET /runs/:id/outbox` | sender, reviewer | Sends the released file, as a line of JSON for each notice |
| `POST /runs/:id/withdraw` | author, reviewer | Stops a released run's file from being fetched. The run keeps its capacity |
| `POST /runs/:id/close` | sender | Takes the ids of the notices that were `sent`, in up to 16 MiB, and frees the others' capacity |
| `POST /runs/:id/follow-up` | author | Drafts a run of a closed run's unsent rows, with a new `starts_at` and `deadline` |

Lists of runs, notices and exceptions take `limit`, and `from`, which is the last page's `next`. An
error is `{"error": code, "message": …}`. A write that repeats an `idempotency-key` is done once.

### The list of runs
The list has each run's `id`, `title`, `carrier`, `status`, `starts_at`, `deadline` and `recipients`, and any
`quote`, count of `exceptions`, `outcome`, `follows` and `followed_by`. Its costs have no currency, so open the
runs before you add those up.

`status` keeps the runs that are `draft`, `prepared`, `released`, `withdrawn` or `closed`, and `needs_follow_up`
is `true` or `false`. An empty filter is ignored, and any other value gets 400. Send the same filters for each page.

A sender gets no `recipients` or `exceptions`, and gets `followed_by` only once that run is released. They get 403
for `needs_follow_up`, unless `status` rules out closed runs.

## What's proved, and what's only tested

`stet prove --thorough` checks the proofs, and `stet test --thorough --scripts` runs the tests. That leaves
slow/endless_prepare.py, which tests that preparing gives up after a minute. Run it by hand, after `stet build`.

The proofs are about requests that succeed, and take the store's library at its word. That a valid request
does succeed is only tested. So are reading requests, writing any reply but the outbox, and what survives
races, crashes and disk faults. Unless a rule is proved "for every route", it's also only tested that each
route hands the right member and values to the proved code.

### Uploads
It's proved, in src/uploads.stet, that a file is accepted only if no cell that the CSV library finds below
its headings has a CR or LF. That each line which isn't blank is then one row, with its own values, is only
tested. So are the check on the headings, and the row that a refusal names.

### The plan
These are proved, starting in src/proposals.stet, for any brief, file of recipients, carrier and free
capacity. That a run is planned from the right ones is only tested. That includes reading its file back as
it was uploaded, and giving a follow-up the closed run's brief and the first run's file. Each time a plan
is saved, it's checked that the run wasn't revised meanwhile.
- **Wording.** A notice goes to its row's phone, and spells out a version of the template with that
  row's values, byte for byte. Each version has one of the author's wordings for each part, drops
  only optional parts, and has the same fields in the same order. No other version or set would cost
  less, as the service cuts them. That every combination of wordings is among the versions, and their
  order of preference, are only tested. So is that no version is blank.
- **Figures** are checked for every version, each time a run is prepared. It's proved that no version misses
  that check, and that two lists of figures pass just when those with a field are spelled alike and in the same
  order, as are those without. Putting a version's text together for the check, finding its figures and telling
  which were dropped are only tested.
- **Segments.** By the carrier's tables as uploaded, the set that a notice names has all of its
  characters, and each segment is within that set's limit. There are at most `max_segments`, and no
  code point is split. Where the cuts fall is only tested: that each segment is as full as it can be,
  that a text which can be cut isn't refused, and that a letter with its combining accent, or a joined
  emoji, stays whole.
- **The quote** is the sum of each scheduled segment's price in its own set. Each set's cost, each
  hour's segments, and the numbers of notices, exceptions and late recipients are the plan's too. The
  rest of the summary, and `forced_by`, are only tested.
- **Quiet hours.** No minute of a notice's window is before the start or after the deadline, or begins
  in a quiet time of any readable row with that phone. Those are the run's quiet hours and the row's
  own, under `quiet_from` and `quiet_until`, by the clock in the row's zone. Which zones and hours can
  be read is only tested, as is that similar headings are refused. That clocks change only on and by
  whole minutes is tested, for every zone until 2127. The time zone database is built in and trusted, so
  rebuild when a country changes its clocks.
- **Capacity.** A plan gives no hour, or part of one, more segments than it has room for. Its room is its
  share of the carrier's capacity, less what's booked.
- **Nobody is lost.** Each row that the CSV library finds has exactly one notice or one exception,
  or neither if it was already sent. That the library gives each row its own number is checked at run
  time, on every row.
- **An exception's reason is true.** That every faulty row becomes an exception is only tested.
  - A late recipient is quiet for the whole run, or else no hour has room left for their cheapest wording
    in its first stretch that isn't quiet for them. A better packing of the others may still exist.
  - With `unsupported_character`, no set has all the characters of any version. With `too_long`, one has,
    but the service can't cut any version into `max_segments`.
  - A duplicate matches an earlier row.
  - A blank field has only control characters, spaces, and those that Unicode calls default ignorable.
    The library's lists of those are tested on every character.
  - A bad phone, zone or quiet hours fails the service's check of that row. Those checks are only tested.

### The store
These are proved for every route, in src/state/rules.stet, and are also checked on every change:
- Only a reviewer who isn't its author releases a run, just as it was prepared, with the carrier's
  current tables and no notice overdue.
- A run's recipients, notices and exceptions change only with its revision, and never after its release.
- A release books its segments, and takes no hour, or part of one, past its share of the capacity at that time.
- Only a reviewer or its author withdraws a released run. Only a sender closes a run, once, and the
  report never changes. Neither step changes the run's release or quote.
- A closed run's sent and unsent add up to its quote. Bookings only shrink when a run is closed.
- Only a closed run is followed up, by its own author, and it has one follow-up at most.

These are proved too, but nothing checks them at run time:
- A prepared or released run's stored notices add up to its quote and its hours, and fit the sets and
  prices that it was quoted with.
- The rows that are saved as sent are just those that the sender named, each once, and each has a
  notice in that run. The outcome's totals are those of the stored notices that were and weren't named.
- An hour's booking, for each length of window, is the segments of that carrier's released and withdrawn
  runs, and of the sent notices of its closed ones.
- Of a run and its follow-ups, at most one isn't closed. So no row of one upload is in two files that may
  still be sent.

A row that was reported sent never gets another notice in a follow-up. It's proved that a plan leaves out
the rows that it's told were sent. That it was told the right rows is checked each time a plan is saved.

The proofs begin with an empty store, and show that each change keeps these true. Data that an
earlier build saved isn't examined. That closing a run from before shares were counted gives back no share is
only tested. So is what can be done with an earlier run whose template or file would now be refused, which
test/earlier_runs.py tries on data that an earlier build saved.

### The file
The outbox is read from the store in batches. These are proved:
- A batch has the run's stored notices, and none is read once the run is withdrawn or closed.
- A download asks for the batches in order, to the last, and sends one line for each notice that it gets.
- A line is JSON with that notice's id, row, phone, window, set, segments and cost.

That a download gets the batch that it asks for, and so adds up to the quote, is only tested. So is that
the earliest notices come first, that a stopped download visibly fails, and that the reviewer's pages
show the same notices, the sent or unsent ones when asked, and all of the exceptions.

### What's listed
These are proved, in src/access.stet and src/runs.stet:
- Each listed run is one that the member may see, with the times, totals and links that are stored for it.
- A sender's list has no count of recipients or exceptions, and names no unreleased follow-up. A sender
  can't filter closed runs by `needs_follow_up`.
- A run is said to need a follow-up just when one could be drafted for it.

Whether a run needs a follow-up, or can have one, goes by its count of `recipients`. That this count is right
is only tested, and so is that every run with an unsent row is found. That the filters keep the right runs,
and that paging gives each once and newest first, are only tested too.

### Who sees what
It's proved that recipients' stored details can be opened only for the run's author, a reviewer, or a
sender once it's released. It's also proved that a sender can't inspect a run, that an author can't fetch
its file, and that a release is of the revision that's named.

These are only tested:
- No reply to another author, a sender or an admin depends on an unreleased run's recipients.
- A sender isn't told who was left out or why, or of an unreleased follow-up.
- The list of members is right, and only an admin gets it.

A sender can still tell that rows were left out, from gaps in a file's row numbers or new rows in its
follow-up. Other authors can tell how much of each hour is booked.
