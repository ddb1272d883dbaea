# Reviews

## 8 January 2027, at 349c38f
Two bugs were found, both in the rule that a shorter wording keeps its numbers. Cases use examples/carrier.json,
quiet hours from 21:00 until 08:00, and 14:00 to 20:00 UTC on 1 March 2035, unless they say otherwise.

### Bugs
**1. Shortening can drop a typed amount's minus sign or fraction, and that's released.**
- **Input.** Draft a run with this template, upload two rows in UTC with the names Ann Lee and Zoë Marsh,
  and prepare and release it.

      [{"text": "Dear {name}, "},
       {"text": "we have made an adjustment of -$50.00 to your current account.",
        "shorter": ["account adjusted by $50.00."]}]

- **Right answer.** `POST /runs` gets 400, as it does when the amount is typed `$-50.00`. SPEC.md says that
  shortening never alters an amount. Rule 1 in NOTES.md covers a typed number, and lets off just names, months
  and currency signs.
- **What happened.** Every step succeeded. In the outbox, Ann is told of "an adjustment of -$50.00", and Zoë gets
  "Dear Zoë Marsh, account adjusted by $50.00." In the same way, `–50.00` (with an en dash) and `50.00-` went
  out as `50.00`, and a rate of `4½%` went out as `4%`. Drafts were also accepted that shorten `(50.00)` to
  `50.00`, and the Arabic `١٢٫٥٠٠` (12.500) to `١٢٬٥٠٠` (12,500).

**2. A shorter wording that keeps its numbers is refused (minor).**
- **Input.** `POST /runs` with the template `[{"text": "Allow 3 to 5 days", "shorter": ["3-5 days"]}]`.
- **Right answer.** 201. Both have 3 and then 5, digit for digit, which is what NOTES.md asks.
- **What happened.** 400, "a shorter wording has to keep the same numbers, in the same order". So too for
  "Rs. 500 is due" and "Rs.500 due".

### For the owner to decide
Each of these was seen, and could hurt someone, but may be what's wanted.
1. **An amount in a field can read differently once it's shortened.** With `$50` for Zoë, "… pay {amount}", an
   optional " on or before the date of " and "5 March." went out as "… pay $505 March." And `-{amount}` can be
   shortened to `{amount}`. The field itself is intact. Should such templates be refused?
2. **A sender can tell that rows were left out,** although rule 7 says that they learn nothing of exceptions. With
   three rows, of which the middle one is in Asia/Tokyo, the outbox has rows 2 and 4. Should the rule allow that?
3. **A row that can never be sent needs a follow-up for good.** Close a run with every notice sent, and one
   `invalid_phone` or `duplicate_row`. Its follow-up can't be released (`nothing_to_send`) or corrected
   (`is_follow_up`), and discarding that puts the run back in `needs_follow_up=true`. So either that list or
   `status=prepared` fills with work that can't be done. Should an author be able to dismiss such a run?
4. **Nobody can follow up a disabled author's run,** so its unsent rows have to be uploaded again by hand.
5. **The list's costs have no currency.** Runs that one carrier quoted in USD and then in JPY both show 0.015, so
   adding up the month's costs from the list can mix currencies.
6. **Two stray quotes can send one customer another's details.** Of three rows, give the first and last a lone `"`
   (a ditto mark) as the amount. That's valid CSV for one row, whose notice has the second's phone and amount.
   There's no exception. Should a value with a line break be set aside?
7. **A slip in one row lets a phone be texted in its quiet hours.** If the row that has them says `9:00` for
   `09:00`, or has a space after the phone, it's an exception, and the phone's other row gets 14:00. Quiet hours
   that were given in another upload aren't consulted either.
8. **A run that was prepared before shares were counted can still be released.** Two such runs and a new one put
   4,083 segments in the minute from 12:59, whose share is 83. README.md says to prepare such a run again.

These can hurt too, and work as earlier tickets settled them:
- `£{amount}` can be shortened to `{amount}`, and an optional " A late fee of £12 applies." is dropped.
- The same file, uploaded to two runs, is sent twice. A sender's mistaken report can't be corrected.
- A released run keeps its 100 segments in an hour after the capacity is lowered to 4.
- A disabled author's prepared run can be released.
- At one segment an hour, one of five rows was listed as late although all would have fitted.

### What was tried, with no bug found
All of it went through the built server.
- **An independent model:** 2,500 random steps over some 400 runs and follow-ups, with 17 kills and restarts, and
  three callers at once for each closing and follow-up. It checked wordings, cuts, quotes, shares, quiet hours
  across clock changes in 11 zones, and every filter and page of the list for each duty.
- **Callers:** a stranger, the admin, another author and a sender on each of a run's routes, repeated and reused
  idempotency keys, and odd filters, cursors and reports.
- **Files and times:** a byte order mark, blank lines, a file pasted twice, one cut inside a quote, control
  characters, odd headings and zones, and the years 0, 1969 and 9999.
- **Size:** 100,000 notices with a million segments (2.3 s, 485 MB), 1,000 sets of quiet hours over 31 days, a
  16 MB cell, 12 large runs prepared and released at once, and a list of 1,500 bulky closed runs.
- **Interruptions:** a kill while preparing, a slow download, and a withdrawal or a kill during one, which visibly
  failed in both HTTP/1.0 and 1.1. Data saved by 0e5830d was listed, closed and followed up.

## 8 January 2027, a second review, at 6e0bb0b
This looked where the first didn't, and found two more bugs. The code hasn't changed, so the first's two are still
open. Cases use the same carrier, quiet hours and times, and rows in UTC.

### Bugs
**1. With a digit in a field's name, a shorter wording can change a date, and the right wording is refused.**
- **Input.** Draft a run with this template, upload this file, and prepare and release it.

      [{"text": "Dear {name}, "},
       {"text": "the payment for your credit card ending {last4} is due on 3/4.",
        "shorter": ["pay by 4/3 for card {last4}."]}]

      phone,time_zone,name,last4
      +12025550101,UTC,Ann Lee,1234
      +12025550102,UTC,Zoë Marsh,5678

- **Right answer.** `POST /runs` gets 400, and gets 201 if the shorter wording says `3/4`. SPEC.md says that
  shortening never alters a date, and NOTES.md asks for the same numbers in the same order. Those are the answers
  when the field is called `{card}`.
- **What happened.** It was the other way round. The wording with `4/3` was released, so Ann is told "due on 3/4",
  and Zoë gets "Dear Zoë Marsh, pay by 4/3 for card 5678." The wording with `3/4` got 400.
- **How likely it is.** The changed date takes a coincidence of digits, but the refusal doesn't. "Your card ending
  {last4} was charged $25." can't be shortened to "$25 charged to {last4}." either, though with `{card}` it can.

**2. A file is refused when two unused columns have the same heading (minor).**
- **Input.** With the template "Pay {amount}.", upload this file.

      phone,time_zone,amount,Address,Address
      +12025550101,UTC,1,a,b

- **Right answer.** 200, with one recipient. NOTES.md says that unused columns are ignored, unless a heading has
  "quiet" in it. Several columns with no heading are accepted.
- **What happened.** 400, "two columns have the same name, on line 1".

### For the owner to decide
Each of these was seen, and could hurt someone, but may be what's wanted.
1. **The words that belong to a number aren't protected.** In released files, Zoë got "$5" where Ann got
   "$5 million". So too "50.00 DR" for "50.00 CR", "five" for "fifty", and "9am" for "9pm". And
   `${dollars}.{cents}` was shortened to `${dollars}{cents}`, so $12.50 went out as $1250. README.md warns of none of
   these. Is the reviewer's reading enough?
2. **A file that was withdrawn as wrong is listed as needing a follow-up.** Withdraw a run, and close it with nothing
   sent. It's in `needs_follow_up=true`, and neither its entry nor its follow-up mentions the withdrawal. The
   follow-up was released with the same rows. Should the list and the follow-up's reviewer be told of a withdrawal?
3. **Two sending systems can text everyone twice.** Each sender gets the whole file, and either can close it. Once
   one closes a withdrawn run, it leaves the other's `status=withdrawn`, which is all that README.md says to
   watch. A follow-up then has every row that the first didn't report. Should a run belong to one sender?
4. **A run that the sender never closes isn't flagged.** After its deadline had really passed, its outbox was still
   served, and it wasn't in `needs_follow_up=true`. Should the list show overdue runs?
5. **A file that was cut short inside its last cell is sent.** `$1250.00` cut to `$12` went out as "Pay $12." That's
   valid CSV. Should a file have to end with a line break? An upload that breaks off in transit is rightly refused.
6. **Quiet hours under a heading without "quiet" are ignored.** With 13:00 to 18:00 under `quite_from` and
   `quite_until`, or `dnd_from` and `dnd_until`, the row got 14:00. Should the reviewer see the unused headings?
7. **A spreadsheet's empty rows count as recipients.** Two rows and two lines of `,,` make four recipients, of whom
   two are `invalid_phone`. That's an easy way into the first review's item 3. Should they be skipped, as blank
   lines are?
8. **Disabling a sender doesn't stop their download at once.** A slow one went on for 27 s, and got some 46,000
   notices before it was cut.

This can hurt too, and works as NOTES.md says. In a run from 14:00 to 15:00, with 1,000 rows that are quiet from
14:01 until 14:10, 917 were listed as late although the last 50 minutes were free.

### What was tried, with no bug found
All of it went through the built server.
- **Other carriers:** 400 drawn carriers of up to eight sets, with tied and zero prices, against an independent model
  of the wording, set, cuts, `forced_by`, savings, and counts of shortenings and reasons. Also odd prices and tables.
- **Characters:** 3,000 notices of flags, joined emoji, keycaps, CR LF, and Indic, Thai, Arabic and Korean clusters.
- **Zones:** all 520 that are accepted, on each day of the coming year, against Python's reading of the built-in
  database (2026f). Against an older database (2025b), 12 zones in Canada, Cuba and Morocco differ.
- **The real clock:** releasing, preparing and following up after a start had passed.
- **Stored files:** cut short, with a flipped bit, missing, reached through a link, opened by a second server, and
  refusing a write. No damage gave a wrong outbox, or brought back a withdrawn run. The log had no phone, amount,
  token or password.
- **Uploads and pages:** UTF-16, Latin-1, gzip, a form, semicolons, chunks, a broken connection, and odd queries on
  a run's notices.
- **Accounts:** names that differ in case or in how an accent is spelled, old tokens after a new password, a restart
  with the admin's first password still set, and an admin disabling themselves.
- **Size:** a million segments at nearly the highest price, 10,000 parts over 744 hours through every stage, 100,000
  rows through 29 follow-ups, and a withdrawn run behind 50,000 newer ones.
