# Notes

## Rules that must always hold
1. Shortening never alters a name, an amount, a date or a required sentence. That means a field, a
   required part, or a figure, as README.md defines it. Shortening never adds, alters, joins or splits a
   figure, and loses one only by dropping all of it. Any other typed word or sign that matters belongs in
   a required part, as does a figure that mustn't be dropped.
2. The quoted cost is the sum of the segments that are really in the file, and no character is split
   between two segments. A character is what a reader sees as one, such as a letter with its combining
   accent, or a joined emoji.
3. No phone is scheduled in a minute that any of its readable rows in that run makes quiet. For a
   follow-up, those are all of its rows in the first file, even ones that were sent.
4. No recipient is silently lost. Each is either scheduled by the deadline or listed as an exception.
5. No release gives an hour more than the carrier's capacity, or a part of an hour more than its share.
   In each UTC hour, the segments whose windows last M minutes or less may be at most M/60 of the
   capacity, rounded down, counting all that's booked with that carrier.
6. Only what a reviewer saw and released is sent, and a released file never changes.
7. Recipients' details are seen only by the run's author, by reviewers and, once they're released,
   by the sending system. A sender learns nothing of exceptions, or of an unreleased follow-up. This allows
   gaps in a file's row numbers. It also lets a sender see that a released run `follows` another, though
   a follow-up with more notices than were unsent shows that some of its rows were once exceptions.
8. Across a run and its follow-ups, a row that was reported sent never gets another notice, and no row
   is in two released files that aren't yet closed.
9. A closed run's sent and unsent add up to its quote.
10. What's booked is exactly the notices that were sent or still might be: all of a released or withdrawn
    run's, and the sent ones of a closed run.
11. Every count and cost in the list of runs is the run's own, as it stands now.
12. While no run changes, paging through a filtered list gives each matching run once, and no others.
13. In a newly uploaded file, each line below the headings that isn't blank is exactly one row, and a
    notice's values all come from its own line.

## Other rules that a user would notice
- A notice is shortened only if that makes it cheaper, or it can't be sent otherwise. Among equally
  cheap versions, the one that drops fewest parts wins, and then the one with the earliest wordings.
- A shorter wording has to have the same fields as the full one, in the same order.
- In a figure, a character is what a reader sees as one, so a letter with a combining mark is a letter.
  Superscript and circled digits are digits. Arabic and full-width points and commas count, as do
  full-width round brackets. A soft hyphen isn't a dash, since it would let "3 to 5" show as "35".
- The author lists the shorter wordings, and the reviewer approves them by releasing the run.
- A template spells a column one way throughout, so one with both `{name}` and `{Name}` can't be prepared.
- A value or a wording is blank if it has only spaces, control characters and invisible ones. A template
  that could be shortened to a blank is refused.
- Values are sent exactly as they were uploaded. They're never trimmed, normalized or stripped of accents.
- The cheapest character set that has all of a notice's characters is used, or the first in a tie.
  `forced_by` is the first character that the carrier's first set lacks.
- A carrier is refused if a set lists a character twice, or `max_segments` is over `segments_per_hour`.
- Any author may replace a carrier's tables. Runs that are already released keep their price and hours,
  even if those are over a capacity that's been lowered.
- Quiet hours include `from` and not `until`. They're whole minutes, and the two can't be equal.
- Rows share a phone only if they spell it alike, so an `invalid_phone` row counts for no other.
- The limit of 1,000 combinations counts the different sets of zone and quiet hours, as they're spelled,
  that phones have. A set can be of any size. A phone isn't counted if all of its rows are set aside as
  the file is read, which includes those that were already sent.
- The start is rounded up to a whole minute, and the deadline down.
- In each hour, a phone's window is the first stretch that isn't quiet, even if a later one is longer.
- A notice's segments all go in one hour. Earlier rows are served first, and get the earliest hour with
  room. If that leaves some late, the least wanted hours are tried first, and that schedule is kept if
  it leaves fewer late.
- A row becomes an exception for one of these reasons: `invalid_phone`, `blank_field`, `duplicate_row`,
  `unknown_time_zone`, `invalid_quiet_hours`, `unsupported_character`, `too_long`,
  `quiet_until_deadline` or `no_capacity_before_deadline`. It isn't charged for or sent, and doesn't
  stop a release. Its `row` is the number that a spreadsheet shows.
- `unsupported_character` means that no set has all the characters of any wording. Any other notice
  that can't be sent is `too_long`, as is one with a single character that's wider than a segment.
- A row is a duplicate only if every cell matches an earlier row's, so one phone may get several notices.
- A time zone is UTC, Etc/UTC or a place, such as America/New_York. Names such as EST and Etc/GMT+5 are
  refused, since they ignore summer time.
- Column names ignore ASCII case and the spaces around them. Unused columns are ignored, but a file is
  refused if "quiet" is in any heading other than `quiet_from` and `quiet_until`.
- A repeated heading is refused, even if it's unused. Several columns may have no heading.
- Each edit, upload or preparation makes a new revision. An edit or an upload makes the run a draft again.
- A run can't be prepared once its start has passed.
- Capacity is booked at release, and not before. A release is refused if another run has taken its
  room, the carrier's tables have changed, its first notice is overdue, or it has no notices.
- A share that's over a lowered capacity only stops the notices that would add to it, so those with
  longer windows can still have the rest of the hour.
- A run that was prepared before shares were counted is taken to have whole-hour windows, both when it
  books and when it gives back.
- A disabled author's prepared run can still be released.
- A released run is kept for good. It can be withdrawn and closed, and neither of those can be undone.
- A download that's under way when its run is withdrawn or closed is broken off, unless the service has
  already read all of the file.
- A sent id has to be spelled just as in the file. A bad one gets `unknown_notice` or `repeated_notice`,
  but only if the run could otherwise be closed.
- `sent=true` and `sent=false` go by that run's own closing, whatever a follow-up sends later.
- A follow-up's times are checked as any brief's are. Once it's released, an upload to it gets `released`.
- Only a run's own author follows it up, so a disabled author's run can't be. A reviewer still finds it
  by `needs_follow_up=true`.
- A run whose follow-up is only a draft doesn't need one, and needs one again if that's discarded.
- Members are listed by name whatever its case, and otherwise by code point, so Émile comes after Zoë.
- A member's duty never changes. An admin has none, but chooses each first password and could add
  accounts for themselves, so the split between author and reviewer trusts the admin.
