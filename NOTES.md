# Notes

## Rules that must always hold
1. Shortening never alters a name, an amount, a date or a required sentence. That means a field, a
   required part, or a figure, as README.md defines it. Shortening never adds, alters, joins or splits a
   figure, and loses one only by dropping all of it. Any other typed word or sign that matters belongs in
   a required part, as does a figure that mustn't be dropped.
2. The quoted cost is the sum of the segments that are really in the file, and no character is split
   between two segments. A character is what a reader sees as one, such as a letter with its combining
   accent, or a joined emoji.
3. No phone is scheduled in a minute that any of its readable rows in that run makes quiet. For a
   follow-up, those are all of its rows in the first file, even ones that were sent.
4. No recipient is silently lost. Each is either scheduled by the deadline or listed as an exception.
5. No release gives an hour more than the carrier's capacity, or a part of an hour more than its share.
   In each UTC hour, the segments whose windows last M minutes or less may be at most M/60 of the
   capacity, rounded down, counting all that's booked with that carrier.
6. Only what a reviewer saw and released is sent, and a released file never changes.
7. Recipients' details are seen only by the run's author, by reviewers and, once they're released,
   by the sending system. A sender learns nothing of exceptions, or of an unreleased follow-up. This allows
   gaps in a file's row numbers. It also lets a sender see that a released run `follows` another, though
   a follow-up with more notices than were unsent shows that some of its rows were once exceptions.
8. Across a run and its follow-ups, a row that was reported sent never gets another notice, and no row
   is in two released files that aren't yet closed.
9. A closed run's sent and unsent add up to its quote.
10. What's booked is exactly the notices that were sent or still might be: all of a released or withdrawn
    run's, and the sent ones of a closed run.
11. Every total in the list of runs is the run's own, as it stands now.
12. While no run changes, paging through a filtered list gives each matching run once, and no others.
13. In a newly uploaded file, each line below the headings that isn't blank is exactly one row, and a
    notice's values all come from its own line.

## Other rules that a user would notice
### Wordings
- A notice is shortened only if that makes it cheaper, or it can't be sent otherwise. Among equally
  cheap versions, the one that drops fewest parts wins, and then the one with the earliest wordings.
- In a figure, a character is what a reader sees as one, so a letter with a combining mark is a letter.
  Superscript and circled digits are digits. Arabic and full-width points and commas count, as do
  full-width round brackets. A soft hyphen isn't a dash, since it would let "3 to 5" show as "35".
- A template is refused if it could be shortened to just spaces, control characters and invisible ones.
- The message that shows a changed figure isn't logged.

### Carriers
- Of equally cheap character sets that have all of a notice's characters, the first is used.
  `forced_by` is the first character that the carrier's first set lacks.
- A carrier is refused if a set lists a character twice, or `max_segments` is over `segments_per_hour`.
- Any author may replace a carrier's tables. Runs that are already released keep their price and hours,
  even if those are over a capacity that's been lowered. A share that's then too full only stops the notices
  that would add to it, so those with longer windows can still have the rest of the hour.

### Files
- Column names ignore ASCII case and the spaces around them. But a template spells a column one way
  throughout, so one with both `{name}` and `{Name}` can't be prepared.
- A repeated heading is refused, even if it's unused. Several columns may have no heading.
- The limit of 1,000 combinations counts the different sets of zone and quiet hours, as they're spelled,
  that phones have. A set can be of any size. A phone isn't counted if all of its rows are set aside as
  the file is read, which includes those that were already sent.

### Times
- Quiet hours include `from` and not `until`. They're whole minutes, and the two can't be equal.
- In any run, a follow-up included, the start is rounded up to a whole minute, and the deadline down. The run
  can't be prepared once its start has passed.
- A notice's segments all go in one hour. Earlier rows are served first, and get the earliest hour with
  room. If that leaves some late, the least wanted hours are tried first, and that schedule is kept if
  it leaves fewer late.

### Closing and following up
- A sent id has to be spelled just as in the file. A bad one gets `unknown_notice` or `repeated_notice`,
  but only if the run could otherwise be closed.
- `sent=true` and `sent=false` go by that run's own closing, whatever a follow-up sends later.
- An upload to a follow-up gets `is_follow_up`, or `released` once it's released.

### Members
- Members are listed by name whatever its case, and otherwise by code point, so Émile comes after Zoë.
