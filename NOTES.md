# Notes

## Open questions about the spec
- **May an optional phrase hold a name, an amount or a date?** Dropping it would take that value out
  of the notice, so such a template is refused.
- **What does "hourly capacity" count?** Here it's segments in each UTC clock hour, for one carrier,
  shared by all the runs that are released to it. It isn't a rolling 60 minutes.
- **What's a "character"?** Here it's what a reader sees as one, so a letter stays in the same
  segment as its combining accent, and a joined emoji stays whole.
- **Who approves a shorter wording?** The author lists it in the template, and the reviewer accepts
  it by releasing the run.

## Rules that must always hold
1. Shortening never alters a name, an amount, a date or a required sentence.
2. The quoted cost is the sum of the segments that are really in the file, and no character is split
   between two segments.
3. Nobody's notice is scheduled during their quiet hours.
4. No recipient is silently lost. Each is either scheduled by the deadline or listed as an exception.
5. A carrier is never given more segments in an hour than it can take.
6. Only what a reviewer saw and released is sent, and a released file never changes.
7. Recipients' details are seen only by the run's author, by reviewers and, once they're released,
   by the sending system.
