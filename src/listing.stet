// What the list of runs says about each run, and which runs it keeps.
import json { Json }
import ./outcomes { Outcome }
import ./runs { Run, Status }
import ./summaries { Total }

// A run has to match each field that isn't none.
pub data Filter { status: Status?, needs_follow_up: Bool? }

pub fn Filter.keeps(self, run: Run) -> Bool {
  (@status is none or @status == run.status())
    and (@needs_follow_up is none or @needs_follow_up == run.needs_follow_up())
}

// Whether a closed run needs a follow-up depends on its exceptions, and on a follow-up that may be
// a draft.
pub fn Filter.inspects_runs(self) -> Bool {
  @needs_follow_up is not none and (@status is none or @status == :closed)
}

// A field that's none is left out of the reply.
pub data ListedRun {
  id: Text,
  title: Text,
  carrier: Text,
  status: Status,
  starts_at: Moment,
  deadline: Moment,
  recipients: Size? = none,
  quote: Total?,
  exceptions: Int? = none,
  outcome: Outcome?,
  follows: Text?,
  followed_by: Text? = none,
}

pub ListedRun is Json

pub spec fn ListedRun.outlines(self, run: Run) -> Bool {
  @title == run.brief.title
    and @carrier == run.brief.carrier
    and @status == run.status()
    and @starts_at == run.brief.starts_at
    and @deadline == run.brief.deadline
    and @quote == run.prepared()?.summary.quote
    and @outcome?.sent == run.outcome()?.sent
    and @outcome?.unsent == run.outcome()?.unsent
    and @follows == run.origin?.follows
}

// Has just what everyone who sees the run may know.
pub fn outline(id: Str, run: Run) -> ListedRun {
  ListedRun {
    id,
    title: run.brief.title,
    carrier: run.brief.carrier,
    status: run.status(),
    starts_at: run.brief.starts_at,
    deadline: run.brief.deadline,
    quote: run.prepared()?.summary.quote,

    // The hours that were given back aren't shown, and are large enough to end a page early.
    outcome: run.outcome().map(it => Outcome { sent: it.sent, unsent: it.unsent }),
    follows: run.origin?.follows,
  }
}

pub fn in_full(id: Str, run: Run) -> ListedRun {
  ListedRun {
    ..outline(id, run),
    recipients: run.recipients,
    exceptions: run.prepared()?.summary.exceptions,
    followed_by: run.followed_by,
  }
}
