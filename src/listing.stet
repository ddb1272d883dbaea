// What the list of runs says about each run.
import json { Json }
import ./outcomes { Outcome }
import ./runs { Run }
import ./summaries { Total }

// A field that's none is left out of the reply.
pub data ListedRun {
  id: Text,
  title: Text,
  carrier: Text,
  status: Text,
  starts_at: Moment,
  deadline: Moment,
  recipients: Size? = none,
  quote: Total?,
  exceptions: Int? = none,
  outcome: Outcome?,
  follows: Text?,
  followed_by: Text? = none,
}

pub ListedRun is Json

// Has just what everyone who sees the run may know.
pub fn outline(id: Str, run: Run) -> ListedRun {
  ListedRun {
    id,
    title: run.brief.title,
    carrier: run.brief.carrier,
    status: run.stage.name,
    starts_at: run.brief.starts_at,
    deadline: run.brief.deadline,
    quote: run.prepared()?.summary.quote,

    // The hours that were given back aren't shown, and are large enough to end a page early.
    outcome: run.outcome().map(it => Outcome { sent: it.sent, unsent: it.unsent }),
    follows: run.origin?.follows,
  }
}

pub fn in_full(id: Str, run: Run) -> ListedRun {
  ListedRun {
    ..outline(id, run),
    recipients: run.recipients,
    exceptions: run.prepared()?.summary.exceptions,
    followed_by: run.followed_by,
  }
}
