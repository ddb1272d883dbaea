// What every change is proved to keep true of the tables. Nothing checks it at run time.
part of state

spec fn State.is_valid(self) -> Bool {
  @has_sound_runs()
    and @has_one_line_of_runs_per_file()
    and @books_just_what_is_released()
    and every id: Text { @stores_quoted_plan(id) }
}

pub proof fn new_state_is_valid() { claim State {}.is_valid() }

spec fn State.has_sound_runs(self) -> Bool {
  every id: Text {
    if @runs.row(id) is some(run) {
      @duties.row(run.author) == :author
        and (run.release() is none or @carriers.row(run.brief.carrier) is not none)
        and if run.stage is :prepared(prepared) { summaries.are_bookable(prepared.summary.by_hour) }
    }
  }
}

// All of a file's runs but the latest are closed, and have been followed up.
spec fn State.has_one_line_of_runs_per_file(self) -> Bool {
  every id: Text {
    if @runs.row(id) is some(run) {
      (run.followed_by is none or run.stage is :closed(_, _, _, _))
        and (run.origin is not some(origin) or @is_origin_of(id, run, origin))
        and every other_id: Text {
          if other_id != id
              and @runs.row(other_id) is some(other)
              and other.first_id(other_id) == run.first_id(id) {
            run.followed_by is not none or other.followed_by is not none
          }
        }
    }
  }
}

spec fn State.is_origin_of(self, id: Text, run: Run, origin: Origin) -> Bool {
  @runs.row(origin.first)?.stage is some(:closed(_, _, _, _))
    and @runs.row(origin.follows) is some(closed)
    and closed.followed_by == id
    and closed.author == run.author
    and closed.first_id(origin.follows) == origin.first
}

// So no row is in two released files that aren't yet closed.
pub proof fn a_file_has_one_open_run(state: State, id: Text, other_id: Text) {
  require state.is_valid() and id != other_id
  claim if state.runs.row(id) is some(run)
      and state.runs.row(other_id) is some(other)
      and run.first_id(id) == other.first_id(other_id) {
    run.stage is :closed(_, _, _, _) or other.stage is :closed(_, _, _, _)
  }
}

// A run's stored notices and exceptions are the plan that its summary adds up.
pub spec fn State.stores_quoted_plan(self, id: Text) -> Bool {
  if @runs.row(id) is some(run) and run.prepared() is some(prepared) {
    any plan: Plan {
      prepared.is_for(plan) and @holds_plan(id, plan) and @agrees_with_reports(id, run, plan)
    }
  }
}

// A closed run's outcome follows from its report. Any other has no notice for a row that was sent.
pub spec fn State.agrees_with_reports(self, id: Text, run: Run, plan: Plan) -> Bool {
  if run.stage is :closed(prepared, _, _, outcome) {
    @reports.row((run.first_id(id), id)) is some(report)
      and outcome.describes(prepared.summary, plan.notices, report.rows)
  } else {
    every notice in plan.notices { not @was_sent(run.first_id(id), notice.row) }
  }
}

// An hour's booking is the segments that all the runs released to that carrier have in it, less
// those that closed runs have given back.
spec fn State.books_just_what_is_released(self) -> Bool {
  every carrier: Text {
    every hour: Moment {
      every minutes: Length {
        booking(@booked, carrier, hour, minutes)
          == @runs.sum(run => released_in(run, carrier, hour, minutes))
      }
    }
  }
}

spec fn released_in(run: Run, carrier: Text, hour: Moment, minutes: Length) -> Int {
  if run.brief.carrier != carrier { return 0 }
  match run.stage {
    :draft | :prepared(_) => 0
    :released(prepared, _) | :withdrawn(prepared, _, _) =>
      summaries.load(prepared.summary.by_hour, hour, minutes)
    :closed(prepared, _, _, outcome) => summaries.load(prepared.summary.by_hour, hour, minutes)
      - summaries.load(outcome.given_back, hour, minutes)
  }
}
