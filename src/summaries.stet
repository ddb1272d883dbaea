// What a reviewer is told about a plan. All of it is added up from the notices themselves.
import json { Json }
import server/store
import ./charsets { Money }
import ./exceptions { Reason }
import ./plans { Notice, Plan }
import ./shares { Length }
import ./templates { Part, Template }

pub data Total { notices: Int, segments: Int, cost: Money }
pub data SetTotal { character_set: Text, total: Total }

// `in_short_windows` is for `within`. It's empty if all the windows are the whole hour, and in runs
// that were prepared before it was kept.
pub data HourTotal { hour: Moment, total: Total, in_short_windows: List<Size> = [] }
pub HourTotal is Json { skip in_short_windows }
pub HourTotal is store.Row

// Returns the segments whose windows last `minutes` or less.
pub fn HourTotal.within(self, minutes: Length) -> Int {
  if minutes == 60 { @total.segments } else { @in_short_windows.get(minutes) else 0 }
}

// How many notices use a shorter wording of a part. The text is "" where the part is dropped.
pub data Shortening { part: Size, text: Text, notices: Int }
pub data ReasonCount { reason: Reason, recipients: Int }

pub data Summary {
  quote: Total,
  by_character_set: List<SetTotal>,
  by_hour: List<HourTotal>,
  first_send_at: Moment?,
  shortenings: List<Shortening>,
  saved_by_shortening: Money,
  exceptions: Int,
  missing_deadline: Int,
  by_reason: List<ReasonCount>,
}

pub Summary is Json

// The segments in the hour that begins at `hour`, in windows that last `minutes` or less.
pub spec fn load(hours: [HourTotal], hour: Moment, minutes: Length) -> Int {
  hours.sum(it => if it.hour == hour { it.within(minutes) } else { 0 })
}

// Each hour has some segments, and its entry has all of them.
pub spec fn are_bookable(hours: [HourTotal]) -> Bool {
  every it in hours {
    it.total.segments > 0
      and every minutes: Length { load(hours, it.hour, minutes) == it.within(minutes) }
  }
}

// The quote is the price of each scheduled segment, added up, and the hours and the counts are the
// plan's too.
pub spec fn Summary.describes(self, plan: Plan) -> Bool {
  @quote.cost.units
      == plan.notices.sum(notice => { notice.segments.sum(_ => notice.price_per_segment.units) })
    and @quote.segments == plan.notices.sum(notice => notice.segments.size)
    and @quote.notices == plan.notices.size
    and @exceptions == plan.exceptions.size
    and @missing_deadline == plan.exceptions.count(
      it => it.reason is :quiet_until_deadline | :no_capacity_before_deadline
    )
    and every notice in plan.notices {
      @first_send_at is some(first) and first.ms() <= notice.window.from * 60_000
    }
    and every hour: Moment {
      every minutes: Length {
        load(@by_hour, hour, minutes) == scheduled_in(plan.notices, hour, minutes)
      }
    }
}

pub spec fn scheduled_in(notices: [Notice], hour: Moment, minutes: Length) -> Int {
  notices.sum(notice => {
    is_counted = Moment.from_seconds(notice.window.from / 60 * 3600) == hour
      and min(notice.window.until - notice.window.from, 60) <= minutes
    if is_counted { notice.segments.size } else { 0 }
  })
}

spec fn cost_in(notices: [Notice], set: Text) -> Int {
  notices.sum(notice => if notice.character_set == set {
    notice.segments.size * notice.price_per_segment.units
  } else {
    0
  })
}

spec fn has_each_sets_cost(totals: [SetTotal], notices: [Notice]) -> Bool {
  every set: Text {
    totals.sum(it => if it.character_set == set { it.total.cost.units } else { 0 })
      == cost_in(notices, set)
  }
}

pub fn summarize(plan: Plan, parts: [Part], template: Template) -> Summary {
  claim result.describes(plan)
  claim if plan.notices.all(notice => notice.segments.size > 0) { are_bookable(result.by_hour) }
  claim has_each_sets_cost(result.by_character_set, plan.notices)

  Summary {
    quote: total_of(plan.notices),
    by_character_set: totals_by_set(plan.notices),
    by_hour: totals_by_hour(plan.notices),
    first_send_at: plan.notices.map(notice => notice.send_at()).min(),
    shortenings: shortenings(plan.notices, parts, template),
    saved_by_shortening: plan.notices.sum(saving),
    exceptions: plan.exceptions.size,
    missing_deadline: plan.exceptions.count(it => it.reason.misses_deadline),
    by_reason: Reason.all
      .map(reason => ReasonCount {
        reason,
        recipients: plan.exceptions.count(it => it.reason == reason),
      })
      .filter(it => it.recipients > 0),
  }
}

const nothing = Total { notices: 0, segments: 0, cost: 0 }

fn Total.add(edit self, notice: Notice) {
  @notices += 1
  @segments += notice.segments.size
  @cost += notice.cost()
}

pub fn total_of(notices: [Notice]) -> Total {
  claim result.cost.units
    == notices.sum(notice => { notice.segments.sum(_ => notice.price_per_segment.units) })
  claim result.segments == notices.sum(notice => notice.segments.size)
    and result.notices == notices.size

  var total = nothing
  for notice in notices { total.add(notice) }
  total
}

fn totals_by_set(notices: [Notice]) -> List<SetTotal> {
  claim has_each_sets_cost(result, notices)

  var totals = Map<Text, Total>()
  for at, notice in notices {
    invariant every set: Text {
      totals.entry_list().sum(it => if it.key == set { it.value.cost.units } else { 0 })
        == cost_in(notices[..at], set)
    }

    totals.get_or_insert(notice.character_set, nothing).add(notice)
  }

  totals.map((character_set, total) => SetTotal { character_set, total })
}

pub fn totals_by_hour(notices: [Notice]) -> List<HourTotal> {
  claim every hour: Moment {
    every minutes: Length {
      load(result, hour, minutes) == scheduled_in(notices, hour, minutes)
    }
  }

  claim if notices.all(notice => notice.segments.size > 0) { are_bookable(result) }

  var totals = Map<Moment, HourTotal>()
  for at, notice in notices {
    invariant every hour, it in totals { it.hour == hour }
    invariant every hour: Moment {
      every minutes: Length {
        scheduled_in(notices[..at], hour, minutes)
          == if totals.get(hour) is some(it) { it.within(minutes) } else { 0 }
      }
    }

    invariant if notices.all(it => it.segments.size > 0) {
      every _, it in totals { it.total.segments > 0 }
    }

    invariant every hour: Moment {
      every minutes: Length {
        load(totals.values(), hour, minutes) == scheduled_in(notices[..at], hour, minutes)
      }
    }

    begins = Moment.from_seconds(notice.window.hour() * 3600)
    totals.get_or_insert(begins, HourTotal { hour: begins, total: nothing, in_short_windows: [] })
      .add(notice)
  }

  totals.values()
}

fn HourTotal.add(edit self, notice: Notice) {
  claim every minutes: Length {
    is_counted = min(notice.window.until - notice.window.from, 60) <= minutes
    @within(minutes)
      == (old self).within(minutes) + if is_counted { notice.segments.size } else { 0 }
  }

  @total.add(notice)
  if notice.window.minutes() < 60 { @in_short_windows.grow_to(60, 0) }
  for minutes in notice.window.minutes()..60 { @in_short_windows[minutes] += notice.segments.size }
}

// A notice that can't be sent in full has no cost to compare with.
fn saving(notice: Notice) -> Money {
  if notice.full_cost is some(full) { full - notice.cost() } else { 0 }
}

fn shortenings(notices: [Notice], parts: [Part], template: Template) -> List<Shortening> {
  var uses = List.filled(template.versions.size, 0), counts = Map<(Size, Text), Int>()
  for notice in notices { uses[notice.version] += 1 }
  for at, version in template.versions {
    if uses[at] == 0 { continue }
    for part, choice in version.choices {
      text: Text = match choice {
        :full => continue
        :shorter(wording) => parts[part].shorter[wording]
        :dropped => ""
      }

      counts.get_or_insert((part, text), 0) += uses[at]
    }
  }

  counts
    .map(((part, text), count) => Shortening { part, text, notices: count })
    .sorted_by(it => it.part)
}
