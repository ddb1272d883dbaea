// What a reviewer is told about a plan. All of it is added up from the notices themselves.
import json { Json }
import ./charsets { Money }
import ./exceptions { Reason }
import ./plans { Notice, Plan }
import ./templates { Part, Template }

pub data Total { notices: Int, segments: Int, cost: Money }
pub data SetTotal { character_set: Text, total: Total }
pub data HourTotal { hour: Moment, total: Total }

// How many notices use a shorter wording of a part. The text is "" where the part is dropped.
pub data Shortening { part: Size, text: Text, notices: Int }
pub data ReasonCount { reason: Reason, recipients: Int }

pub data Summary {
  quote: Total,
  by_character_set: List<SetTotal>,
  by_hour: List<HourTotal>,
  first_send_at: Moment?,
  shortenings: List<Shortening>,
  saved_by_shortening: Money,
  exceptions: Int,
  missing_deadline: Int,
  by_reason: List<ReasonCount>,
}

pub Summary is Json

pub fn summarize(plan: Plan, parts: [Part], template: Template) -> Summary {
  // The quote is the price of each segment that's sent, added up.
  claim result.quote.cost.units
    == plan.notices.sum(notice => { notice.segments.sum(_ => notice.price_per_segment.units) })

  claim result.quote.segments == plan.notices.sum(notice => notice.segments.size)
  claim result.quote.notices == plan.notices.size and result.exceptions == plan.exceptions.size

  var by_set = Map<Text, Total>(), by_hour = Map<Int, Total>()
  for notice in plan.notices {
    by_set.get_or_insert(notice.character_set, nothing).add(notice)
    by_hour.get_or_insert(notice.window.hour(), nothing).add(notice)
  }

  Summary {
    quote: total_of(plan.notices),
    by_character_set: by_set.map((character_set, total) => SetTotal { character_set, total }),
    by_hour: by_hour.map((hour, total) => HourTotal {
      hour: Moment.from_seconds(hour * 3600),
      total,
    }),
    first_send_at: plan.notices.map(notice => notice.send_at()).min(),
    shortenings: shortenings(plan.notices, parts, template),
    saved_by_shortening: plan.notices.sum(saving),
    exceptions: plan.exceptions.size,
    missing_deadline: plan.exceptions.count(it => it.reason.misses_deadline),
    by_reason: Reason.all
      .map(reason => ReasonCount {
        reason,
        recipients: plan.exceptions.count(it => it.reason == reason),
      })
      .filter(it => it.recipients > 0),
  }
}

const nothing = Total { notices: 0, segments: 0, cost: 0 }

fn Total.add(edit self, notice: Notice) {
  @notices += 1
  @segments += notice.segments.size
  @cost += notice.cost()
}

fn total_of(notices: [Notice]) -> Total {
  var total = nothing
  for notice in notices { total.add(notice) }
  total
}

// A notice that can't be sent in full has no cost to compare with.
fn saving(notice: Notice) -> Money {
  if notice.full_cost is some(full) { full - notice.cost() } else { 0 }
}

fn shortenings(notices: [Notice], parts: [Part], template: Template) -> List<Shortening> {
  var uses = List.filled(template.versions.size, 0), counts = Map<(Size, Text), Int>()
  for notice in notices { uses[notice.version] += 1 }
  for at, version in template.versions {
    if uses[at] == 0 { continue }
    for part, choice in version.choices {
      text: Text = match choice {
        :full => continue
        :shorter(wording) => parts[part].shorter[wording]
        :dropped => ""
      }

      counts.get_or_insert((part, text), 0) += uses[at]
    }
  }

  counts
    .map(((part, text), count) => Shortening { part, text, notices: count })
    .sorted_by(it => it.part)
}
