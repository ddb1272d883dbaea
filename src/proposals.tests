import ./samples { at }

// The offsets are in minutes, on 2027-03-01. A zone that has none can't be read.
table Place   | zone: Str             | offset: Int? {
  new_york    | "America/New_York"    | -300
  los_angeles | "America/Los_Angeles" | -480
  london      | "Europe/London"       | 0
  kathmandu   | "Asia/Kathmandu"      | 345
  nowhere     | "EST"                 | none
}

type Phone = Int where 0 <= it <= 3
type MinuteOfDay = Int where 0 <= it < 1440
type Amount = ordinary | blank | unsendable

// A row of the file. Its own quiet hours can't be read if the two times are equal.
data Account { phone: Phone, place: Place, own: (MinuteOfDay, MinuteOfDay)?, amount: Amount }
type Accounts = List<Account> where it.size <= 10
type RowNumber = Int where 2 <= it <= 11
type SentRows = List<RowNumber> where it.size <= 4

fn clock(minute: Int) -> Text { "{(minute / 60).zero_pad(2)}:{(minute % 60).zero_pad(2)}" }

fn Account.line(self) -> Text {
  own: Text = if @own is some((from, until)) { "{clock(from)},{clock(until)}" } else { "," }
  amount = match @amount {
    :ordinary => "$1"
    :blank => ""
    :unsendable => "李"
  }

  "+1202555010{@phone},{@place.zone},{own},{amount}\n"
}

fn Account.makes_quiet(self, utc_minute: Int) -> Bool {
  offset = @place.offset else return false
  local = (utc_minute + offset).floor_mod(1440)
  is_night = not (8 * 60 <= local < 21 * 60)
  (from, until) = @own else return is_night
  if from == until { return false }
  is_night or if from < until { from <= local < until } else { local >= from or local < until }
}

test "a notice gets the first window in which none of its phone's rows is quiet" (
  accounts: Accounts,
  sent_rows: SentRows,
) {
  midnight = at("2027-03-01T00:00:00Z")
  brief = Brief {
    ..samples.brief(),
    template: [templates.Part { text: `Pay {amount}.` }],
    starts_at: midnight,
    deadline: midnight + 24h,
  }

  file = "phone,time_zone,quiet_from,quiet_until,amount\n" + accounts.map(it => it.line()).join("")
  sent = Set.of(sent_rows.map(row => Size(row)))
  plan =
    Proposal(brief, file, sent, samples.carrier(), samples.room(List.filled(24, Size(600)))).plan
  for position, account in accounts {
    same_phone = accounts.filter(it => it.phone == account.phone)
    is_open = List.filled_by(1440, minute => not same_phone.any(it => it.makes_quiet(minute)))
    window = plan.notices.first_where(it => it.row == position + 2)?.window
    reason = plan.exceptions.first_where(it => it.row == position + 2)?.reason
    is_faulty = account.amount != :ordinary
      or account.place.offset is none
      or (account.own is some(own) and own.0 == own.1)
      or accounts[..position].has(account)
    if sent.has(position + 2) {
      expect window is none and reason is none
    } else if is_faulty {
      expect reason?.misses_deadline == false
    } else if is_open.find(true) is some(from) {
      var until = from + 1
      while until % 60 != 0 and is_open[until] { until += 1 }
      first = brief.period().from
      expect window == quiet.Span { from: first + from, until: first + until }
    } else {
      expect reason == :quiet_until_deadline
    }
  }
}
