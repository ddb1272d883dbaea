// Stores a run's notices and exceptions in batches, by the run's id and the batch's number.
part of state

// All batches but the last are full, so changing this would misplace the pages of runs that are
// already saved.
pub const batch_size = 500

// The items of the batch with this number, of which there are none past the last.
pub spec fn batch_of<T: Exact>(items: [T], number: Int) -> [T] {
  from = number * batch_size
  if 0 <= from < items.size { items[from..min(from + batch_size, items.size)] } else { [] }
}

// So reading batches until there are no more gives every item once, in order.
pub proof fn batches_join_up(notices: [Notice], count: Size) {
  require batch_of(notices, count).is_empty()
  claim range_list(0, count).flat_map(number => batch_of(notices, number)) == notices

  first_batches(notices, count)
}

proof fn first_batches(notices: [Notice], count: Size) {
  claim range_list(0, count).flat_map(number => batch_of(notices, number))
    == notices[..min(count * batch_size, notices.size)]

  if count > 0 { first_batches(notices, count - 1) }
}

spec fn is_batch<T: Copy + Owned + store.Row>(
  stored: Private<Batch<T>>?,
  id: Text,
  items: [T],
) -> Bool {
  row = stored else return items.is_empty()
  not items.is_empty() and row.owner == id and every reader: Reader {
    if row.read(reader) is some(batch) { identical(batch.items, items) }
  }
}

// The run's batches are just these items, in order.
pub spec fn holds<T: Copy + Owned + store.Row>(batches: Batches<T>, id: Text, items: [T]) -> Bool {
  every number: Int {
    is_batch(batches.row((id, number)), id, batch_of(items, number))
  }
}

spec fn keeps_other_runs<T: Copy + Owned + store.Row>(
  now: Batches<T>,
  earlier: Batches<T>,
  id: Text,
) -> Bool {
  every other: Text {
    every number: Int {
      other == id or identical(now.row((other, number)), earlier.row((other, number)))
    }
  }
}

pub spec fn State.holds_plan(self, id: Text, plan: Plan) -> Bool {
  holds(@notices, id, plan.notices) and holds(@exceptions, id, plan.exceptions)
}

pub fn State.save_plan(edit self, id: Str, plan: Plan) {
  proved require every number: Int {
    @notices.row((id, number)) is none and @exceptions.row((id, number)) is none
  }

  claim @holds_plan(id, plan)
  claim every other: Text {
    every kept: Plan {
      if other != id and (old self).holds_plan(other, kept) { @holds_plan(other, kept) }
    }
  }

  save_batches(edit @notices, id, plan.notices)
  save_batches(edit @exceptions, id, plan.exceptions)
}

fn save_batches<T: Copy + Owned + store.Row>(edit batches: Batches<T>, id: Str, items: [T]) {
  claim if holds(old batches, id, items[..0]) { holds(batches, id, items) }
  claim keeps_other_runs(batches, old batches, id)

  for number, chunk in items.chunks(batch_size).list() {
    invariant keeps_other_runs(batches, old batches, id)
    invariant every at: Int {
      if 0 <= at < number {
        is_batch(batches.row((id, at)), id, batch_of(items, at))
      } else {
        identical(batches.row((id, at)), (old batches).row((id, at)))
      }
    }

    prove identical(chunk, batch_of(items, number))
    batches.insert((id, number), Private(id, Batch { items: copy chunk }))
  }
}

pub fn State.stored_notices(self, open: OpenRun) -> List<Notice> {
  claim every plan: Plan {
    if @holds_plan(open.id, plan) { identical(result, plan.notices) }
  }

  var notices = List<Notice>(), number = 0
  while @notices.get((open.id, number)) is some(batch) {
    invariant every plan: Plan {
      if @holds_plan(open.id, plan) {
        identical(notices, plan.notices[..min(number * batch_size, plan.notices.size)])
      }
    }

    notices.append(open.read(batch).items)
    number += 1
  }

  notices
}

pub fn State.remove_plan(edit self, id: Str) {
  claim every other: Text {
    every kept: Plan {
      if other != id and (old self).holds_plan(other, kept) { @holds_plan(other, kept) }
    }
  }

  _ = @notices.remove_range(:under(id))
  _ = @exceptions.remove_range(:under(id))
}
