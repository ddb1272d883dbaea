// The stored tables. This module's parts read and change them, and have their rules.
import error
import server/private_rows { Private, Reader }
import server/saved_state { Tx }
import server/store
import ./access { OpenRun }
import ./carriers { Carrier }
import ./exceptions { Exception }
import ./plans { Notice, Plan }
import ./quiet { Span }
import ./runs { Origin, Run }
import ./shares { Adjustment, Booking, Length, Room, share, unbooked }
import ./summaries { HourTotal }

part state/batches, state/bookings, state/files, state/invariants, state/reports, state/rules

// A member has one duty for good, so nobody both writes a run and releases it.
pub type Duty = author | reviewer | sender

// The library's role for those who manage accounts. They have no duty.
pub const admin_role = 1

// A piece of the recipients' file, as the author sent it. It may end inside a character.
pub data Upload { bytes: List<u8> }

// The rows whose notices were reported sent when a run was closed. They're stored under the id of
// the file's first run, and then the run's own.
pub data Sent { rows: Set<Size> }

// A stretch of a run's notices or exceptions.
pub data Batch<T> { items: List<T> }

pub type Batches<T: Copy + Owned + store.Row> =
  store.Table<(Text, Int), Private<Batch<T>>, store.OnDisk>

// Recipients' details are large, so they're on disk. The owner of each such row is its run's id.
pub type State {
  pub duties: store.Table<Text, Duty> = store.Table(),               // by member
  pub carriers: store.Table<Text, Carrier> = store.Table(),          // by name
  pub booked: store.Table<(Text, Moment), Booking> = store.Table(),  // by carrier and hour
  pub runs: store.Table<Text, Run> = store.Table(),
  pub uploads: store.Table<(Text, Int), Private<Upload>, store.OnDisk> = store.Table(),
  pub notices: Batches<Notice> = store.Table(),
  pub exceptions: Batches<Exception> = store.Table(),
  pub reports: store.Table<(Text, Text), Sent, store.OnDisk> = store.Table(),
}

pub State is store.Tables

pub const database = saved_state.Database<State>.new()

pub fn State.carrier_of(self, run: Run) -> Carrier {
  @carriers.get(run.brief.carrier) else panic("a carrier is never removed")
}
