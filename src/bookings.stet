// Loads and saves the plan. A booking puts one part on one day.
import sql { Row }
import time { Date }
import server/db { Tx }
import ./access { EpisodeNumber, Locked, LockedDay }
import ./plan { Day, PartName, Place }
import ./roster { Call, Roster }
import ./script { PartId }
import ./spelling { Name }

data Booking is Row { name: PartName, place: Place }

// Has each of the episode's parts that's on a day.
pub fn places(edit tx: Tx, episode: EpisodeNumber) -> Map<PartId, Place> {
  rows = tx.all<Booking>("select * from {access.bookings()} where episode = {episode}")
  Map.of(rows, row => (row.name.part, row.place))
}

pub fn save_places(
  edit tx: Tx,
  locked: Locked,
  saved: Map<PartId, Place>,
  now: Map<PartId, Place>,
) {
  gone = saved.keys().filter(id => now.get(id) != saved[id])
  var added = List<Booking>()
  for part, place in now {
    if saved.get(part) != place {
      added.push(Booking { name: PartName { episode: locked.episode.value, part }, place })
    }
  }

  if not gone.is_empty() {
    tx.execute("delete from {locked.bookings()} where part = any({gone})")
  }

  _ = tx.insert_all(locked.bookings(), added)
}

// Takes the episode's parts off the day, and returns them in shooting order.
pub fn wrap(edit tx: Tx, locked: Locked, day: Day) -> List<PartId> {
  dropped = tx.all<PartId>("""
    select part from {locked.bookings()} where date = {day.date} and unit = {day.unit}
    order by position
    """)
  tx.execute("delete from {locked.bookings()} where part = any({dropped})")
  dropped
}

pub fn has_any(edit tx: Tx, episode: EpisodeNumber, parts: [PartId]) -> Bool {
  tx.one<Text>(
    "select part from {access.bookings()} where episode = {episode} and part = any({parts}) limit 1"
  ) is not none
}

pub fn version(edit tx: Tx, day: Day) -> Int {
  tx.one<Int>("select version from {access.days()} where date = {day.date} and unit = {day.unit}")
    else 0
}

pub fn roster_on(edit tx: Tx, date: Date) -> Roster {
  calls = tx.all<Call>("""
    select booking.episode, booking.part, booking.unit, part.eighths,
      part.content::json -> 'cast' as "cast", episode.airs_on
    from {access.bookings()}
      join {access.every_part()} on part.episode = booking.episode and part.id = booking.part
      join {access.episodes()} on episode.number = booking.episode
    where booking.date = {date} order by booking.position
    """)
  away = tx.all<Name>("select actor from {access.absences()} where dates @> array[{date}::date]")
  Roster(date, calls, Set.of(away))
}

// Replaces the day's parts, and adds one to its version.
pub fn replace_day(edit tx: Tx, locked: LockedDay, parts: [PartName]) {
  tx.execute("delete from {locked.bookings()}")
  add_to_day(edit tx, locked, parts)
}

// Puts the parts after those that the day has, and adds one to its version.
pub fn add_to_day(edit tx: Tx, locked: LockedDay, parts: [PartName]) {
  day = locked.day
  tx.execute("""
    insert into {locked.day_row()} (date, unit, version) values ({day.date}, {day.unit}, 1)
    on conflict (date, unit) do update set version = day.version + 1
    """)
  taken = tx.all<Place>("select date, unit, position from {locked.bookings()}")
  added = plan.places_after(day, taken, parts.size)
  _ = tx.insert_all(
    locked.bookings(),
    List.filled_by(parts.size, at => Booking { name: parts[at], place: added[at] }),
  )
}
