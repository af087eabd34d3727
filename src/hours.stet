// When travel is forbidden, and when a trip fits in between.
import json { Json }
import time { Date, TimeOfDay }
import tzdata
import zone { LocalTime, Zone }
import ./plan

// How far ahead we look for a time to leave.
pub const search_days = 14

// How far ahead the weekly hours are worked out. A trip that ends after that, and begins now, takes
// in a whole week, so it still meets every weekly rule.
pub const known_days = search_days + 2

// A gap has to be this much longer than a trip, for the driver to ask and to report.
pub const time_to_set_off = 1m

// A leg takes at most a day, and so does the delay for each point after the first.
pub type Trip = Duration where 0s < it <= 24h * plan.max_points

// It includes `from`, but not `until`.
pub data Period { from: Moment, until: Moment } where from < until, "has to end after it begins"

// Whether a trip that begins at `start` is wholly outside every one of the periods.
pub spec fn avoids(periods: [Period], start: Moment, trip: Duration) -> Bool {
  every period in periods {
    start.micros() + trip.micros() <= period.from.micros() or period.until <= start
  }
}

pub type Weekday = mon | tue | wed | thu | fri | sat | sun
pub type Weekdays = List<Weekday> where 1 <= it.size <= 7

// Local times that are forbidden every week. It begins on each of `days`, and ends on the next day
// unless `until` is later than `from`.
pub data Curfew { days: Weekdays, from: TimeOfDay, until: TimeOfDay }

pub type Curfews = List<Curfew> where it.size <= 50
pub type Closures = List<Period> where it.size <= 200

pub data Hours is Json { time_zone: Text, weekly: Curfews = [], closures: Closures = [] }

pub fn Hours.has_known_zone(self) -> Bool { tzdata.load(@time_zone) is not none }

// Every closure, and every weekly period from now until so many days have passed.
pub fn Hours.periods(self, now: Moment, days: Size = known_days) -> List<Period> {
  claim every closure in @closures { result.has(closure) }
  claim every period in @weekly_periods(now, days) { result.has(period) }

  @closures + @weekly_periods(now, days)
}

// Whether a local time is within the rule, if that begins on this date.
spec fn Curfew.covers(self, date: Date, shown: LocalTime) -> Bool {
  match shown.date.day_number() - date.day_number() {
    0 => @from <= shown.time and (shown.time < @until or @until <= @from)
    1 => @until <= @from and shown.time < @until
    else => false
  }
}

// What's assumed of a zone whose clocks show `shown` at this moment: each local time up to that has
// come at least once, and each later one is still to come.
spec fn keeps_order(local: Zone, at: Moment, shown: LocalTime) -> Bool {
  every wall: LocalTime {
    is_due = (wall.date.day_number(), wall.time) <= (shown.date.day_number(), shown.time)
    if local.to_moment(wall) returns found {
      match found {
        :unique(moment) => is_due == (moment <= at)
        :ambiguous(first, last) | :skipped(first, last) => if is_due {
          first <= at
        } else {
          at < last
        }
      }
    }
  }
}

// Whether the periods have every moment at which someone who looked at the local clock would say
// that a rule of this date forbids travel.
spec fn Hours.has_rules_of(self, date: Date, local: Zone, periods: [Period]) -> Bool {
  every curfew in @weekly {
    every at: Moment, shown: LocalTime {
      if curfew.days.has(Weekday.all[date.weekday() - 1])
          and curfew.covers(date, shown)
          and keeps_order(local, at, shown) {
        any period in periods { period.from <= at < period.until }
      }
    }
  }
}

pub fn Hours.weekly_periods(self, now: Moment, days: Size = known_days) -> List<Period> {
  // No rule is missed, from two days ago until after the `days`.
  claim tzdata.load(@time_zone) is some(clocks) and every ahead in -2..days + 2 {
    if clocks.to_local(now).date.plus_days(ahead) is some(day) {
      @has_rules_of(day, clocks, result)
    }
  }

  local = tzdata.load(@time_zone) else panic("a plan's time zone was checked")
  today = local.to_local(now).date

  // A day to spare at each end allows for a change of the clocks.
  var periods = List<Period>()
  for offset in -2..days + 2 {
    invariant every ahead in -2..offset {
      if today.plus_days(ahead) is some(day) { @has_rules_of(day, local, periods) }
    }

    periods.append(@periods_from(days_after(today, offset), local))
  }

  periods
}

fn Hours.periods_from(self, date: Date, local: Zone) -> List<Period> {
  claim @has_rules_of(date, local, result)

  weekday = Weekday.all[date.weekday() - 1]
  @weekly.filter(curfew => curfew.days.has(weekday)).map(curfew => curfew.beginning_on(date, local))
}

// If the clocks skip or repeat one of its times, this takes the reading that forbids more.
fn Curfew.beginning_on(self, date: Date, local: Zone) -> Period {
  claim every at: Moment, shown: LocalTime {
    if keeps_order(local, at, shown) and @covers(date, shown) { result.from <= at < result.until }
  }

  last_date = if @until > @from { date } else { days_after(date, 1) }
  (from, _) = readings(local, LocalTime { date, time: @from })
  (_, until) = readings(local, LocalTime { date: last_date, time: @until })
  Period { from, until }
}

// The earliest and the latest moment that a local time could mean.
fn readings(local: Zone, wall: LocalTime) -> (Moment, Moment) {
  match local.to_moment(wall) {
    :unique(moment) => (moment, moment)
    :ambiguous(earlier, later) | :skipped(earlier, later) => (earlier, later)
  }
}

fn days_after(date: Date, days: Int) -> Date {
  date.plus_days(days) else panic("the clock is far from the years 0 and 9999")
}

// When the first period that isn't over begins. That's in the past if it's under way.
pub fn next_forbidden(periods: [Period], now: Moment) -> Moment? {
  claim every period in periods {
    if period.until > now { result is some(from) and from <= period.from }
  }

  claim if result is some(from) {
    any period in periods { period.from == from and period.until > now }
  }

  periods.filter(period => period.until > now).map(period => period.from).min()
}

// The first time, from now on, that the truck could be released for this trip.
pub fn next_opening(periods: [Period], now: Moment, trip: Trip) -> Moment? {
  // A driver who takes up to a minute to ask and to report can still go.
  claim if result is some(opens) {
    now <= opens and every start: Moment {
      if opens <= start and start - opens <= 1m { avoids(periods, start, trip) }
    }
  }

  first_gap(periods, now, trip + time_to_set_off)
}

// The first opening from `from` up to `until`, however far apart those are.
pub fn Hours.opening_between(self, from: Moment, until: Moment, trip: Trip) -> Moment? {
  var start = from
  while start <= until {
    // A later gap may lie beyond the weekly hours that were worked out, so it's checked again.
    gap = earliest_start(@periods(start), start, trip + time_to_set_off)
    if gap == start { return start }
    start = gap
  }

  none
}

// When a truck that's ready now would set off: at once if its trip is clear, or else at the next
// opening.
pub fn departure(periods: [Period], now: Moment, trip: Trip) -> Moment? {
  claim if avoids(periods, now, trip) { result == now }
  claim if result is some(start) { now <= start and avoids(periods, start, trip) }

  is_clear = periods.all(period => period.until <= now or now + trip <= period.from)
  if is_clear { now } else { next_opening(periods, now, trip) }
}

// The first time, from now on, at which a trip avoids all the periods. Returns none if there's no
// such time within `search_days`, or if the trip would then end beyond the `known_days`.
fn first_gap(periods: [Period], now: Moment, trip: Duration) -> Moment? {
  claim if result is some(from) { now <= from and avoids(periods, from, trip) }

  start = earliest_start(periods, now, trip)
  is_in_sight = start - now <= 24h * search_days and start + trip - now <= 24h * known_days
  if is_in_sight { start } else { none }
}

fn earliest_start(periods: [Period], now: Moment, trip: Duration) -> Moment {
  claim now <= result and avoids(periods, result, trip)

  var start = now
  sorted = periods.sorted_by(period => period.from)
  for at, period in sorted {
    invariant now <= start and avoids(sorted[..at], start, trip)

    if period.from < start + trip and start < period.until { start = period.until }
  }

  start
}
