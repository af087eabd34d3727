// How long the truck takes on the road: the planned minutes, plus the delays on record.
import ./hours { Trip }
import ./plan { Plan, max_points }
import ./progress { Progress }

// Claims count in microseconds, where their sums are exact. The code's sums of times are clamped to
// the range of a Moment, which is about 18,000 years on each side of 1970.
pub const micros_per_minute = 60_000_000
pub const last_moment_micros = 1 << 59
pub const first_moment_micros = -last_moment_micros

// The time for part of a leg, or all of it.
pub type Travel = Duration where 0s <= it <= 24h * max_points

pub spec fn minutes_between(plan: Plan, progress: Progress, from: Int, to: Int) -> Int {
  if not 0 <= from <= to < plan.route.size { return 0 }
  plan.route[from + 1..to + 1].sum(point => point.minutes)
    + progress.delays.filter(delay => from < delay.point <= to).sum(delay => delay.minutes)
}

pub spec fn micros_between(plan: Plan, progress: Progress, from: Int, to: Int) -> Int {
  micros_per_minute * minutes_between(plan, progress, from, to)
}

// The time on the road from one point to another.
pub fn between(plan: Plan, progress: Progress, from: Size, to: Size) -> Travel {
  claim result.micros() == micros_between(plan, progress, from, to)

  planned = plan.route[from + 1..to + 1].sum(point => point.minutes)
  delayed = progress.delays.sum(delay => if from < delay.point <= to { delay.minutes } else { 0 })
  1m * (planned + delayed)
}

// The time from the truck's bay to the next.
pub fn trip(plan: Plan, progress: Progress) -> Trip {
  spec from = progress.point
  claim every to in from + 1..plan.route.size {
    if plan.is_leg(from, to) { result.micros() == micros_between(plan, progress, from, to) }
  }

  between(plan, progress, progress.point, plan.next_bay(progress.point))
}

// Whether the truck's trip avoids forbidden hours, if it begins at any time from now until `last`.
// With no `last`, that's any time from now on.
pub spec fn is_clear_until(last: Moment?, plan: Plan, progress: Progress, now: Moment) -> Bool {
  every start: Moment {
    if now <= start <= (last else start) {
      hours.avoids(plan.forbidden.periods(now), start, trip(plan, progress))
    }
  }
}

// How much longer the truck can stay in its bay, and still reach the next before travel is
// forbidden. Returns none if no forbidden hours are in sight.
pub fn time_to_spare(plan: Plan, progress: Progress, now: Moment) -> Duration? {
  forbidden_from = try hours.next_forbidden(plan.forbidden.periods(now), now)
  forbidden_from - now - trip(plan, progress)
}

// A stretch counts from when the truck set off on it, but never ends earlier than now.
pub spec fn micros_at_point(plan: Plan, progress: Progress, now: Moment) -> Int {
  if progress.stage is not :driving { return now.micros() }
  set_off = progress.set_off_at else return now.micros()
  due = set_off.micros() + micros_between(plan, progress, progress.point - 1, progress.point)
  max(now.micros(), min(due, last_moment_micros))
}

// When the truck is expected at its own point. That's now if it's there, or overdue.
pub fn time_at_point(plan: Plan, progress: Progress, now: Moment) -> Moment {
  claim result.micros() == micros_at_point(plan, progress, now)

  if progress.stage is not :driving { return now }
  set_off = progress.set_off_at else return now
  max(now, set_off + between(plan, progress, progress.point - 1, progress.point))
}
