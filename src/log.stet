// What a run's log says about each change: the report itself, and any hold or delay that it shows.
import json { Json }
import server/store
import ./crew { Vehicle }
import ./hours
import ./orders { Hold }
import ./plan { Plan }
import ./progress { Command, Progress }
import ./travel

// Once a write has added this many entries for what the clock did, it only ends the open hold.
const max_catch_up = 100

pub type Kind =
  | reached
  | cleared
  | left_post  // an escort left its junction before the truck had crossed
  | measured
  | released
  | held
  | hold_ended
  | delay    // as someone reported it
  | late     // the truck reached a bay after it was due
  | overran  // it reached a bay after forbidden hours had begun
  | planner_hold
  | planner_hold_lifted
  | canceled
  | post_withdrawn  // the driver who had confirmed a junction was removed or replaced
  | stayed_out      // the truck didn't enter a junction that it was told to
  | closed          // an escort stopped the traffic at its junction

pub data Event is Json {
  event: Kind,
  point: Int,
  vehicle: Text? = none,
  reason: Hold? = none,
  seconds: Int? = none,
  headroom_cm: Int? = none,
  note: Text? = none,
}

// `by` is the name of whoever's request led to it.
pub data Entry { at: Moment, by: Text, event: Event }

// The leg that the truck is on, as it looked when it left the bay.
pub data Leg is Json { to: Int, due: Moment, forbidden_from: Moment? }

pub data OpenHold { point: Int, reason: Hold, since: Moment }
pub OpenHold is store.Row { removed = ["until"] }

// What has begun and not yet ended. No order depends on it.
pub data Timing { leg: Leg? = none, hold: OpenHold? = none }

// Returns the events to log for a command that took the run from `before` to `after`. The
// log's last entry was made at `logged_at`, and only the clock has changed a hold since then.
pub fn Timing.record(
  edit self,
  plan: Plan,
  before: Progress,
  command: Command,
  after: Progress,
  logged_at: Moment,
  now: Moment,
) -> List<Event> {
  // Every command meets this, since the truck only gets to its next point by driving there.
  proved require after.point == before.point or after.stage is :driving

  // Whenever a command leaves the truck held, the log has that hold, unless the run is yet to
  // start, or a hold for forbidden hours is lasting through a short gap.
  spec has_started = after.point > 0 or command is :ask_release or after.stage is :released(_)
  claim if has_started and orders.for_truck(plan, after, now) is :hold(reason) {
    @hold?.reason == reason or @outlasts_gap(plan, after, now)
  }

  // A hold that's open is a real one. If it's new, its `held` names the point where the truck is.
  claim if @hold is some(open) {
    (orders.for_truck(plan, after, now) == :hold(open.reason) or @outlasts_gap(plan, after, now))
      and ((old @hold is some(was) and (was.reason, was.since) == (open.reason, open.since))
        or (open.point == after.point
          and result.has(Event { event: :held, point: after.point, reason: open.reason })))
  }

  var events = List<Event>()
  if own_event(plan, before, command, after, now) is some(event) { events.push(event) }
  events.append(@time_leg(plan, before, after, now))
  events.append(@time_hold(plan, before, command, after, logged_at, now))
  events
}

fn own_event(
  plan: Plan,
  before: Progress,
  command: Command,
  after: Progress,
  now: Moment,
) -> Event? {
  match command {
    :ask_release => if after.stage is :released(_) {
      Event { event: :released, point: after.point }
    } else {
      none
    }
    :delay(delay, note) => Event {
      event: :delay,
      point: delay.point,
      seconds: delay.minutes * 60,
      note,
    }
    :hold(note) => Event { event: :planner_hold, point: after.point, note }
    :lift_hold if before.is_held_by_planner => Event {
      event: :planner_hold_lifted,
      point: after.point,
    }
    :lift_hold => none
    :cancel(note) => Event { event: :canceled, point: after.point, note }
    :withdraw_post(number) => Event {
      event: :post_withdrawn,
      point: before.escorts[number].posts[0],
      vehicle: Vehicle.escort(number).label(),
    }
    :report(vehicle, report) => {
      was_at_junction = vehicle is :escort(number)
        and orders.for_escort(plan, before, number, now) is :stand_by(_)
          | :close_junction(_)
          | :hold_junction(_)
      event: Kind = match report.status {
        :reached => :reached
        :cleared if report.headroom_cm is not none => :measured
        :cleared if was_at_junction => :left_post
        :cleared => :cleared
        :stayed_out => :stayed_out
        :closed => :closed
      }

      Event {
        event,
        point: report.point,
        vehicle: vehicle.label(),
        headroom_cm: report.headroom_cm,
      }
    }
  }
}

fn Timing.time_leg(
  edit self,
  plan: Plan,
  before: Progress,
  after: Progress,
  now: Moment,
) -> List<Event> {
  if after.point > before.point and plan.route[before.point].kind is :bay {
    @leg = Leg {
      to: plan.next_bay(before.point),
      due: now + travel.trip(plan, before),
      forbidden_from: hours.next_forbidden(plan.forbidden.periods(now), now),
    }
  }

  if after.is_canceled { @leg = none }
  leg = @leg else return []
  if after.point != leg.to or after.stage is :driving { return [] }

  var events = List<Event>()
  if now > leg.due {
    events.push(Event { event: :late, point: leg.to, seconds: (now - leg.due).seconds() })
  }

  if leg.forbidden_from is some(from) and now > from {
    events.push(Event { event: :overran, point: leg.to, seconds: (now - from).seconds() })
  }

  @leg = none
  events
}

fn Timing.time_hold(
  edit self,
  plan: Plan,
  before: Progress,
  command: Command,
  after: Progress,
  logged_at: Moment,
  now: Moment,
) -> List<Event> {
  caught_up = @catch_up(plan, before, logged_at, now)
  is_waiting = @hold is not none or caught_up.is_cut_short

  // A run may be planned long before it starts, so the truck isn't held up until it asks to.
  wants_to_go =
    after.point > 0 or command is :ask_release or after.stage is :released(_) or is_waiting
  reason: Hold? = if wants_to_go and orders.for_truck(plan, after, now) is :hold(why) {
    why
  } else {
    none
  }

  if @hold?.reason == reason { return caught_up.events }

  // A short gap doesn't end a hold, but a command in one can. If there was no gap before it, the
  // command is what made the leg fit. If there's none after, it has released the truck, held it for
  // another reason, or left it more time.
  if @outlasts_gap(plan, before, now) and @outlasts_gap(plan, after, now) {
    return caught_up.events
  }

  caught_up.events + @change_hold(after.point, reason, now)
}

// Whether a hold for forbidden hours is open, in a gap that's too short for the truck to set off.
fn Timing.outlasts_gap(self, plan: Plan, progress: Progress, now: Moment) -> Bool {
  @hold?.reason == :forbidden_hours and orders.is_in_short_gap(plan, progress, now)
}

// If catching up is cut short at `max_catch_up`, no hold is left open, though the truck was never
// seen to be free.
data CaughtUp { events: List<Event> = [], is_cut_short: Bool = false }

// Follows a hold in a bay through what the clock has done to it, until the truck was free to go.
fn Timing.catch_up(
  edit self,
  plan: Plan,
  progress: Progress,
  from: Moment,
  now: Moment,
) -> CaughtUp {
  // A hold that this begins is logged in the bay where the truck stands.
  claim if @hold is some(open) and old @hold != open {
    open.point == progress.point
      and result.events.has(Event { event: :held, point: open.point, reason: open.reason })
  }

  if not progress.is_in_bay(plan) { return CaughtUp {} }

  var events = List<Event>(), is_cut_short = false, clock = from
  while @hold is some(open) {
    (ends, next) = change_by_clock(plan, progress, open.reason, clock, now) else break
    is_cut_short = events.size >= max_catch_up
    events.append(@change_hold(progress.point, if is_cut_short { none } else { next }, ends))
    clock = ends
  }

  CaughtUp { events, is_cut_short }
}

// When the clock ended the hold that a truck in a bay had at `from`, and which took its place.
fn change_by_clock(
  plan: Plan,
  progress: Progress,
  reason: Hold,
  from: Moment,
  now: Moment,
) -> (Moment, Hold?)? {
  match reason {
    :forbidden_hours => {
      opens = try plan.forbidden.opening_between(from, now, travel.trip(plan, progress))
      (opens, orders.hold(plan, progress, opens))
    }
    :bridge_not_checked => {
      last_start = from + try travel.time_to_spare(plan, progress, from)
      if last_start < now { (last_start, :forbidden_hours) } else { none }
    }
    :planner | :escorts_not_posted | :bridge_too_low | :escorts_overtaking => none
  }
}

// Ends any hold that's open, and begins one if there's a reason.
fn Timing.change_hold(edit self, point: Int, reason: Hold?, at: Moment) -> List<Event> {
  var events = List<Event>()
  if @hold.take() is some(ended) {
    seconds = (at - ended.since + 500ms).seconds()  // to the nearest
    events.push(Event { event: :hold_ended, point: ended.point, reason: ended.reason, seconds })
  }

  if reason is some(begun) {
    @hold = OpenHold { point, reason: begun, since: at }
    events.push(Event { event: :held, point, reason })
  }

  events
}
