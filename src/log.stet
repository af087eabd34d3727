// What a run's log says about each change: the report itself, and any hold or delay that it shows.
import json { Json }
import ./crew { Vehicle }
import ./hours
import ./orders { Hold }
import ./plan { Plan }
import ./progress { Command, Progress }

pub type Kind =
  | reached
  | cleared
  | left_post  // an escort left its junction before the truck had crossed
  | measured
  | released
  | held
  | hold_ended
  | delay    // as someone reported it
  | late     // the truck reached a bay after it was due
  | overran  // it reached a bay after forbidden hours had begun
  | planner_hold
  | planner_hold_lifted
  | canceled
  | post_withdrawn  // the driver who had confirmed a junction was removed or replaced
  | stayed_out      // the truck didn't enter a junction that it was told to
  | closed          // an escort stopped the traffic at its junction

pub data Event is Json {
  event: Kind,
  point: Int,
  vehicle: Text? = none,
  reason: Hold? = none,
  seconds: Int? = none,
  headroom_cm: Int? = none,
  note: Text? = none,
}

// `by` is the name of whoever's request led to it.
pub data Entry { at: Moment, by: Text, event: Event }

// The leg that the truck is on, as it looked when it left the bay.
pub data Leg is Json { to: Int, due: Moment, forbidden_from: Moment? }

// One for forbidden hours ends by itself at `until`, when there may be no write to log that.
pub data OpenHold { point: Int, reason: Hold, since: Moment, until: Moment? = none }

// What has begun and not yet ended. No order depends on it.
pub data Timing { leg: Leg? = none, hold: OpenHold? = none }

// Returns the events to log for a command that took the run from `before` to `after`.
pub fn Timing.record(
  edit self,
  plan: Plan,
  before: Progress,
  command: Command,
  after: Progress,
  now: Moment,
) -> List<Event> {
  // Whenever a command leaves the truck held, the log has that hold, unless the run is yet to
  // start.
  spec has_started = after.point > 0 or command is :ask_release or after.stage is :released(_)
  claim if has_started and orders.for_truck(plan, after, now) is :hold(reason) {
    @hold?.reason == reason
  }

  claim if @hold is some(open) {
    orders.for_truck(plan, after, now) == :hold(open.reason)
      and ((old @hold is some(was) and (was.reason, was.since) == (open.reason, open.since))
        or result.has(Event { event: :held, point: after.point, reason: open.reason }))
  }

  var events = List<Event>()
  if own_event(plan, before, command, after, now) is some(event) { events.push(event) }
  events.append(@time_leg(plan, before, after, now))
  events.append(@time_hold(plan, command, after, now))
  events
}

fn own_event(
  plan: Plan,
  before: Progress,
  command: Command,
  after: Progress,
  now: Moment,
) -> Event? {
  match command {
    :ask_release => if after.stage is :released(_) {
      Event { event: :released, point: after.point }
    } else {
      none
    }
    :delay(delay, note) => Event {
      event: :delay,
      point: delay.point,
      seconds: delay.minutes * 60,
      note,
    }
    :hold(note) => Event { event: :planner_hold, point: after.point, note }
    :lift_hold if before.is_held_by_planner => Event {
      event: :planner_hold_lifted,
      point: after.point,
    }
    :lift_hold => none
    :cancel(note) => Event { event: :canceled, point: after.point, note }
    :withdraw_post(number) => Event {
      event: :post_withdrawn,
      point: before.escorts[number].posts[0],
      vehicle: Vehicle.escort(number).label(),
    }
    :report(vehicle, report) => {
      was_at_junction = vehicle is :escort(number)
        and orders.for_escort(plan, before, number, now) is :stand_by(_)
          | :close_junction(_)
          | :hold_junction(_)
      event: Kind = match report.status {
        :reached => :reached
        :cleared if report.headroom_cm is not none => :measured
        :cleared if was_at_junction => :left_post
        :cleared => :cleared
        :stayed_out => :stayed_out
        :closed => :closed
      }

      Event {
        event,
        point: report.point,
        vehicle: vehicle.label(),
        headroom_cm: report.headroom_cm,
      }
    }
  }
}

fn Timing.time_leg(
  edit self,
  plan: Plan,
  before: Progress,
  after: Progress,
  now: Moment,
) -> List<Event> {
  if after.point > before.point and plan.route[before.point].kind is :bay {
    @leg = Leg {
      to: plan.next_bay(before.point),
      due: now + orders.trip(plan, before),
      forbidden_from: hours.next_forbidden(plan.forbidden.periods(now), now),
    }
  }

  if after.is_canceled { @leg = none }
  leg = @leg else return []
  if after.point != leg.to or after.stage is :driving { return [] }

  var events = List<Event>()
  if now > leg.due {
    events.push(Event { event: :late, point: leg.to, seconds: (now - leg.due).seconds() })
  }

  if leg.forbidden_from is some(from) and now > from {
    events.push(Event { event: :overran, point: leg.to, seconds: (now - from).seconds() })
  }

  @leg = none
  events
}

fn Timing.time_hold(
  edit self,
  plan: Plan,
  command: Command,
  after: Progress,
  now: Moment,
) -> List<Event> {
  // A run may be planned long before it starts, so the truck isn't held up until it asks to.
  wants_to_go =
    after.point > 0 or command is :ask_release or after.stage is :released(_) or @hold is not none
  reason: Hold? = if wants_to_go and orders.for_truck(plan, after, now) is :hold(why) {
    why
  } else {
    none
  }

  until = orders.next_opening(plan, after, now)
  if edit @hold is some(open) and open.reason == reason and not open.has_run_out(now) {
    open.until = until
    return []
  }

  var events = List<Event>()
  if @hold.take() is some(ended) {
    length = min(ended.until else now, now) - ended.since
    seconds = (length + 500ms).seconds()  // to the nearest
    events.push(Event { event: :hold_ended, point: ended.point, reason: ended.reason, seconds })
  }

  if reason is some(begun) {
    @hold = OpenHold { point: after.point, reason: begun, since: now, until }
    events.push(Event { event: :held, point: after.point, reason })
  }

  events
}

fn OpenHold.has_run_out(self, now: Moment) -> Bool { @until is some(until) and until <= now }
