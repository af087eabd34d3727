// What each driver is told to do. An order is never stored: it's worked out whenever it's asked
// for, so it can't outlast the facts that allowed it.
import ./hours { Trip }
import ./plan { Plan, max_points }
import ./progress { Progress }
import ./travel

// How long a driver has to pull out of a bay, unless forbidden hours are nearer than that.
pub const release_lasts = 10m

pub type Hold =
  | forbidden_hours
  | planner
  | escorts_not_posted
  | bridge_not_checked
  | bridge_too_low
  | escorts_overtaking

// Each is about the truck's point.
pub type TruckOrder =
  | drive_to  // and go no further
  | hold(Hold)
  | ask_release
  | leave(Moment)  // the bay, by this time at the latest
  | proceed        // through a junction, under a bridge or on from a passing place
  | stand_down

pub fn for_truck(plan: Plan, progress: Progress, now: Moment) -> TruckOrder {
  // Whenever the truck pulls out, from now to the time that it's given, its trip is clear.
  claim if result is :leave(leave_by) {
    now <= leave_by and every start: Moment {
      if now <= start <= leave_by {
        hours.avoids(plan.forbidden.periods(now), start, travel.trip(plan, progress))
      }
    }
  }

  // It's only held for forbidden hours if they're really in the way.
  claim if result is :hold(:forbidden_hours) {
    not hours.avoids(plan.forbidden.periods(now), now, travel.trip(plan, progress))
  }

  // There's no other way out of a bay.
  claim if result is :proceed { plan.route[progress.point].kind is not :bay }

  // It stays in a bay during the planner's hold, and while any bridge is known to be too low.
  claim if result is :leave(_) {
    not progress.is_held_by_planner
      and every escort in progress.escorts { escort.stage is not :too_low }
      and progress.failed_bridges.is_empty()
  }

  // A truck that's standing on a run that isn't over is either held or given a way on.
  claim (result is :stand_down) == progress.is_over(plan)
  claim if result is :drive_to { progress.stage is :driving }
  claim if progress.stage is :driving { result is :drive_to | :stand_down }
  claim if result is :ask_release | :leave(_) { plan.route[progress.point].kind is :bay }

  spec at = progress.point
  claim if result is :proceed and plan.route[at].kind is :junction {
    progress.escorts.count(escort => escort.stage is :at_post and escort.posts.first() == at)
      >= plan.route[at].escorts
  }

  claim if result is :proceed and plan.route[at].kind is :low_bridge { progress.fits_under(at) }

  claim if result is :proceed | :hold(:escorts_not_posted) {
    every escort in progress.escorts { escort.stage is not :too_low or escort.posts.first() != at }
  }

  // It isn't let out of a bay until the load is known to fit under each marked bridge on the leg.
  claim if result is :ask_release | :leave(_) {
    every bridge in at..plan.route.size {
      if is_marked_on_leg(plan, at, bridge) { progress.fits_under(bridge) }
    }
  }

  // Each other reason for a hold in a bay comes before a marked bridge.
  claim if result is :hold(:bridge_not_checked) and plan.route[at].kind is :bay {
    not progress.is_held_by_planner
      and hours.avoids(plan.forbidden.periods(now), now, travel.trip(plan, progress))
      and progress.failed_bridges.is_empty()
      and every escort in progress.escorts {
        escort.stage is not :too_low
          and not (plan.route[at].passing and escort.is_behind() and escort.posts.size > 0)
      }
  }

  // The other holds are only for real reasons too.
  claim if result is :hold(reason) {
    kind = plan.route[at].kind
    match reason {
      :forbidden_hours => kind is :bay
      :planner => kind is :bay and progress.is_held_by_planner
      :escorts_not_posted =>
        progress.escorts.count(escort => escort.is_posted_at(at)) < plan.route[at].escorts
      :bridge_not_checked if kind is :bay => any bridge in at..plan.route.size {
        is_marked_on_leg(plan, at, bridge) and not progress.checked_bridges.has(bridge)
      }
      :bridge_not_checked => kind is :low_bridge and not progress.checked_bridges.has(at)
      :bridge_too_low => not progress.failed_bridges.is_empty()
        or any escort in progress.escorts { escort.stage is :too_low }
      :escorts_overtaking => (kind is :passing_place or plan.route[at].passing)
        and any escort in progress.escorts { escort.is_behind() and escort.posts.size > 0 }
    }
  }

  if progress.is_over(plan) { return :stand_down }
  if progress.stage is :driving { return :drive_to }
  if hold(plan, progress, now) is some(reason) { return :hold(reason) }
  if plan.route[progress.point].kind is not :bay { return :proceed }

  :released(released_at) = progress.stage else return :ask_release
  lapses = released_at + release_lasts
  if now > lapses { return :ask_release }
  spare = travel.time_to_spare(plan, progress, now) else return :leave(lapses)
  :leave(min(lapses, now + spare))
}

// Why a truck that's standing at its point can't go on.
pub fn hold(plan: Plan, progress: Progress, now: Moment) -> Hold? {
  at = progress.point
  point = plan.route[at]
  if point.is_passing_place() and progress.escorts.any(escort => escort.has_to_overtake()) {
    return :escorts_overtaking
  }

  if is_blocked(plan, progress, at) { return :bridge_too_low }

  match point.kind {
    :junction if progress.escorts.count(escort => escort.is_posted_at(at)) < point.escorts =>
      :escorts_not_posted
    :low_bridge if not progress.checked_bridges.has(at) => :bridge_not_checked
    :bay if progress.is_held_by_planner => :planner
    :bay if travel.time_to_spare(plan, progress, now) is some(spare) and spare < 0s =>
      :forbidden_hours
    :bay if awaited_bridge(plan, progress) is not none => :bridge_not_checked
    :junction | :low_bridge | :bay | :passing_place => none
  }
}

spec fn is_marked_on_leg(plan: Plan, bay: Int, bridge: Int) -> Bool {
  0 <= bay < bridge < plan.route.size
    and plan.route[bridge].kind is :low_bridge
    and plan.route[bridge].check_first
    and every at in bay + 1..bridge { plan.route[at].kind is not :bay }
}

// The nearest marked bridge between the truck's bay and the next that's still to be checked.
pub fn awaited_bridge(plan: Plan, progress: Progress) -> Size? {
  for at in progress.point + 1..plan.next_bay(progress.point) {
    is_marked = plan.route[at].kind is :low_bridge and plan.route[at].check_first
    if is_marked and not progress.checked_bridges.has(at) { return at }
  }

  none
}

pub spec fn is_too_low(progress: Progress, bridge: Int) -> Bool {
  any failed in progress.failed_bridges { failed == bridge } or any escort in progress.escorts {
    escort.stage is :too_low and escort.posts.size > 0 and escort.posts[0] == bridge
  }
}

// Whether a bridge that's too low stops the truck at this point. A bay is a better place to wait
// than the road, so a bridge does that from further back.
pub fn is_blocked(plan: Plan, progress: Progress, at: Size) -> Bool {
  claim if plan.route[at].kind is not :bay { result == is_too_low(progress, at) }

  is_bay = plan.route[at].kind is :bay
  progress.failed_bridges.any(bridge => is_bay or bridge == at) or progress.escorts.any(escort => {
    escort.stage is :too_low and (is_bay or escort.posts.first() == at)
  })
}

// When a truck that's held for forbidden hours can go, if nothing changes meanwhile.
pub fn next_opening(plan: Plan, progress: Progress, now: Moment) -> Moment? {
  if for_truck(plan, progress, now) is not :hold(:forbidden_hours) { return none }
  hours.next_opening(plan.forbidden.periods(now), now, travel.trip(plan, progress))
}

// Whether a truck that's waiting in a bay has a leg that fits, in a gap that `next_opening` skips.
pub fn is_in_short_gap(plan: Plan, progress: Progress, now: Moment) -> Bool {
  claim if result {
    periods = plan.forbidden.periods(now)
    hours.avoids(periods, now, travel.trip(plan, progress))
      and not hours.avoids(periods, now, travel.trip(plan, progress) + 1m)
      and for_truck(plan, progress, now) is :ask_release | :hold(:bridge_not_checked)
  }

  progress.is_in_bay(plan)
    and for_truck(plan, progress, now) is :ask_release | :hold(:bridge_not_checked)
    and travel.time_to_spare(plan, progress, now) is some(spare)
    and spare < hours.time_to_set_off
}

// Whether a truck that's still in the bay before its point would be right to pull out at any time
// from now until `leave_by`. If it's to stay, that's no later than when it cleared the bay.
pub spec fn is_safe_until(leave_by: Moment?, plan: Plan, progress: Progress, now: Moment) -> Bool {
  bay = progress.point - 1
  is_stopped = progress.is_held_by_planner
    or not progress.failed_bridges.is_empty()
    or any escort in progress.escorts { escort.stage is :too_low }
  (not is_stopped or (leave_by is some(last) and last <= (progress.set_off_at else now)))
    and every to in progress.point..plan.route.size {
      every start: Moment {
        is_real = start.micros() > travel.first_moment_micros  // and not clamped to it
        if plan.is_leg(bay, to) and is_real and now <= start <= (leave_by else start) {
          trip = 1m * travel.minutes_between(plan, progress, bay, to)
          hours.avoids(plan.forbidden.periods(now), start, trip)
        }
      }
    }
}

// What a truck that's driving is told about the point before, if that's a bay. It may never have
// got the answer to pull out on, and so still be there.
pub data WayOut { leave_by: Moment? = none, must_stay: Bool = false }

pub fn way_out(plan: Plan, progress: Progress, now: Moment) -> WayOut {
  claim if plan.route[progress.point - 1].kind is :bay {
    is_safe_until(result.leave_by, plan, progress, now)
  }

  bay = progress.point - 1
  if plan.route[bay].kind is not :bay { return WayOut {} }

  // Up to `pull_out_by`, the next forbidden hours are the ones that the truck was released for.
  in_time = min(now, progress.pull_out_by else now)
  forbidden_from = hours.next_forbidden(plan.forbidden.periods(in_time), in_time)
  leg = travel.between(plan, progress, bay, plan.next_bay(bay))
  leave_by = earlier(progress.pull_out_by, forbidden_from.map(from => from - leg))

  if progress.is_held_by_planner or is_blocked(plan, progress, bay) {
    return WayOut { leave_by: earlier(leave_by, progress.set_off_at else now), must_stay: true }
  }

  WayOut { leave_by, must_stay: leave_by is some(last) and now > last }
}

fn earlier(one: Moment?, other: Moment?) -> Moment? {
  if one is some(a) and other is some(b) { min(a, b) } else { one else other }
}

pub type EscortOrder =
  | drive_to(Size)
  | stand_by(Size)  // at a junction, and let the traffic run
  | close_junction(Size)
  | hold_junction(Size)
  | check_bridge(Size)
  | reopen_junction(Size)
  | follow  // stay behind the truck
  | overtake(Size)
  | lead  // it has no more posts, and stays in front of the truck
  | stand_down

pub fn EscortOrder.point(self) -> Size? {
  match self {
    :reopen_junction(at) | :overtake(at) => at
    else => @post()
  }
}

// The hazard that the order is about, if the truck is yet to pass it.
pub fn EscortOrder.post(self) -> Size? {
  match self {
    :drive_to(at) | :check_bridge(at) => at
    :stand_by(at) | :close_junction(at) | :hold_junction(at) => at
    :reopen_junction(_) | :overtake(_) | :follow | :lead | :stand_down => none
  }
}

pub fn for_escort(plan: Plan, progress: Progress, number: Size, now: Moment) -> EscortOrder {
  spec own = progress.escorts[number]

  // An escort that the truck has passed isn't sent to a post, or anywhere else in front of it.
  claim if own.stage is :reopening(_) | :behind {
    result is :reopen_junction(_) | :follow | :overtake(_) | :stand_down
  }

  // An escort is only sent to its own next post, which the truck is yet to pass.
  claim if result is :drive_to(at) {
    own.posts.first() == at and (at >= progress.point or not progress.is_covered(plan))
  }

  claim if result is :check_bridge(at) { own.posts.has(at) }

  // It overtakes only where there's room, and while the truck is told to stand there.
  claim if result is :overtake(at) {
    at == progress.point
      and (plan.route[at].kind is :passing_place or plan.route[at].passing)
      and every later: Moment {
        for_truck(plan, progress, later) == :hold(:escorts_overtaking)
      }
  }

  // One that has confirmed a junction is told to stay.
  claim if own.stage is :at_post and own.posts.first() is some(at) and not progress.is_over(plan) {
    if plan.route[at].kind is :junction { result == :hold_junction(at) }
  }

  // Only one that's standing by is told to close its junction, and just while the truck is near.
  claim if result is :stand_by(at) | :close_junction(at) {
    own.stage is :standing_by and own.posts.first() == at and not progress.is_over(plan)
  }

  claim if result is :close_junction(at) { is_near(plan, progress, at, now) }
  claim if own.stage is :standing_by
      and own.posts.first() is some(at)
      and not progress.is_over(plan) {
    is_held_short = at > progress.point and for_truck(plan, progress, now) is :hold(_)
    result
      == if is_near(plan, progress, at, now) and not is_held_short {
        :close_junction(at)
      } else {
        :stand_by(at)
      }
  }

  escort = progress.escorts[number]
  if progress.is_canceled { return :stand_down }
  if escort.stage is :reopening(junction) { return :reopen_junction(junction) }
  if progress.has_arrived(plan) { return :stand_down }

  if escort.stage is :behind {
    has_room = progress.stage is not :driving and plan.route[progress.point].is_passing_place()
    return if has_room and escort.has_to_overtake() { :overtake(progress.point) } else { :follow }
  }

  post = escort.posts.first() else return :lead
  if escort.stage is :in_front { return :drive_to(post) }
  if escort.stage is :standing_by {
    if is_time_to_close(plan, progress, post, now) { return :close_junction(post) }
    return :stand_by(post)
  }

  if plan.route[post].kind is :junction { :hold_junction(post) } else { :check_bridge(post) }
}

// Whether the truck is due within `close_minutes`, with no bay or too low a bridge on the way.
pub spec fn is_near(plan: Plan, progress: Progress, junction: Int, now: Moment) -> Bool {
  plan.close_minutes is some(minutes)
    and every at in progress.point..junction {
      plan.route.get(at)?.kind != :bay and not is_too_low(progress, at)
    }
    and travel.micros_at_point(plan, progress, now)
        + travel.micros_between(plan, progress, progress.point, junction)
      <= now.micros() + travel.micros_per_minute * minutes
}

// Whether the truck is near a junction, with nothing known to stop it on the way.
fn is_time_to_close(plan: Plan, progress: Progress, junction: Size, now: Moment) -> Bool {
  claim result
    == (is_near(plan, progress, junction, now)
      and (junction <= progress.point or for_truck(plan, progress, now) is not :hold(_)))

  minutes = plan.close_minutes else return false
  if has_stop_before(plan, progress, junction) { return false }
  if progress.point < junction and for_truck(plan, progress, now) is :hold(_) { return false }
  to_own_point = travel.time_at_point(plan, progress, now) - now
  to_own_point + travel.between(plan, progress, progress.point, junction) <= 1m * minutes
}

// Whether the truck has a bay or too low a bridge on its way to this point.
fn has_stop_before(plan: Plan, progress: Progress, point: Size) -> Bool {
  any at in progress.point..point {
    plan.route[at].kind is :bay or is_blocked(plan, progress, at)
  }
}

// The truck never waits for escorts who are all waiting for it, or whose orders would panic.
pub proof fn never_deadlocks(plan: Plan, progress: Progress, now: Moment) {
  require progress.point < plan.route.size and progress.is_covered(plan)
  claim if for_truck(plan, progress, now)
      is :hold(:escorts_not_posted | :bridge_not_checked | :escorts_overtaking) {
    any number in 0..progress.escorts.size {
      for_escort(plan, progress, number, now) returns _
        and for_escort(plan, progress, number, now) is :drive_to(_)
          | :close_junction(_)
          | :check_bridge(_)
          | :reopen_junction(_)
          | :overtake(_)
    }
  }

  // In a bay, the awaited bridge's own escort is in front, with no junction to hold on the way.
  if for_truck(plan, progress, now) is :hold(:bridge_not_checked)
      and plan.route[progress.point].kind is :bay
      and awaited_bridge(plan, progress) is some(bridge) {
    prove is_marked_on_leg(plan, progress.point, bridge)
    prove progress.escorts.count(escort => escort.posts.has(bridge)) == 1
    prove any escort in progress.escorts { escort.posts.has(bridge) }
    prove every escort in progress.escorts {
      if escort.posts.has(bridge) {
        not escort.is_behind() and plan.route[escort.posts[0]].kind is :low_bridge
      }
    }
  }
}
