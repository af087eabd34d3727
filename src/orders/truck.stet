// The truck's order, and the reasons for which it's held.
part of orders

// How long a driver has to pull out of a bay, unless forbidden hours are nearer than that.
pub const release_lasts = 10m

pub type Hold =
  | forbidden_hours
  | planner
  | escorts_not_posted
  | bridge_not_checked
  | bridge_too_low
  | escorts_overtaking

// Each is about the truck's point.
pub type TruckOrder =
  | drive_to  // and go no further
  | hold(Hold)
  | ask_release
  | leave(Moment)  // the bay, by this time at the latest
  | proceed        // through a junction, under a bridge or on from a passing place
  | stand_down

pub fn for_truck(plan: Plan, progress: Progress, now: Moment) -> TruckOrder {
  // Whenever the truck pulls out, from now to the time that it's given, its trip is clear.
  claim if result is :leave(leave_by) {
    now <= leave_by and travel.is_clear_until(leave_by, plan, progress, now)
  }

  // It's only held for forbidden hours if they're really in the way.
  claim if result is :hold(:forbidden_hours) {
    not hours.avoids(plan.forbidden.periods(now), now, travel.trip(plan, progress))
  }

  // There's no other way out of a bay.
  claim if result is :proceed { plan.route[progress.point].kind is not :bay }

  // It stays in a bay during the planner's hold, and while any bridge is known to be too low.
  claim if result is :leave(_) {
    not progress.is_held_by_planner and not progress.is_any_bridge_too_low()
  }

  // A truck that's standing on a run that isn't over is either held or given a way on.
  claim (result is :stand_down) == progress.is_over(plan)
  claim if result is :drive_to { progress.stage is :driving }
  claim if progress.stage is :driving { result is :drive_to | :stand_down }
  claim if result is :ask_release | :leave(_) { plan.route[progress.point].kind is :bay }

  // It only goes through a hazard once the escorts have made that safe.
  spec at = progress.point
  claim if result is :proceed and plan.route[at].kind is :junction {
    progress.escorts.count(escort => escort.stage is :at_post and escort.posts.first() == at)
      >= plan.route[at].escorts
  }

  claim if result is :proceed and plan.route[at].kind is :low_bridge { progress.fits_under(at) }
  claim if result is :proceed | :hold(:escorts_not_posted) { not progress.is_too_low(at) }

  // It isn't let out of a bay until the load is known to fit under each marked bridge on the leg.
  claim if result is :ask_release | :leave(_) {
    every bridge in at..plan.route.size {
      if is_marked_on_leg(plan, at, bridge) { progress.fits_under(bridge) }
    }
  }

  // Each other reason for a hold in a bay comes before a marked bridge.
  claim if result is :hold(:bridge_not_checked) and plan.route[at].kind is :bay {
    not progress.is_held_by_planner
      and hours.avoids(plan.forbidden.periods(now), now, travel.trip(plan, progress))
      and not progress.is_any_bridge_too_low()
      and every escort in progress.escorts {
        not (plan.route[at].passing and escort.is_behind() and escort.posts.size > 0)
      }
  }

  // The other holds are only for real reasons too.
  claim if result is :hold(reason) {
    kind = plan.route[at].kind
    match reason {
      :forbidden_hours => kind is :bay
      :planner => kind is :bay and progress.is_held_by_planner
      :escorts_not_posted =>
        progress.escorts.count(escort => escort.is_posted_at(at)) < plan.route[at].escorts
      :bridge_not_checked if kind is :bay => any bridge in at..plan.route.size {
        is_marked_on_leg(plan, at, bridge) and not progress.checked_bridges.has(bridge)
      }
      :bridge_not_checked => kind is :low_bridge and not progress.checked_bridges.has(at)
      :bridge_too_low => progress.is_any_bridge_too_low()
      :escorts_overtaking => (kind is :passing_place or plan.route[at].passing)
        and any escort in progress.escorts { escort.is_behind() and escort.posts.size > 0 }
    }
  }

  if progress.is_over(plan) { return :stand_down }
  if progress.stage is :driving { return :drive_to }
  if hold(plan, progress, now) is some(reason) { return :hold(reason) }
  if plan.route[progress.point].kind is not :bay { return :proceed }

  :released(released_at) = progress.stage else return :ask_release
  lapses = released_at + release_lasts
  if now > lapses { return :ask_release }
  spare = travel.time_to_spare(plan, progress, now) else return :leave(lapses)
  :leave(min(lapses, now + spare))
}

// Why a truck that's standing at its point can't go on.
pub fn hold(plan: Plan, progress: Progress, now: Moment) -> Hold? {
  at = progress.point
  point = plan.route[at]
  if point.is_passing_place() and progress.escorts.any(escort => escort.has_to_overtake()) {
    return :escorts_overtaking
  }

  if progress.is_blocked_at(plan, at) { return :bridge_too_low }

  match point.kind {
    :junction if progress.escorts.count(escort => escort.is_posted_at(at)) < point.escorts =>
      :escorts_not_posted
    :low_bridge if not progress.checked_bridges.has(at) => :bridge_not_checked
    :bay if progress.is_held_by_planner => :planner
    :bay if travel.time_to_spare(plan, progress, now) is some(spare) and spare < 0s =>
      :forbidden_hours
    :bay if awaited_bridge(plan, progress) is not none => :bridge_not_checked
    :junction | :low_bridge | :bay | :passing_place => none
  }
}

spec fn is_marked_on_leg(plan: Plan, bay: Int, bridge: Int) -> Bool {
  0 <= bay < bridge < plan.route.size
    and plan.route[bridge].kind is :low_bridge
    and plan.route[bridge].check_first
    and every at in bay + 1..bridge { plan.route[at].kind is not :bay }
}

// The nearest marked bridge between the truck's bay and the next that's still to be checked.
pub fn awaited_bridge(plan: Plan, progress: Progress) -> Size? {
  for at in progress.point + 1..plan.next_bay(progress.point) {
    is_marked = plan.route[at].kind is :low_bridge and plan.route[at].check_first
    if is_marked and not progress.checked_bridges.has(at) { return at }
  }

  none
}

// When a truck that's held for forbidden hours can go, if nothing changes meanwhile.
pub fn next_opening(plan: Plan, progress: Progress, now: Moment) -> Moment? {
  if for_truck(plan, progress, now) is not :hold(:forbidden_hours) { return none }
  hours.next_opening(plan.forbidden.periods(now), now, travel.trip(plan, progress))
}

// Whether a truck that's waiting in a bay has a leg that fits, in a gap that `next_opening` skips.
pub fn is_in_short_gap(plan: Plan, progress: Progress, now: Moment) -> Bool {
  claim if result {
    periods = plan.forbidden.periods(now)
    hours.avoids(periods, now, travel.trip(plan, progress))
      and not hours.avoids(periods, now, travel.trip(plan, progress) + 1m)
      and for_truck(plan, progress, now) is :ask_release | :hold(:bridge_not_checked)
  }

  progress.is_in_bay(plan)
    and for_truck(plan, progress, now) is :ask_release | :hold(:bridge_not_checked)
    and travel.time_to_spare(plan, progress, now) is some(spare)
    and spare < hours.time_to_set_off
}
