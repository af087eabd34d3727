// Each escort's order.
part of orders

pub type EscortOrder =
  | drive_to(Size)
  | stand_by(Size)  // at a junction, and let the traffic run
  | close_junction(Size)
  | hold_junction(Size)
  | check_bridge(Size)
  | reopen_junction(Size)
  | follow  // stay behind the truck
  | overtake(Size)
  | lead  // it has no more posts, and stays in front of the truck
  | stand_down

pub fn EscortOrder.point(self) -> Size? {
  match self {
    :reopen_junction(at) | :overtake(at) => at
    else => @post()
  }
}

// The hazard that the order is about, if the truck is yet to pass it.
pub fn EscortOrder.post(self) -> Size? {
  match self {
    :drive_to(at) | :check_bridge(at) => at
    :stand_by(at) | :close_junction(at) | :hold_junction(at) => at
    :reopen_junction(_) | :overtake(_) | :follow | :lead | :stand_down => none
  }
}

pub fn for_escort(plan: Plan, progress: Progress, number: Size, now: Moment) -> EscortOrder {
  spec own = progress.escorts[number]

  // An escort that the truck has passed isn't sent to a post, or anywhere else in front of it.
  claim if own.stage is :reopening(_) | :behind {
    result is :reopen_junction(_) | :follow | :overtake(_) | :stand_down
  }

  // An escort is only sent to its own next post, which the truck is yet to pass.
  claim if result is :drive_to(at) {
    own.posts.first() == at and (at >= progress.point or not progress.is_covered(plan))
  }

  claim if result is :check_bridge(at) { own.posts.has(at) }

  // It overtakes only where there's room, and while the truck is told to stand there.
  claim if result is :overtake(at) {
    at == progress.point
      and (plan.route[at].kind is :passing_place or plan.route[at].passing)
      and every later: Moment {
        for_truck(plan, progress, later) == :hold(:escorts_overtaking)
      }
  }

  // One that has confirmed a junction is told to stay.
  claim if own.stage is :at_post and own.posts.first() is some(at) and not progress.is_over(plan) {
    if plan.route[at].kind is :junction { result == :hold_junction(at) }
  }

  // Only one that's standing by is told to close its junction, and just while the truck is near.
  claim if result is :stand_by(at) | :close_junction(at) {
    own.stage is :standing_by and own.posts.first() == at and not progress.is_over(plan)
  }

  claim if result is :close_junction(at) { is_near(plan, progress, at, now) }
  claim if own.stage is :standing_by
      and own.posts.first() is some(at)
      and not progress.is_over(plan) {
    is_held_short = at > progress.point and for_truck(plan, progress, now) is :hold(_)
    result
      == if is_near(plan, progress, at, now) and not is_held_short {
        :close_junction(at)
      } else {
        :stand_by(at)
      }
  }

  escort = progress.escorts[number]
  if progress.is_canceled { return :stand_down }
  if escort.stage is :reopening(junction) { return :reopen_junction(junction) }
  if progress.has_arrived(plan) { return :stand_down }

  if escort.stage is :behind {
    has_room = progress.stage is not :driving and plan.route[progress.point].is_passing_place()
    return if has_room and escort.has_to_overtake() { :overtake(progress.point) } else { :follow }
  }

  post = escort.posts.first() else return :lead
  if escort.stage is :in_front { return :drive_to(post) }
  if escort.stage is :standing_by {
    if is_time_to_close(plan, progress, post, now) { return :close_junction(post) }
    return :stand_by(post)
  }

  if plan.route[post].kind is :junction { :hold_junction(post) } else { :check_bridge(post) }
}

// Whether the truck is due within `close_minutes`, with no bay or too low a bridge on the way.
pub spec fn is_near(plan: Plan, progress: Progress, junction: Int, now: Moment) -> Bool {
  plan.close_minutes is some(minutes)
    and every at in progress.point..junction {
      plan.route.get(at)?.kind != :bay and not progress.is_too_low(at)
    }
    and travel.micros_at_point(plan, progress, now)
        + travel.micros_between(plan, progress, progress.point, junction)
      <= now.micros() + travel.micros_per_minute * minutes
}

// Whether the truck is near a junction, with nothing known to stop it on the way.
fn is_time_to_close(plan: Plan, progress: Progress, junction: Size, now: Moment) -> Bool {
  claim result
    == (is_near(plan, progress, junction, now)
      and (junction <= progress.point or for_truck(plan, progress, now) is not :hold(_)))

  minutes = plan.close_minutes else return false
  if has_stop_before(plan, progress, junction) { return false }
  if progress.point < junction and for_truck(plan, progress, now) is :hold(_) { return false }
  to_own_point = travel.time_at_point(plan, progress, now) - now
  to_own_point + travel.between(plan, progress, progress.point, junction) <= 1m * minutes
}

// Whether the truck has a bay or too low a bridge on its way to this point.
fn has_stop_before(plan: Plan, progress: Progress, point: Size) -> Bool {
  any at in progress.point..point {
    plan.route[at].kind is :bay or progress.is_blocked_at(plan, at)
  }
}
