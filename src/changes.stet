// What any change may do to a run. `State.rules` has each of these proved for every route. They're
// written apart from access.stet and the handlers, so that a slip there can't change them too.
import ./crew { Crew }
import ./plan { Plan }
import ./progress { Command, Progress }
import ./state { State }

pub spec fn may_send(crew: Crew, member: Str, command: Command) -> Bool {
  match command {
    :report(vehicle, _) => crew.drives(member, vehicle)
    :ask_release => crew.drives(member, :truck)
    :delay(_, _) => member == crew.planner or any driver in crew.drivers { driver.member == member }
    :hold(_) | :lift_hold | :cancel(_) | :withdraw_post(_) => member == crew.planner
  }
}

// Whether this member has changed only what's theirs to change.
pub spec fn is_own_doing(crew: Crew, member: Str, was: Progress, next: Progress) -> Bool {
  is_planner = member == crew.planner
  has_truck_moved =
    next.point != was.point or (next.stage != was.stage and next.stage is not :admitted)
  (not has_truck_moved or crew.drives(member, :truck))
    and (is_planner
      or (next.is_canceled == was.is_canceled
        and next.is_held_by_planner == was.is_held_by_planner))
    and next.escorts.size == was.escorts.size
    and every number, escort in was.escorts {
      next.escorts[number] == escort
        or crew.drives(member, :escort(number))
        or (next.point > was.point and escort.posts.first() == was.point)
        or (is_planner and next.escorts[number].stage is :in_front)
    }
}

// A run is moved on only by those whose moves they are, and is only deleted once it's over.
pub spec fn is_fair(before: State, after: State, run: Text, member: Str) -> Bool {
  was = before.saved_progress(run) else return true
  next =
    after.saved_progress(run) else return before.saved_plan(run) is some(plan) and was.is_over(plan)
  identical(was, next)
    or (before.crews.contents().get(run) is some(crew) and is_own_doing(crew, member, was, next))
}

pub spec fn guards_junction(plan: Plan, progress: Progress, number: Size) -> Bool {
  not progress.is_over(plan)
    and progress.escorts.get(number) is some(escort)
    and escort.stage is :at_post
    and escort.posts.first() is some(post)
    and plan.route.get(post)?.kind == :junction
}

// An escort only counts as guarding a junction while it's still driven by the person who confirmed
// that. Nobody drives two vehicles, so each confirmation is a different person's.
pub spec fn keeps_guards(before: State, after: State, run: Text, member: Str) -> Bool {
  plan = after.saved_plan(run) else return true
  next = after.saved_progress(run) else return true
  every number in 0..next.escorts.size {
    if guards_junction(plan, next, number) {
      before.crews.contents().get(run) is some(crew)
        and after.crews.contents().get(run) is some(next_crew)
        and next_crew.has_same_driver(crew, :escort(number))
        and (crew.drives(member, :escort(number))
          or (before.saved_progress(run) is some(was)
            and was.escorts.get(number) == next.escorts[number]))
    }
  }
}

// What's true of each saved run, from when it's added.
pub spec fn is_sound(state: State, run: Text) -> Bool {
  progress = state.saved_progress(run) else return true
  state.crews.contents().get(run) is some(crew)
    and crew.is_one_to_one()
    and state.saved_plan(run) is some(plan)
    and progress.is_covered(plan)
}

pub proof fn starts_sound() {
  claim every run: Text { is_sound(State(), run) }
}
