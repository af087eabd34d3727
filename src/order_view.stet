// An order as its driver gets it: in fields for an app, and in words to read out.
import json { Json }
import ./crew { Vehicle }
import ./orders { EscortOrder, Hold, TruckOrder }
import ./plan { Plan }
import ./progress { Progress }
import ./timetable { Row }

pub data OrderView is Json {
  order: Text,
  point: Int? = none,
  place: Text? = none,
  text: Text,
  reason: Hold? = none,
  next_opening: Moment? = none,  // when the leg will next avoid forbidden hours
  leave_by: Moment? = none,
  truck_expected: Moment? = none,  // at an escort's post
}

spec fn OrderView.tells_truck(self, plan: Plan, progress: Progress, now: Moment) -> Bool {
  decided = orders.for_truck(plan, progress, now)
  @point == (if decided is :stand_down { none } else { some(Int(progress.point)) })
    and @reason == (if decided is :hold(reason) { some(reason) } else { none })
    and @leave_by == match decided {
      :leave(leave_by) => some(leave_by)
      :drive_to => orders.way_out(plan, progress, now).leave_by
      else => none
    }
    and @order == match decided {
      :drive_to => "drive_to"
      :hold(_) => "hold"
      :ask_release => "ask_release"
      :leave(_) => "leave"
      :proceed => "proceed"
      :stand_down => "stand_down"
    }
}

spec fn OrderView.tells_escort(self, decided: EscortOrder) -> Bool {
  @reason is none and @leave_by is none and match decided {
    :drive_to(at) => @order == "drive_to" and @point == at
    :stand_by(at) => @order == "stand_by" and @point == at
    :close_junction(at) => @order == "close_junction" and @point == at
    :hold_junction(at) => @order == "hold_junction" and @point == at
    :check_bridge(at) => @order == "check_bridge" and @point == at
    :reopen_junction(at) => @order == "reopen_junction" and @point == at
    :overtake(at) => @order == "overtake" and @point == at
    :follow => @order == "follow" and @point is none
    :lead => @order == "lead" and @point is none
    :stand_down => @order == "stand_down" and @point is none
  }
}

spec fn OrderView.is_about_post(self) -> Bool {
  @order is "drive_to" | "check_bridge" | "hold_junction" | "stand_by" | "close_junction"
}

pub fn of(plan: Plan, progress: Progress, vehicle: Vehicle, now: Moment) -> OrderView {
  // Its fields give the order that was decided for this vehicle. The words are only tested.
  claim match vehicle {
    :truck => result.tells_truck(plan, progress, now)
    :escort(number) => result.tells_escort(orders.for_escort(plan, progress, number, now))
  }

  // The truck may never have got the answer to pull out on, so it's still guarded in that bay.
  claim if vehicle is :truck
      and result.order == "drive_to"
      and plan.route.get(progress.point - 1)?.kind == :bay {
    orders.is_safe_until(result.leave_by, plan, progress, now)
  }

  // An escort that has a post to go to or to keep is given the timetable's time for it.
  claim if vehicle is :escort(_) and result.is_about_post() and result.point is some(at) {
    result.truck_expected == timetable.expected_at(timetable.of(plan, progress, now), at, now)
  } else {
    result.truck_expected is none
  }

  claim if result.point is some(at) { result.place == plan.route[at].name }

  match vehicle {
    :truck => of_truck(plan, progress, now)
    :escort(number) => {
      order = orders.for_escort(plan, progress, number, now)
      rows = if order.post() is none { List<Row>() } else { timetable.of(plan, progress, now) }
      of_escort(plan, progress, order, rows, now)
    }
  }
}

// Each vehicle with its order. The timetable is worked out just once.
pub fn of_all(plan: Plan, progress: Progress, now: Moment) -> List<(Vehicle, OrderView)> {
  rows = timetable.of(plan, progress, now)
  crew.vehicles(plan.escorts).map(vehicle => {
    :escort(number) = vehicle else return (vehicle, of_truck(plan, progress, now))
    order = orders.for_escort(plan, progress, number, now)
    (vehicle, of_escort(plan, progress, order, rows, now))
  })
}

fn of_truck(plan: Plan, progress: Progress, now: Moment) -> OrderView {
  at = progress.point
  match orders.for_truck(plan, progress, now) {
    :drive_to => {
      way_out = orders.way_out(plan, progress, now)
      words = if way_out.must_stay {
        "If you're still in the last bay, stay there and call the planner. "
          + "If not, drive up to it, go no further, and report reaching it."
      } else {
        "Drive up to it, go no further, and report reaching it."
      }

      OrderView { ..about(plan, at, "drive_to", words), leave_by: way_out.leave_by }
    }
    :hold(reason) => {
      next_opening = orders.next_opening(plan, progress, now)
      words = hold_words(plan, progress, reason)
      OrderView { ..about(plan, at, "hold", words), reason, next_opening }
    }
    :ask_release =>
      about(plan, at, "ask_release", "Stay in the bay, and ask for release when you're ready.")
    :leave(leave_by) => OrderView {
      ..about(
        plan,
        at,
        "leave",
        "You're released. Report clearing the bay, and pull out on the answer.",
      ),
      leave_by,
    }
    :proceed => about(plan, at, "proceed", "Go ahead, and report when you're clear of it.")
    :stand_down => stand_down(progress)
  }
}

fn hold_words(plan: Plan, progress: Progress, reason: Hold) -> Text {
  match reason {
    :forbidden_hours => "Stay in the bay. The next leg would run into forbidden hours."
    :planner => "Stay in the bay. The planner is holding the run."
    :escorts_not_posted => "Do not enter. The escorts aren't all at their posts."
    :bridge_not_checked if progress.is_in_bay(plan) => {
      bridge =
        orders.awaited_bridge(plan, progress) else panic("the truck is held for a marked bridge")
      "Stay in the bay. {plan.route[bridge].name} hasn't been checked."
    }
    :bridge_not_checked => "Stop short of the bridge. It hasn't been checked."
    :bridge_too_low => "Stay where you are. A bridge ahead is too low for the load."
    :escorts_overtaking => "Stand still until the escorts have overtaken."
  }
}

fn of_escort(
  plan: Plan,
  progress: Progress,
  order: EscortOrder,
  rows: [Row],
  now: Moment,
) -> OrderView {
  view = match order {
    :drive_to(at) => about(plan, at, "drive_to", "Drive to this post, and report reaching it.")
    :stand_by(at) => about(plan, at, "stand_by", "Wait here, and let the traffic run.")
    :close_junction(at) =>
      about(plan, at, "close_junction", "Stop the traffic, and report the junction closed.")
    :hold_junction(at) => about(plan, at, "hold_junction", "Hold the junction for the truck.")
    :check_bridge(at) => about(
      plan,
      at,
      "check_bridge",
      "Measure the headroom, and report it as you clear the bridge.",
    )
    :reopen_junction(at) =>
      about(plan, at, "reopen_junction", "The truck is through. Report clearing your post.")
    :overtake(at) =>
      about(plan, at, "overtake", "Overtake the truck, and report when you're clear of it.")
    :follow => OrderView { order: "follow", text: "Follow the truck. Do not overtake." }
    :lead => OrderView {
      order: "lead",
      text: "You have no more posts. Stay in front of the truck.",
    }
    :stand_down => stand_down(progress)
  }

  post = order.post() else return view
  OrderView { ..view, truck_expected: timetable.expected_at(rows, post, now) }
}

fn about(plan: Plan, point: Size, order: Str, words: Str) -> OrderView {
  place = plan.route[point].name
  OrderView { order, point, place, text: "{place}: {words}" }
}

fn stand_down(progress: Progress) -> OrderView {
  text = if progress.is_canceled {
    "The run is canceled. Stop safely, and call the planner."
  } else {
    "The truck has arrived."
  }

  OrderView { order: "stand_down", text }
}

// Nothing is lost on the way to the driver, such as part of `leave_by`.
pub proof fn reads_back(view: OrderView) {
  claim json.try_decode<OrderView>(json.encode(view)) == view
}
