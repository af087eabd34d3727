import ./drives { Drive }
import ./plan { Point }
import ./samples {
  bay, curfew, junction, london, low_bridge, monday, monday_at, passing_bay, passing_place,
  plan_through,
}

// The truck has left the first bay, and is driving to point 1.
fn under_way(escorts: Int, between: [Point]) -> Drive {
  var drive = Drive(plan_through(escorts, between))
  drive.pull_out()
  drive
}

test "the truck waits at a junction for all of its escorts, and they wait for it" {
  var drive = under_way(2, [junction(2)])
  expect drive.truck(:reached, 1) == :hold(:escorts_not_posted)
  expect drive.escort(0, :reached, 1) == :hold_junction(1)
  expect drive.escort(0, :reached, 1) fails :out_of_turn
  expect drive.truck(:cleared, 1) fails :truck_is_held

  expect drive.escort(1, :reached, 1) == :hold_junction(1)
  expect drive.truck_order() == :proceed and drive.escort_order(0) == :hold_junction(1)
  expect drive.truck(:cleared, 1) == :drive_to and drive.escort_order(0) == :reopen_junction(1)
  expect drive.escort(0, :cleared, 1) == :follow
  expect drive.truck(:reached, 2) == :stand_down and drive.escort_order(0) == :stand_down
  expect drive.escort(1, :cleared, 1) == :stand_down
}

test "an escort that leaves its junction early takes back its confirmation" {
  var drive = under_way(1, [junction(1)])
  _ = drive.escort(0, :reached, 1)
  expect drive.escort(0, :cleared, 1) == :drive_to(1)
  expect drive.truck(:reached, 1) == :hold(:escorts_not_posted)
  expect drive.truck(:cleared, 1) fails :truck_is_held

  // This time the truck has been told to enter, so it may be too late to stop it.
  _ = drive.escort(0, :reached, 1)
  _ = drive.escort(0, :cleared, 1)
  expect drive.truck_order() == :hold(:escorts_not_posted)
  expect drive.truck(:cleared, 1) == :drive_to and drive.escort_order(0) == :reopen_junction(1)
}

test "an escort overtakes once the truck stands at a passing place, which a plain bay isn't" {
  var drive = under_way(1, [junction(1), bay(), each(passing_place(), passing_bay()), junction(1)])
  _ = drive.escort(0, :reached, 1)
  _ = drive.truck(:reached, 1)
  _ = drive.truck(:cleared, 1)
  expect drive.escort(0, :cleared, 1) == :follow
  expect drive.truck(:reached, 2) == :ask_release and drive.escort_order(0) == :follow
  expect drive.escort(0, :reached, 4) fails :out_of_turn

  _ = drive.ask()
  expect drive.truck(:cleared, 2) == :drive_to and drive.escort_order(0) == :follow
  expect drive.truck(:reached, 3) == :hold(:escorts_overtaking)
  expect drive.escort_order(0) == :overtake(3)
  expect drive.escort(0, :cleared, 3) == :drive_to(4)
  expect drive.truck_order() is :proceed | :ask_release
}

test "the truck waits short of a low bridge until it's checked" {
  var drive = under_way(1, [low_bridge()])
  expect drive.escort(0, :reached, 1) == :check_bridge(1)
  expect drive.truck(:reached, 1) == :hold(:bridge_not_checked)
  expect drive.escort(0, :cleared, 1) fails :wrong_headroom
  expect drive.measure(0, 1, 480) == :check_bridge(1)
  expect drive.truck(:cleared, 1) fails :truck_is_held
  expect drive.truck_order() == :hold(:bridge_too_low)
  expect drive.measure(0, 1, 481) == :lead and drive.truck_order() == :proceed
}

test "a bridge that's too low keeps the truck in its bay, even after a release" {
  var drive = Drive(plan_through(1, [bay(), low_bridge()]))
  _ = drive.ask()
  _ = drive.escort(0, :reached, 2)
  _ = drive.measure(0, 2, 450)
  expect drive.truck_order() == :hold(:bridge_too_low)
}

test "a bridge that's too low doesn't stop the truck at an earlier junction" {
  var drive = under_way(2, [junction(1), low_bridge()])
  _ = drive.escort(0, :reached, 1)
  expect drive.measure(0, 1, 450) fails :wrong_headroom
  _ = drive.escort(1, :reached, 2)
  _ = drive.measure(1, 2, 450)
  expect drive.truck(:reached, 1) == :proceed
}

test "the truck can't skip a point, or leave a bay without a release" {
  var drive = Drive(plan_through(0, [passing_place()]))
  expect drive.truck(:cleared, 0) fails :not_released
  expect drive.truck(:reached, 1) fails :out_of_turn

  drive = under_way(0, [passing_place()])
  expect drive.truck(:cleared, 1) fails :out_of_turn
  expect drive.truck(:reached, 2) fails :out_of_turn
  expect drive.ask() fails :not_in_bay
}

test "a release lapses after ten minutes" {
  var drive = Drive(plan_through(0, []))
  expect drive.ask() == :leave(monday() + 10m)
  drive.now += 10m + 1s
  expect drive.truck_order() == :ask_release
  expect drive.truck(:cleared, 0) fails :not_released
}

test "a release lapses as soon as the leg no longer fits" {
  forbidden = london([curfew([:mon], "09:25", "10:00")])
  var drive = Drive(Plan { ..plan_through(0, [passing_place()]), forbidden })
  expect drive.ask() == :leave(monday() + 5m)
  drive.now += 5m + 1s
  expect drive.truck(:cleared, 0) fails :truck_is_held
  expect drive.ask() == :hold(:forbidden_hours)

  drive.now = monday() + 1h
  expect drive.truck_order() == :ask_release
  expect drive.ask() == :leave(monday() + 70m)
}

test "a delay counts toward the leg that it's on, until a later report replaces it" {
  forbidden = london([curfew([:mon], "09:30", "10:00")])
  var drive = Drive(Plan { ..plan_through(0, [passing_place(), bay()]), forbidden })
  expect drive.ask() == :leave(monday() + 10m)
  expect drive.delay(3, 60) == :leave(monday() + 10m)
  expect drive.delay(1, 6) == :leave(monday() + 4m)
  expect drive.delay(2, 5) == :hold(:forbidden_hours)
  expect drive.delay(1, 0) == :leave(monday() + 5m)

  _ = drive.truck(:cleared, 0)
  _ = drive.truck(:reached, 1)
  _ = drive.truck(:cleared, 1)
  expect drive.truck(:reached, 2) == :hold(:forbidden_hours)
}

test "delays are on the route" {
  var drive = under_way(0, [bay(), bay()])
  expect drive.delay(each(0, 4), 5) fails :no_such_point
}

test "a leg that's delayed for days or years still has to avoid the weekly hours" {
  forbidden = london([curfew([:mon], "08:00", "08:30")])
  var plan = Plan {
    ..plan_through(0, List.filled(998, Point { ..passing_place(), minutes: 1 })),
    forbidden,
  }

  plan.route[999].minutes = 1_440 - 998
  plan.validate(monday())

  var drive = Drive(plan)
  expect drive.ask() is :leave(_)
  for days in 1..=999 {
    expect drive.delay(days, 1_440)
      == if days < 6 { :leave(monday() + 10m) } else { :hold(:forbidden_hours) }
  }

  expect orders.next_opening(plan, drive.progress, drive.now) is none
}

test "a junction is closed from just close_minutes before the truck, and only by a plain report" {
  var drive = Drive(Plan { ..plan_through(1, [junction(1)]), close_minutes: 4 })
  drive.pull_out()
  drive.now += 6m - 1us
  expect drive.escort(0, :reached, 1) == :stand_by(1)
  with_height = Report { point: 1, status: :closed, headroom_cm: 500 }
  expect drive.send(:report(each(:truck, :escort(0)), with_height)) fails :out_of_turn

  drive.now += 1us
  expect drive.escort_order(0) == :close_junction(1)
  expect drive.send(:report(:escort(0), with_height)) fails :wrong_headroom
  expect drive.escort(0, :closed, 2) fails :out_of_turn
  expect drive.escort(0, :closed, 1) == :hold_junction(1)
}

test "a truck that set off before such times were saved is due at its next point now" {
  var drive = under_way(0, [passing_place()])
  drive.progress.set_off_at = none
  expect drive.timetable() == "1 09:00, 2 09:10"
}

test "a marked bridge is the reason for a hold for just as long as the leg fits" {
  var drive = Drive(samples.junction_then_marked_bridge(), "06:30")
  expect drive.truck_order() == :hold(:bridge_not_checked)
  expect orders.next_opening(drive.plan, drive.progress, drive.now) is none
  drive.now += 1us
  expect drive.truck_order() == :hold(:forbidden_hours)
}

test "a truck that set off before such times were saved is still kept in its bay" {
  var drive = Drive(samples.timed_plan(0, [(bay(), 20)]), "05:00")
  drive.pull_out()
  drive.progress.set_off_at = none
  drive.now = monday_at("10:00")
  _ = drive.delay(1, 30)
  expect orders.way_out(drive.plan, drive.progress, drive.now)
    == orders.WayOut { leave_by: monday_at("06:10"), must_stay: true }

  drive.now = monday_at("05:05")
  drive.send(:hold("high winds"))
  expect orders.way_out(drive.plan, drive.progress, drive.now)
    == orders.WayOut { leave_by: drive.now, must_stay: true }
}

test "with no forbidden hours in sight, only a hold gives the truck a time to leave by" {
  var drive = under_way(0, [])
  expect orders.way_out(drive.plan, drive.progress, drive.now) == orders.WayOut {}
  drive.send(:hold("high winds"))
  expect orders.way_out(drive.plan, drive.progress, drive.now)
    == orders.WayOut { leave_by: monday(), must_stay: true }
}
