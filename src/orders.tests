// Drives generated routes, with reports in any order and some of them wrong, and with closures,
// delays and the planner's commands among them. What the drivers are told is checked against a
// picture of the road that's made only from the commands that were taken.
import time
import ./crew { Vehicle }
import ./hours { Period }
import ./order_view
import ./plan { Centimeters, CloseMinutes, EscortCount }
import ./progress { Command, Delay, Report, Status }
import ./rota
import ./samples { Sketch, curfew, london, monday }
import ./timetable { Row }
import ./travel

data Car {
  final_post: Int,
  last_post: Int = 0,
  is_at_post: Bool = false,  // which it has confirmed
  is_standing_by: Bool = false,
  is_in_front: Bool = true,
}

type Road {
  plan: Plan,
  progress: Progress,
  now: Moment,
  cars: List<Car>,
  truck_stands_at: Int? = 0,
  truck_cleared: Int = -1,
  truck_cleared_at: Moment = Moment.epoch(),
  may_be_in_junction: Bool = false,
  headrooms: Map<Int, Int> = Map(),   // the latest for each bridge
  checkers: Map<Size, Size> = Map(),  // the escort that has found each bridge high enough, and left
  delays: Map<Int, Int> = Map(),      // the latest for each point
  is_held_by_planner: Bool = false,
  minutes_at_release: Int = 0,              // of the leg that the truck is on
  forbidden_from: Moment = Moment.epoch(),  // the first forbidden minute after that leg began
}

// Each is so many five-minute steps from the start of the run, and lasts so many more minutes.
type Closings = List<(u8, u8)> where it.size <= 3

// Travel is forbidden from 15:00 to 17:00 each day, and the run keeps to UTC.
fn Road.new(
  sketch: Sketch,
  escorts_behind: EscortCount,
  closings: Closings,
  close_minutes: CloseMinutes?,
) -> Road {
  var forbidden = london([curfew(hours.Weekday.all, "15:00", "17:00")])
  forbidden.time_zone = "UTC"
  forbidden.closures = closings.map(((steps, minutes)) => {
    from = monday() + 5m * Int(steps)
    Period { from, until: from + 1m * (Int(minutes) + 1) }
  })

  plan = Plan { ..sketch.plan(escorts_behind), forbidden, close_minutes }
  progress = Progress(plan)
  var cars = progress.escorts.map(escort => Car { final_post: escort.posts.last() else 0 })
  for back in 1..=escorts_behind { cars[plan.escorts - back].is_in_front = false }
  Road { plan, progress, now: monday(), cars }
}

// Returns whether the command was taken.
fn Road.send(edit self, command: Command) -> Bool {
  before = copy @progress
  @progress.apply(@plan, command, @now) catch _ {
    expect @progress == before
    return false
  }

  match command {
    :report(:truck, report) => @truck_did(report)
    :report(:escort(number), report) => @escort_did(number, report)
    :delay(delay, _) => @delays[delay.point] = delay.minutes
    :hold(_) => @is_held_by_planner = true
    :lift_hold => @is_held_by_planner = false
    :withdraw_post(number) => {
      expect not (@may_be_in_junction and @cars[number].last_post == @truck_stands_at)
      @cars[number].is_at_post = false
    }
    :ask_release => {}
    :cancel(_) => panic("check_cancel tries that, on a copy")
  }

  if @truck_stands_at is some(at) and @plan.route[at].kind is :junction {
    if for_truck(@plan, @progress, @now) is :proceed { @may_be_in_junction = true }
  }

  @check_orders()
  true
}

fn Road.truck_did(edit self, report: Report) {
  expect report.point == @truck_cleared + 1 and report.status is not :closed
  if report.status is :reached {
    @truck_stands_at = report.point
    return
  }

  if report.status is :stayed_out {
    expect @may_be_in_junction
    @truck_stands_at = none
    @may_be_in_junction = false
    return
  }

  expect @may_be_in_junction or @reasons_to_wait(report.point).is_empty()
  if @plan.route[report.point].kind is :bay {
    @minutes_at_release = @leg_minutes(report.point)
    @forbidden_from = @now
    while @is_clear(@forbidden_from, 1) { @forbidden_from += 1m }
  }

  @truck_stands_at = none
  @truck_cleared = report.point
  @truck_cleared_at = @now
  @may_be_in_junction = false
  if @plan.route[report.point].kind is not :junction { return }
  for edit car in @cars {
    if car.last_post == report.point { car.is_in_front = false }
  }
}

fn Road.escort_did(edit self, number: Size, report: Report) {
  expect report.status is not :stayed_out
  if report.headroom_cm is some(cm) { @headrooms[report.point] = cm }
  if @checkers.has(report.point) { return }  // A correction is made from wherever the car is.

  point = @plan.route[report.point]
  if report.status is :closed {
    expect @cars[number].is_standing_by and @is_near(report.point)
  }

  edit car = @cars[number]
  has_to_wait = point.kind is :junction and @plan.close_minutes is not none
  car.is_standing_by = report.status is :reached and has_to_wait
  car.is_at_post = report.status is :reached | :closed and not car.is_standing_by
  if report.status is :reached { car.last_post = report.point }
  if point.kind is :passing_place | :bay { car.is_in_front = true }
  if report.headroom_cm is some(cm) {
    car.is_at_post = cm <= @plan.load_height_cm
    if not car.is_at_post { @checkers[report.point] = number }
  }
}

// A height is taken from the escort that's at the bridge, or that checked it, until the truck is
// by.
fn Road.measure(edit self, vehicle: Vehicle, point: Size, headroom_cm: Centimeters) {
  is_own_bridge = vehicle is :escort(number)
    and @plan.route.get(point)?.kind == :low_bridge
    and (@checkers.get(point) == number
      or (@cars[number].is_at_post and @cars[number].last_post == point))
  (is_correction, escorts) = (@checkers.has(point), copy @progress.escorts)

  was_too_low = @headrooms.get(point) is some(cm) and cm <= @plan.load_height_cm
  needs_key = is_correction and was_too_low and headroom_cm > @plan.load_height_cm
  report = Report { point, status: :cleared, headroom_cm }
  if needs_key { expect not @send(:report(vehicle, report)) }

  is_taken = @send(:report(vehicle, Report { ..report, has_key: needs_key }))
  expect is_taken == (is_own_bridge and point > @truck_cleared)
  if is_correction { expect @progress.escorts == escorts }
}

// However it's placed, a truck that can't move never keeps its run from being canceled. `send`
// checks that a cancellation would be taken now.
fn Road.break_down(edit self) {
  (was_told_to_enter, escorts) = (@may_be_in_junction, copy @progress.escorts)
  report = Report { point: @truck_cleared + 1, status: :stayed_out }
  expect @send(:report(:truck, report)) == was_told_to_enter
  expect not @may_be_in_junction and @progress.escorts == escorts
}

fn Road.leg_minutes(self, bay: Int) -> Int {
  var minutes = 0
  for to in bay + 1..@plan.route.size {
    minutes += @plan.route[to].minutes + (@delays.get(to) else 0)
    if @plan.route[to].kind is :bay { break }
  }

  minutes
}

// Looks at the clock in each minute of the leg.
fn Road.is_clear(self, start: Moment, minutes: Int) -> Bool {
  for minute in 0..minutes {
    at = start + 1m * minute
    if time.time_of_day(at).hour is 15 | 16 { return false }
    if @plan.forbidden.closures.any(closure => closure.from <= at < closure.until) { return false }
  }

  true
}

fn Road.has_doubtful_bridge(self, bay: Int) -> Bool {
  for at in bay + 1..@plan.route.size {
    if @plan.route[at].kind is :bay { break }
    if @plan.route[at].check_first and not @headrooms.has(at) { return true }
  }

  false
}

// Everything that keeps a truck from going on, if it's standing at this point.
fn Road.reasons_to_wait(self, at: Int) -> List<Hold> {
  point = @plan.route[at]
  is_bay = point.kind is :bay
  has_room = point.kind is :passing_place or point.passing
  Hold.all.filter(reason => match reason {
    :forbidden_hours => is_bay and not @is_clear(@now, @leg_minutes(at))
    :planner => is_bay and @is_held_by_planner
    :escorts_not_posted =>
      @cars.count(car => car.is_at_post and car.last_post == at) < point.escorts
    :bridge_not_checked => (point.kind is :low_bridge and not @headrooms.has(at))
      or (is_bay and @has_doubtful_bridge(at))
    :bridge_too_low =>
      @headrooms.any((bridge, cm) => cm <= @plan.load_height_cm and (is_bay or bridge == at))
    :escorts_overtaking =>
      has_room and @cars.any(car => not car.is_in_front and car.final_post > at)
  })
}

// Steps along the route one stretch at a time, and waits in a bay a minute at a time.
fn Road.walk(self, until: Int) -> List<Row> {
  if @has_arrived() { return [] }

  var rows = List<Row>(), clock = if @truck_stands_at is none { @truck_cleared_at } else { @now }
  for at in @truck_cleared + 1..=until {
    point = @plan.route[at]
    var row = Row { point: at, place: point.name }
    if @truck_stands_at != at {
      clock = max(@now, clock + 1m * (point.minutes + (@delays.get(at) else 0)))
      row.arrives = clock
    }

    if at == until { return rows + [row] }

    reasons = @reasons_to_wait(at)
    if reasons.has(:planner) { row.reason = :planner }
    if reasons.has(:bridge_too_low) { row.reason = :bridge_too_low }
    if row.reason is not none { return rows + [row] }
    if point.kind is :bay {
      if clock > @now + 14 * 24h { return rows + [row] }
      if not @is_clear(clock, @leg_minutes(at)) {
        row.reason = :forbidden_hours
        while not @is_clear(clock, @leg_minutes(at) + 1) {
          clock += 1m
          never_fits = @leg_minutes(at) >= 22 * 60
          if never_fits or clock > @now + 14 * 24h { return rows + [row] }
        }
      }

      row.leaves = clock
    }

    rows.push(row)
  }

  rows
}

fn Road.check_timetable(self) {
  rows = @walk(@plan.route.size - 1)
  expect timetable.of(@plan, @progress, @now) == rows

  views = order_view.of_all(@plan, @progress, @now)
  expect views.map(((vehicle, _)) => vehicle) == crew.vehicles(@plan.escorts)
  for (vehicle, view) in views {
    expect view == order_view.of(@plan, @progress, vehicle, @now)
    is_timed = vehicle is not :truck
      and view.order is "drive_to" | "check_bridge" | "hold_junction" | "stand_by"
        | "close_junction"
    row = rows.first_where(other => is_timed and view.point == other.point)
    expect view.truck_expected == row.map(found => found.arrives else @now)
  }
}

// Whether an escort that's standing by at this junction should close it.
fn Road.is_near(self, junction: Int) -> Bool {
  if @plan.route[@truck_cleared + 1..junction].any(point => point.kind is :bay) { return false }
  if @truck_stands_at is some(at) and at < junction and not @reasons_to_wait(at).is_empty() {
    return false
  }

  last = @walk(junction).last() else panic("the truck is yet to pass the junction")
  minutes = @plan.close_minutes else panic("nobody stands by without close_minutes")
  last.point == junction and (last.arrives else @now) - @now <= 1m * minutes
}

fn Road.has_arrived(self) -> Bool { @truck_stands_at == @plan.route.size - 1 }

fn Road.check_truck_order(self, order: TruckOrder) {
  expect (order is :stand_down) == @has_arrived()
  expect (order is :drive_to) == (@truck_stands_at is none)
  at = @truck_stands_at else return
  if @has_arrived() { return }

  if @plan.route[at].kind is :bay {
    expect travel.trip(@plan, @progress) == 1m * @leg_minutes(at)
  }

  reasons = @reasons_to_wait(at)
  if order is :hold(reason) {
    expect reasons.has(reason)
    if reason is :bridge_not_checked { expect reasons.size == 1 }  // Any other comes first.
    return
  }

  expect reasons.is_empty()
  expect (order is :proceed) == (@plan.route[at].kind is not :bay)
  if order is :leave(leave_by) {
    expect @now <= leave_by and @is_clear(leave_by, @leg_minutes(at))
  }
}

// Until the truck reaches a point, its driver may still be in the bay, waiting for an answer.
fn Road.check_pulling_out(self) {
  if @truck_stands_at is not none { return }
  view = order_view.of(@plan, @progress, :truck, @now)
  is_warned = view.text.contains("stay there")
  if @plan.route[@truck_cleared].kind is not :bay {
    expect view.leave_by is none and not is_warned
    return
  }

  leave_by = view.leave_by else panic("the truck is sent out of a bay with no time limit")
  reasons = @reasons_to_wait(@truck_cleared)
  expect is_warned or reasons.is_empty()

  last_start = @forbidden_from - 1m * max(@minutes_at_release, @leg_minutes(@truck_cleared))
  is_stopped = reasons.has(:planner) or reasons.has(:bridge_too_low)
  expect leave_by == if is_stopped { min(last_start, @truck_cleared_at) } else { last_start }
  expect is_warned == (is_stopped or @now > leave_by)
}

// A cancellation would end the drive, so it's tried on a copy, at every step.
fn Road.check_cancel(self) {
  var canceled = copy @progress
  canceled.apply(@plan, :cancel("high winds"), @now) catch _ {
    expect @may_be_in_junction or @has_arrived()
    return
  }

  expect not @may_be_in_junction and not @has_arrived()
  expect for_truck(@plan, canceled, @now) == :stand_down
  for number in 0..@cars.size {
    expect for_escort(@plan, canceled, number, @now) == :stand_down
  }

  for vehicle in crew.vehicles(@plan.escorts) {
    command = @next_command(vehicle) else continue
    expect canceled.apply(@plan, command, @now) fails :run_is_over
  }
}

fn Road.check_orders(self) {
  truck_order = for_truck(@plan, @progress, @now)
  @check_truck_order(truck_order)
  @check_pulling_out()
  @check_cancel()
  if @may_be_in_junction {
    var other = copy self  // Few of the drawn breakdowns come at just this moment.
    other.break_down()
  }

  for number, car in @cars {
    order = for_escort(@plan, @progress, number, @now)
    if order is :drive_to(post) {
      expect car.is_in_front and post >= car.last_post and post > @truck_cleared
    }

    if order is :lead { expect car.is_in_front }
    if order is :overtake(at) {
      expect @truck_stands_at == at and truck_order is :hold(_) and not car.is_in_front
      expect @plan.route[at].kind is :passing_place or @plan.route[at].passing
    }

    is_guarding = car.is_at_post and @plan.route[car.last_post].kind is :junction
    if is_guarding and car.last_post > @truck_cleared {
      expect order == :hold_junction(car.last_post)
    }

    if car.is_standing_by and car.last_post > @truck_cleared {
      post = car.last_post
      expect order == if @is_near(post) { :close_junction(post) } else { :stand_by(post) }
    } else {
      expect order is not :stand_by(_) | :close_junction(_)
    }
  }
}

// What a driver who follows their order does next, if it isn't just to wait.
fn Road.next_command(self, vehicle: Vehicle) -> Command? {
  point = @progress.point
  :escort(number) = vehicle else return match for_truck(@plan, @progress, @now) {
    :drive_to => :report(vehicle, Report { point, status: :reached })
    :leave(_) | :proceed => :report(vehicle, Report { point, status: :cleared })
    :ask_release => :ask_release
    :hold(_) | :stand_down => none
  }

  match for_escort(@plan, @progress, number, @now) {
    :drive_to(at) => :report(vehicle, Report { point: at, status: :reached })
    :check_bridge(at) => :report(vehicle, Report { point: at, status: :cleared, headroom_cm: 500 })
    :reopen_junction(at) | :overtake(at) => :report(vehicle, Report { point: at, status: :cleared })
    :close_junction(at) => :report(vehicle, Report { point: at, status: :closed })
    :stand_by(_) | :hold_junction(_) | :follow | :lead | :stand_down => none
  }
}

fn Road.obey(edit self, vehicle: Vehicle) -> Bool {
  command = @next_command(vehicle) else return false
  expect @send(command)
  true
}

fn Road.obey_all(edit self) -> Bool {
  var has_moved = false
  for vehicle in crew.vehicles(@plan.escorts) {
    if @obey(vehicle) { has_moved = true }
  }

  has_moved
}

type Who = Int where 0 <= it <= 3
type Offset = Int where -1 <= it <= 2
type Headroom = Int where 479 <= it <= 482  // The load is 480.

type Step =
  | obey(Who)
  | obey_all
  | truck_goes_on                    // as far as it may, while the escorts do nothing
  | any_report(Who, Status, Offset)  // about a point near the truck
  | measure(Who, Offset, Headroom)
  | correct_bridges(Headroom)  // each that has been checked, wherever the truck is
  | find_low_bridges           // each escort that has one to check goes there, and finds it too low
  | ask_release
  | wait(u8)
  | delay(Offset, u8)
  | hold
  | lift_hold
  | change_driver(Who)
  | break_down

fn Road.play(edit self, step: Step) {
  vehicles = crew.vehicles(@plan.escorts)
  match step {
    :obey(who) => _ = @obey(vehicles[who % vehicles.size])
    :obey_all => _ = @obey_all()
    :truck_goes_on => while @obey(:truck) {}
    :any_report(who, status, offset) => if Size.of(@progress.point + offset) is some(point) {
      _ = @send(:report(vehicles[who % vehicles.size], Report { point, status }))
    }
    :measure(who, offset, headroom) => if Size.of(@progress.point + offset) is some(point) {
      @measure(vehicles[who % vehicles.size], point, headroom)
    }
    :correct_bridges(headroom) => for bridge, number in copy @checkers {
      @measure(:escort(number), bridge, headroom)
    }
    :find_low_bridges => for number, escort in copy @progress.escorts {
      point = escort.posts.first() else continue
      if @plan.route[point].kind is not :low_bridge { continue }
      _ = @send(:report(:escort(number), Report { point, status: :reached }))
      @measure(:escort(number), point, 480)
    }
    :ask_release => _ = @send(:ask_release)
    :wait(minutes) => {
      @now += 1m * Int(minutes)
      @check_orders()
    }
    :delay(offset, minutes) => if Size.of(@progress.point + offset) is some(point) {
      is_taken = @send(:delay(Delay { point, minutes }, "roadworks"))
      expect is_taken == (0 < point < @plan.route.size and not @has_arrived())
    }
    :hold => expect @send(:hold("high winds")) or @has_arrived()
    :lift_hold => expect @send(:lift_hold) or @has_arrived()
    :change_driver(who) => _ = @send(:withdraw_post(who % @cars.size))
    :break_down => @break_down()
  }
}

// The steps are played again after each round of orders, so that they meet every part of the route.
fn Road.drive(edit self, steps: [Step]) {
  @check_orders()
  for _ in 0..10 {
    for step in steps { @play(step) }
    @check_timetable()
    @play(:lift_hold)
    @play(:correct_bridges(481))
    _ = @obey_all()
    @check_timetable()
  }

  var hours_waited = 0
  while not @progress.has_arrived(@plan) {
    if @obey_all() { continue }
    expect for_truck(@plan, @progress, @now) == :hold(:forbidden_hours)
    @now += 1h
    if @plan.forbidden.closures.all(closure => closure.until < @now) { hours_waited += 1 }
    expect hours_waited <= 24
  }

  while @obey_all() {}
  for number in 0..@plan.escorts {
    expect for_escort(@plan, @progress, number, @now) == :stand_down
  }
}

test "nobody is sent into harm, and the truck gets to the end" (
  sketch: Sketch,
  closings: Closings,
  close_minutes: CloseMinutes?,
  steps: [Step],
) {
  behind = each(0..=sketch.escorts)

  // Some routes have too few escorts.
  var road = Road(sketch, behind, closings, close_minutes) catch _ { return }
  road.drive(steps)
}

// Few of the drawn routes have an escort standing by beyond another hazard on the same leg.
test "an escort that stands by beyond other hazards closes only when the truck is near" (
  steps: [Step],
) {
  sketch = Sketch {
    escorts: 3,
    is_first_bay_passing: false,
    features: [:junction(1), :low_bridge, :junction(2), :passing_bay, :low_bridge, :junction(3)],
  }

  var road = Road(sketch, 0, [], each(10, 20, 120))
  road.drive(steps)
}

// The route is driven without its marks, and the truck only moves once the escorts can do no more.
test "marks change no posts, and are only refused if the truck would wait forever" (
  sketch: Sketch,
) {
  behind = each(0..=sketch.escorts)
  var road = Road(sketch.unmarked(), behind, [], none) catch _ { return }
  (marked, start) = (sketch.plan(behind), copy road.progress)

  var unmeasured = List<Int>()
  while not road.has_arrived() {
    for number in 0..sketch.escorts {
      while road.obey(:escort(number)) {}
    }

    if road.truck_stands_at is some(bay) and marked.route[bay].kind is :bay {
      for at in bay..marked.next_bay(bay) {
        if marked.route[at].check_first and not road.headrooms.has(at) { unmeasured.push(at) }
      }
    }

    expect road.obey(:truck)
  }

  if unmeasured.is_empty() {
    expect Progress(marked) == start
  } else {
    expect Progress(marked) fails rota.OutOfReach { bridge } and unmeasured.has(bridge)
  }
}
