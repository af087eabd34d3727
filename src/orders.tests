// Drives generated routes, with reports in any order and some of them wrong. What the drivers are
// told is checked against a picture of the road that's made only from the reports that were taken.
import time
import ./crew { Vehicle }
import ./progress { Command, Report, Status }
import ./samples { Sketch, curfew, london, monday }

data Car { last_post: Int = 0, is_at_post: Bool = false, is_in_front: Bool = true }

type Road {
  plan: Plan,
  progress: Progress,
  now: Moment,
  cars: List<Car>,
  truck_stands_at: Int? = 0,
  truck_cleared: Int = -1,
  safe_bridges: List<Int> = [],
}

// Travel is forbidden from 15:00 to 17:00 each day, and the run keeps to UTC.
fn Road.new(sketch: Sketch) -> Road {
  var forbidden = london([curfew(hours.Weekday.all, "15:00", "17:00")])
  forbidden.time_zone = "UTC"
  plan = Plan { ..sketch.plan(), forbidden }
  Road { plan, progress: Progress(plan), now: monday(), cars: List.filled(plan.escorts, Car {}) }
}

// Returns whether the command was taken.
fn Road.send(edit self, command: Command) -> Bool {
  before = copy @progress
  @progress.apply(@plan, command, @now) catch _ {
    expect @progress == before
    return false
  }

  match command {
    :report(:truck, report) => @truck_did(report)
    :report(:escort(number), report) => @escort_did(number, report)
    else => {}
  }

  @check_orders()
  true
}

fn Road.truck_did(edit self, report: Report) {
  expect report.point == @truck_cleared + 1
  if report.status is :reached {
    @truck_stands_at = report.point
    return
  }

  if @plan.route[report.point].kind is :bay { @check_leg(report.point, @now) }
  @truck_stands_at = none
  @truck_cleared = report.point
  if @plan.route[report.point].kind is not :junction { return }
  for edit car in @cars {
    if car.last_post == report.point { car.is_in_front = false }
  }
}

fn Road.escort_did(edit self, number: Size, report: Report) {
  point = @plan.route[report.point]
  edit car = @cars[number]
  car.is_at_post = report.status is :reached
  if report.status is :reached { car.last_post = report.point }
  if point.kind is :passing_place | :bay { car.is_in_front = true }
  if report.headroom_cm is some(cm) and cm > @plan.load_height_cm {
    @safe_bridges.push(report.point)
    car.is_at_post = false
  }
}

// Looks at the clock in each minute of the leg.
fn Road.check_leg(self, bay: Int, start: Moment) {
  var at = start
  for point in @plan.route[bay + 1..] {
    for _ in 0..point.minutes {
      expect time.time_of_day(at).hour is not 15 | 16
      at += 1m
    }

    if point.kind is :bay { return }
  }
}

fn Road.check_orders(self) {
  truck_order = for_truck(@plan, @progress, @now)
  if truck_order is :leave(leave_by) {
    expect @now <= leave_by
    for start in [@now, leave_by] { @check_leg(@truck_cleared + 1, start) }
  }

  if truck_order is :proceed {
    at = @truck_cleared + 1
    point = @plan.route[at]
    expect @truck_stands_at == at and point.kind is not :bay
    expect @cars.count(car => car.is_at_post and car.last_post == at) >= point.escorts
    expect point.kind is not :low_bridge or @safe_bridges.has(at)
  }

  for number, car in @cars {
    order = for_escort(@plan, @progress, number)
    if order is :drive_to(post) {
      expect car.is_in_front and post >= car.last_post and post > @truck_cleared
    }

    if order is :lead { expect car.is_in_front }
    if order is :overtake(at) {
      expect @truck_stands_at == at and truck_order is :hold(_) and not car.is_in_front
      expect @plan.route[at].kind is :passing_place or @plan.route[at].passing
    }

    is_guarding = car.is_at_post and @plan.route[car.last_post].kind is :junction
    if is_guarding and car.last_post > @truck_cleared {
      expect order == :hold_junction(car.last_post)
    }
  }
}

// What a driver who follows their order does next, if it isn't just to wait.
fn Road.next_command(self, vehicle: Vehicle) -> Command? {
  point = @progress.point
  :escort(number) = vehicle else return match for_truck(@plan, @progress, @now) {
    :drive_to => :report(vehicle, Report { point, status: :reached })
    :leave(_) | :proceed => :report(vehicle, Report { point, status: :cleared })
    :ask_release => :ask_release
    :hold(_) | :stand_down => none
  }

  match for_escort(@plan, @progress, number) {
    :drive_to(at) => :report(vehicle, Report { point: at, status: :reached })
    :check_bridge(at) => :report(vehicle, Report { point: at, status: :cleared, headroom_cm: 500 })
    :reopen_junction(at) | :overtake(at) => :report(vehicle, Report { point: at, status: :cleared })
    :hold_junction(_) | :follow | :lead | :stand_down => none
  }
}

fn Road.obey(edit self, vehicle: Vehicle) -> Bool {
  command = @next_command(vehicle) else return false
  expect @send(command)
  true
}

fn Road.obey_all(edit self) -> Bool {
  var has_moved = false
  for vehicle in crew.vehicles(@plan.escorts) {
    if @obey(vehicle) { has_moved = true }
  }

  has_moved
}

type Who = Int where 0 <= it <= 3
type Offset = Int where -1 <= it <= 2

type Step =
  | obey(Who)
  | obey_all
  | any_report(Who, Status, Offset)  // about a point near the truck
  | measure_low(Who, Offset)
  | ask_release
  | wait(u8)

fn Road.play(edit self, step: Step) {
  vehicles = crew.vehicles(@plan.escorts)
  match step {
    :obey(who) => _ = @obey(vehicles[who % vehicles.size])
    :obey_all => _ = @obey_all()
    :any_report(who, status, offset) => if Size.of(@progress.point + offset) is some(point) {
      _ = @send(:report(vehicles[who % vehicles.size], Report { point, status }))
    }
    :measure_low(who, offset) => if Size.of(@progress.point + offset) is some(point) {
      _ = @send(:report(vehicles[who % vehicles.size], Report {
        point,
        status: :cleared,
        headroom_cm: 480,
      }))
    }
    :ask_release => _ = @send(:ask_release)
    :wait(minutes) => {
      @now += 1m * Int(minutes)
      @check_orders()
    }
  }
}

// The steps are played again after each round of orders, so that they meet every part of the route.
test "nobody is sent into harm, and the truck gets to the end" (sketch: Sketch, steps: [Step]) {
  var road = Road(sketch) catch _ { return }  // Some routes have too few escorts.
  for _ in 0..10 {
    for step in steps { road.play(step) }
    _ = road.obey_all()
  }

  var hours_waited = 0
  while not road.progress.has_arrived(road.plan) {
    if road.obey_all() { continue }
    expect for_truck(road.plan, road.progress, road.now) == :hold(:forbidden_hours)
    road.now += 1h
    hours_waited += 1
    expect hours_waited <= 24
  }

  while road.obey_all() {}
  for number in 0..road.plan.escorts {
    expect for_escort(road.plan, road.progress, number) == :stand_down
  }
}
