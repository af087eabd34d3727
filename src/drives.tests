// Drives a plan one command at a time, with no server.
import ./crew { Vehicle }
import ./order_view
import ./orders { EscortOrder, TruckOrder }
import ./plan { Centimeters, Minutes, Plan }
import ./progress { Command, Delay, Progress, Report, Status }
import ./samples { monday_at }
import ./timetable { Row }

// A run with a clock of its own.
pub data Drive { plan: Plan, progress: Progress, now: Moment }

pub fn Drive.new(plan: Plan, clock: Str = "09:00") -> Drive {
  Drive { plan, progress: Progress(plan), now: monday_at(clock) }
}

pub fn Drive.truck_order(self) -> TruckOrder { orders.for_truck(@plan, @progress, @now) }

pub fn Drive.escort_order(self, escort: Size) -> EscortOrder {
  orders.for_escort(@plan, @progress, escort, @now)
}

pub fn Drive.words(self, vehicle: Vehicle) -> Text {
  order_view.of(@plan, @progress, vehicle, @now).text
}

pub fn Drive.rows(self) -> List<Row> { timetable.of(@plan, @progress, @now) }
pub fn Drive.timetable(self) -> Text { samples.summary(@rows()) }

pub fn Drive.send(edit self, command: Command) { @progress.apply(@plan, command, @now) }

// These send a command, and return the next order of the vehicle that it's about.
pub fn Drive.truck(edit self, status: Status, point: Size) -> TruckOrder {
  @send(:report(:truck, Report { point, status }))
  @truck_order()
}

pub fn Drive.escort(edit self, escort: Size, status: Status, point: Size) -> EscortOrder {
  @send(:report(:escort(escort), Report { point, status }))
  @escort_order(escort)
}

pub fn Drive.measure(
  edit self,
  escort: Size,
  point: Size,
  headroom_cm: Centimeters,
  has_key: Bool = false,
) -> EscortOrder {
  @send(:report(:escort(escort), Report { point, status: :cleared, headroom_cm, has_key }))
  @escort_order(escort)
}

pub fn Drive.delay(edit self, point: Size, minutes: Minutes) -> TruckOrder {
  @send(:delay(Delay { point, minutes }, "roadworks"))
  @truck_order()
}

pub fn Drive.ask(edit self) -> TruckOrder {
  @send(:ask_release)
  @truck_order()
}

pub fn Drive.pull_out(edit self) {
  expect @ask() is :leave(_)
  expect @truck(:cleared, @progress.point) == :drive_to
}
