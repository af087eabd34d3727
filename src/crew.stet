// The people on a run, and what they drive.

// Escorts are counted from 0 here, and from 1 in their names.
pub type Vehicle = truck | escort(Size)

pub fn Vehicle.label(self) -> Text {
  match self {
    :truck => "truck"
    :escort(escort) => "escort-{escort + 1}"
  }
}

pub fn vehicles(escort_count: Size) -> List<Vehicle> {
  var all: List<Vehicle> = [:truck]
  for escort in 0..escort_count { all.push(:escort(escort)) }
  all
}

pub data Driver { member: Text, name: Text, vehicle: Vehicle }

// The planner may be one of the drivers too.
pub data Crew { planner: Text, planner_name: Text, drivers: List<Driver> = [] }

pub fn Crew.includes(self, member: Str) -> Bool {
  member == @planner or @drivers.any(driver => driver.member == member)
}

pub spec fn Crew.drives(self, member: Str, vehicle: Vehicle) -> Bool {
  any driver in @drivers { driver.member == member and driver.vehicle == vehicle }
}

// Nobody drives two vehicles, and no vehicle has two drivers.
pub spec fn Crew.is_one_to_one(self) -> Bool {
  every a in @drivers {
    every b in @drivers { (a.member == b.member) == (a.vehicle == b.vehicle) }
  }
}

pub spec fn Crew.has_same_driver(self, other: Crew, vehicle: Vehicle) -> Bool {
  every driver in @drivers {
    driver.vehicle != vehicle or other.drives(driver.member, vehicle)
  }
    and every driver in other.drivers {
      driver.vehicle != vehicle or @drives(driver.member, vehicle)
    }
}

pub fn Crew.vehicle_of(self, member: Str) -> Vehicle? {
  @drivers.first_where(driver => driver.member == member)?.vehicle
}

pub fn Crew.driver_of(self, vehicle: Vehicle) -> read Driver? {
  @drivers.first_where(driver => driver.vehicle == vehicle)
}

pub fn Crew.vacate(edit self, vehicle: Vehicle) {
  @drivers.retain(driver => driver.vehicle != vehicle)
}

// Replaces the vehicle's driver. Returns false if the new one drives another, since one person
// could then confirm two posts.
pub fn Crew.assign(edit self, take driver: Driver) -> Bool {
  if @vehicle_of(driver.member) is some(driven) and driven != driver.vehicle { return false }
  @vacate(driver.vehicle)
  @drivers.push(driver)
  true
}
