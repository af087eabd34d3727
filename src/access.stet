// Who may do what. Handlers look inside a run's rows only through a Viewer, and don't test the
// caller themselves.
import error
import server/http
import server/private_rows { Private, Reader }
import server/saved_state { Tx }
import ./changes
import ./crew { Crew, Vehicle }
import ./log { Entry, Timing }
import ./plan { Plan }
import ./progress { Command, Progress }
import ./state { State }

// One of a run's crew, who may see all of that run.
pub check Viewer { reader: Reader, pub readonly member: Text, pub readonly crew: Crew }

pub fn viewer_for(state: State, caller: http.SignedIn<Text>, run: Str) -> Viewer {
  admit(state, caller.id, run)
}

pub fn writer_for(state: State, tx: Tx, run: Str) -> Viewer { admit(state, tx.user_id, run) }

pub fn planner_for(state: State, tx: Tx, run: Str) -> Viewer {
  viewer = writer_for(state, tx, run)
  viewer.require_planner()
  viewer
}

// Someone else's run gets 404, as if it didn't exist.
fn admit(state: State, member: Str, run: Str) -> Viewer {
  claim succeeds
    == (state.crews.row(run) is some(crew)
      and (member == crew.planner or any driver in crew.drivers { driver.member == member }))
  claim if succeeds {
    result.reader.owner == run and result.member == member and state.crews.row(run) == result.crew
  }

  crew = error.found(state.crews.get(run))
  if not crew.includes(member) { fail error.not_found() }
  Viewer { reader: private_rows.read_as(run), member, crew }
}

pub fn Viewer.run(self) -> Str { @reader.owner }

pub fn Viewer.name(self) -> Text {
  @crew.drivers.first_where(driver => driver.member == @member)?.name else @crew.planner_name
}

pub fn Viewer.vehicle(self) -> Vehicle? { @crew.vehicle_of(@member) }

pub fn Viewer.own_vehicle(self) -> Vehicle {
  @vehicle() else fail error.forbidden("you aren't one of this run's drivers", code: "not_driver")
}

// Fails unless this command is the viewer's to send.
pub fn Viewer.permit(self, command: Command) {
  claim if succeeds { changes.may_send(@crew, @member, command) }

  match command {
    :report(vehicle, _) => if @own_vehicle() != vehicle {
      fail error.forbidden("you don't drive that vehicle", code: "not_driver")
    }
    :ask_release => if @vehicle() is not some(:truck) {
      fail error.forbidden("only the truck's driver may", code: "not_truck_driver")
    }
    :delay(_, _) => if not @crew.includes(@member) { fail error.not_found() }
    :hold(_) | :lift_hold | :cancel(_) | :withdraw_post(_) => @require_planner()
  }
}

fn Viewer.require_planner(self) {
  if @member != @crew.planner {
    fail error.forbidden("only the planner may", code: "not_planner")
  }
}

pub fn Viewer.progress(self, state: State) -> Progress { @open(state.progress.get(@run())) }
pub fn Viewer.timing(self, state: State) -> Timing { @open(state.timings.get(@run())) }
pub fn Viewer.entry(self, stored: Private<Entry>) -> Entry { @open(stored) }
pub fn Viewer.plan(self, state: State) -> Plan { @open(state.plans.get(@run())) }

fn Viewer.open<T: Copy>(self, row: Private<T>?) -> T {
  stored = row else panic("a run's rows are added and removed together")
  stored.read(@reader) else panic("a run owns the rows under its id")
}
