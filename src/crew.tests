// Four people take turns in a run's vehicles on the real server. What they're told is checked
// against who has said that they're at the junction.
import server/scenarios { TestClient }
import ./samples { junction, plan_through }
import ./scenes { Team, assign, crash_and_restart, set_up_run, with_server }

type Person = Int where 0 <= it <= 3
type Car = Int where 0 <= it <= 2
type Action = name(Car, Person) | remove(Car) | arrive(Person) | leave(Person) | crash
type Actions = List<Action> where it.size <= 14

const names = ["ann-escort-1", "ann-escort-2", "ann-escort-3", "ann"]

type Junction {
  team: Team,
  people: List<TestClient>,
  drivers: List<Person?> = [0, 1, 2],  // by car
  guards: List<Person> = [],
  was_admitted: Bool = false,
}

// Returns the status that the planner should get.
fn Junction.seat(edit self, car: Car, next: Person?) -> Int {
  if @drivers[car] == next { return 204 }
  if next is not none and @drivers.has(next) { return 409 }
  if @drivers[car] is some(last) and @guards.has(last) {
    if @was_admitted { return 409 }
    @guards.retain(guard => guard != last)
  }

  @drivers[car] = next
  204
}

// Only the first two cars have the junction as their post.
fn Junction.is_sent(self, person: Person) -> Bool { @drivers[..2].has(person) }

fn Junction.act(edit self, action: Action) {
  (planner, path) = (@team.planner, @team.path)
  match action {
    :name(car, person) =>
      expect assign(planner, path, "escort-{car + 1}", names[person]).status() == @seat(car, person)
    :remove(car) =>
      expect planner.delete("{path}/drivers/escort-{car + 1}").status() == @seat(car, none)
    :arrive(person) => {
      is_taken = @team.reached(@people[person], 1) == "hold_junction 1"
      expect is_taken == (@is_sent(person) and not @guards.has(person))
      if is_taken { @guards.push(person) }
    }
    :leave(person) => {
      expect (@team.cleared(@people[person], 1) == "drive_to 1") == @guards.has(person)
      @guards.retain(guard => guard != person)
    }
    :crash => { crash_and_restart() }
  }
}

test "a junction that needs two is entered only while two people guard it" (actions: Actions)
    with scenarios {
  set_time_limit(120s)
  with_server(() => {
    team = set_up_run("ann", plan_through(3, [junction(2)]))
    team.pull_out(0)
    _ = team.reached(team.truck, 1)

    var scene = Junction { team, people: team.escorts + [team.planner] }, log = team.events()
    scene.act(:arrive(0))
    for action in actions {
      scene.act(action)
      is_guarded = scene.guards.size == 2
      expect team.order(team.truck)
        == if is_guarded { "proceed 1" } else { "hold 1 escorts_not_posted" }
      if is_guarded { scene.was_admitted = true }

      expect team.events().starts_with(log)
      log = team.events()
    }
  })
}
