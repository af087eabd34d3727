import json
import ./samples { Sketch, bay, junction, low_bridge, passing_bay, passing_place, plan_through }

test "escorts take turns, and one that's still in front goes before one that has to overtake" {
  plan = plan_through(3, [junction(2), low_bridge(), passing_place(), junction(2), junction(1)])
  expect json.encode(share_posts(plan)) == "[[1,4],[1,5],[2,4]]"
}

test "a bay is only a passing place if the plan says so" {
  expect share_posts(plan_through(1, [junction(1), passing_bay(), junction(1)]))[0] == [1, 3]
  expect share_posts(plan_through(1, [junction(1), bay(), junction(1)])) fails TooFewEscorts {
    point: 3,
  }
}

test "an escort can check a bridge before its junction, but not after it" {
  expect share_posts(plan_through(1, [low_bridge(), junction(1)]))[0] == [1, 2]
  expect share_posts(plan_through(1, [junction(1), low_bridge()])) fails TooFewEscorts { point: 2 }
}

// If this changes, a saved run's bridge could no longer be corrected by the escort that checked it.
test "a plan gets the posts that it got from earlier versions of the program" {
  plan = plan_through(3, [
    low_bridge(),
    junction(1),
    low_bridge(),
    junction(1),
    passing_bay(),
    low_bridge(),
    junction(2),
    low_bridge(),
  ])
  expect json.encode(share_posts(plan)) == "[[1,2,7],[3,4,8],[6,7]]"
}

// No rota can cover a hazard if too few escorts were in front at the start or the last passing
// place, or the junctions since have left too few.
fn first_uncovered(plan: Plan) -> Int? {
  var left_behind: Int = plan.escorts_behind
  for at, point in plan.route {
    needed = if point.kind is :low_bridge { 1 } else { point.escorts }
    if left_behind + needed > plan.escorts { return at }
    left_behind = if point.kind is :passing_place or point.passing {
      0
    } else {
      left_behind + point.escorts
    }
  }

  none
}

test "a route is only refused if no rota could cover it" (sketch: Sketch) {
  plan = sketch.plan(escorts_behind: each(0..=sketch.escorts))
  if first_uncovered(plan) is some(at) {
    expect share_posts(plan) fails TooFewEscorts { point } and point == at
    return
  }

  posts = share_posts(plan)
  for at, point in plan.route {
    needed = if point.kind is :low_bridge { 1 } else { point.escorts }
    expect posts.count(own => own.has(at)) == needed
  }
}
