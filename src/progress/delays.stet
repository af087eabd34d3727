// The delays on record.
part of progress

spec fn Progress.delays_to(self, point: Int) -> [Delay] {
  @delays.filter(delay => delay.point == point)
}

spec fn Step.is_delay_on_route(self) -> Bool {
  @command is :delay(delay, _) and 0 < delay.point < @plan.route.size
}

// A delay is on record until the next for that point replaces it, or the truck has passed. Nothing
// else puts one there.
spec fn Step.keeps_latest_delays(self, next: Progress) -> Bool {
  :delay(delay, _) = @command else return identical(next.delays, @was.delays)
  every point in next.point..@plan.route.size {
    if point == delay.point {
      next.delays_to(point) == [delay]
    } else {
      next.delays_to(point) == @was.delays_to(point)
    }
  }
}

// A delay on a stretch that's behind the truck bears on nothing, so it isn't kept.
fn Progress.expect_delay(edit self, plan: Plan, delay: Delay) {
  claim if succeeds and delay.point >= @point { @delays_to(delay.point) == [delay] }
  claim every point in @point..plan.route.size {
    if point != delay.point { @delays_to(point) == (old self).delays_to(point) }
  }

  if not 0 < delay.point < plan.route.size { fail Refusal.no_such_point }
  if delay.point < @point { return }

  var delays = @delays.filter(other => other.point >= @point and other.point != delay.point)
  delays.push(delay)
  prove every point in @point..plan.route.size {
    if point != delay.point {
      delays.filter(each => each.point == point) == @delays_to(point)
    }
  } by {
    keeps_other_delays(@delays, @point, delay.point, point)
  }

  @delays = delays
}

proof fn keeps_other_delays(delays: [Delay], first: Int, replaced: Int, point: Int) {
  require point >= first and point != replaced
  claim delays
      .filter(other => other.point >= first and other.point != replaced)
      .filter(each => each.point == point)
    == delays.filter(each => each.point == point)
}
