// Where a run's vehicles are, and how their drivers' reports move them on.
import server/store
import ./crew { Vehicle }
import ./hours
import ./orders { EscortOrder }
import ./plan { Centimeters, Minutes, Plan }
import ./rota
import ./travel

part progress/truck, progress/escorts, progress/bridges, progress/delays, progress/planner

pub type TruckStage =
  | driving           // toward its point
  | standing          // at its point, or just short of it if that's a hazard
  | released(Moment)  // standing in a bay that it was released from at that time
  | admitted          // told to enter a junction, so it may be in it

pub type EscortStage =
  | in_front  // of the truck, on the way to its next post
  | at_post
  | too_low          // at a bridge that it measured, which the load won't fit under
  | reopening(Size)  // still at this junction, which the truck has crossed
  | behind
  | standing_by  // at its junction, which it hasn't closed

// `posts` are those still to do, in the order of the route.
pub data Escort { posts: List<Size>, stage: EscortStage = :in_front }

pub fn Escort.is_posted_at(self, point: Size) -> Bool {
  claim result == (@stage is :at_post and @posts.size > 0 and @posts[0] == point)

  @stage is :at_post and @posts.first() == point
}

pub fn Escort.has_to_overtake(self) -> Bool {
  @stage is :reopening(_) | :behind and not @posts.is_empty()
}

pub type Note = Text where 1 <= it.char_count() <= 300

// The road that leads to this point takes that much longer than was planned.
pub data Delay { point: Size, minutes: Minutes }

pub type Progress {
  pub readonly point: Size = 0,  // the truck's
  pub readonly stage: TruckStage = :standing,
  pub readonly escorts: List<Escort>,
  pub readonly checked_bridges: List<Size> = [],
  pub readonly delays: List<Delay> = [],  // the latest for each point
  pub readonly is_held_by_planner: Bool = false,
  pub readonly is_canceled: Bool = false,
  // If the point before is a bay, the last time to pull out of it, as it was when it was cleared
  pub readonly pull_out_by: Moment? = none,
  // The checked bridges whose height has since been corrected to one that the load won't fit under
  pub readonly failed_bridges: List<Size> = [],
  pub readonly stayed_out_of: Size? = none,  // the last junction at which the truck did that
  // When the truck cleared the point before, unless a release that didn't keep the time saved that
  pub readonly set_off_at: Moment? = none,
}

pub Progress is store.Row

// Whether the escort's posts are hazards ahead of a truck at `point`, which it can get to in turn.
// It has to get to a marked bridge while the truck is still in the bay before it.
spec fn Escort.can_do_posts(self, plan: Plan, point: Int) -> Bool {
  rota.is_doable(plan, @posts)
    and rota.can_check_after_junctions(plan, @posts)
    and (not @is_behind() or rota.can_check_first(plan, point, @posts))
    and every post in @posts {
      point <= post < plan.route.size and plan.route[post].kind is :junction | :low_bridge
    }
    and match @stage {
      :in_front => true
      :at_post => @posts.size > 0
      :standing_by => @posts.size > 0 and plan.stands_by_at(@posts[0])
      :too_low => @posts.size > 0 and plan.route[@posts[0]].kind is :low_bridge
      :reopening(_) | :behind => @posts.size == 0 or plan.has_passing_place(point, @posts[0])
    }
}

// Whether every hazard that's left has the escorts that it needs, and no bridge that the truck is
// past can hold it. It's true of every saved run.
pub spec fn Progress.is_covered(self, plan: Plan) -> Bool {
  every escort in @escorts { escort.can_do_posts(plan, @point) }
    and every bridge in @failed_bridges { bridge >= @point and @checked_bridges.has(bridge) }
    and every at in @point..plan.route.size {
      @escorts.count(escort => escort.posts.has(at))
          == if @checked_bridges.has(at) { 0 } else { rota.escorts_needed(plan.route[at]) }
        and (plan.route[at].kind is :low_bridge or not @checked_bridges.has(at))
    }
}

// The truck starts in the first bay.
pub fn Progress.new(plan: Plan) -> Progress {
  claim if succeeds {
    result.point == 0
      and result.delays.is_empty()
      and result.stage is :standing
      and result.checked_bridges.is_empty()
      and result.failed_bridges.is_empty()
      and every number, escort in result.escorts {
        escort.stage
          == if number + plan.escorts_behind < plan.escorts { :in_front } else { :behind }
      }
  }

  claim if succeeds { result.is_covered(plan) }

  posts = rota.share_posts(plan)
  for number, own in posts {
    rota.check_marked_bridges(plan, own, plan.starts_behind(number))
  }

  escorts = List.filled_by(plan.escorts, number => Escort {
    posts: posts[number],
    stage: if plan.starts_behind(number) { :behind } else { :in_front },
  })

  Progress { escorts }
}

pub fn Progress.has_arrived(self, plan: Plan) -> Bool {
  @point == plan.route.size - 1 and @stage is not :driving
}

pub fn Progress.is_in_bay(self, plan: Plan) -> Bool {
  @stage is not :driving and plan.route[@point].kind is :bay
}

pub fn Progress.is_over(self, plan: Plan) -> Bool {
  claim result == (@is_canceled or (@point + 1 == plan.route.size and @stage != :driving))

  @is_canceled or @has_arrived(plan)
}

pub type Status =
  | reached
  | cleared
  | stayed_out  // the truck hasn't entered the junction that it was told to
  | closed      // an escort has stopped the traffic at its junction

// An escort gives the headroom that it measured when it clears a bridge, and again to correct that.
pub data Report {
  point: Size,
  status: Status,
  headroom_cm: Centimeters? = none,
  has_key: Bool = false,  // an idempotency key, so it's known not to be a repeat
}

pub type Command =
  | report(Vehicle, Report)
  | ask_release
  | delay(Delay, Note)
  | hold(Note)
  | lift_hold
  | cancel(Note)
  | withdraw_post(Size)  // the driver who confirmed this escort's junction is being taken off it

pub type Refusal =
  | out_of_turn
  | not_released
  | truck_is_held
  | not_in_bay
  | wrong_headroom
  | needs_key
  | no_such_point
  | truck_in_junction
  | run_is_over

spec fn reports(command: Command, vehicle: Vehicle, status: Status, point: Int) -> Bool {
  command is :report(by, report)
    and by == vehicle
    and report.status == status
    and report.point == point
}

spec fn carries_out(report: Report, order: EscortOrder) -> Bool {
  match (order, report.status, report.headroom_cm) {
    (:drive_to(at), :reached, none)
      | (:close_junction(at), :closed, none)
      | (:stand_by(at) | :close_junction(at), :cleared, none)
      | (:check_bridge(at), :cleared, some(_))
      | (:hold_junction(at) | :reopen_junction(at) | :overtake(at), :cleared, none) =>
        report.point == at
    else => false
  }
}

spec fn Progress.is_confirmed_by(
  self,
  plan: Plan,
  number: Size,
  report: Report,
  post: Size,
  now: Moment,
) -> Bool {
  report.point == post and match report.status {
    :closed => orders.for_escort(plan, self, number, now) == :close_junction(post)
    :reached => plan.close_minutes is none or plan.route.get(post)?.kind != :junction
    :cleared | :stayed_out => false
  }
}

spec fn takes_back(command: Command, number: Size, post: Int) -> Bool {
  reports(command, :escort(number), :cleared, post) or command == :withdraw_post(number)
}

spec fn Progress.delays_to(self, point: Int) -> [Delay] {
  @delays.filter(delay => delay.point == point)
}

pub spec fn Escort.is_behind(self) -> Bool { @stage is :reopening(_) | :behind }

spec fn Escort.is_stopped_by_bridge(self, plan: Plan) -> Bool {
  @stage is :too_low and @posts.first() is some(at) and plan.route.get(at)?.kind != :junction
}

// Whether the escort gives a height for the bridge that it's at, and not for one that it has left.
spec fn Progress.measures(
  self,
  command: Command,
  number: Size,
  plan: Plan,
  is_enough: Bool,
) -> Bool {
  command is :report(:escort(by), report)
    and by == number
    and not @may_correct(plan, number, report.point)
    and report.headroom_cm is some(cm)
    and (cm > plan.load_height_cm) == is_enough
}

spec fn height_given(command: Command, bridge: Size) -> Centimeters? {
  :report(_, report) = command else return none
  if report.status is :cleared and report.point == bridge { report.headroom_cm } else { none }
}

// The orders are only as safe as the facts here, so the claims say how each fact can come about.
pub fn Progress.apply(edit self, plan: Plan, command: Command, now: Moment) {
  spec was = old self
  spec order = orders.for_truck(plan, was, now)
  claim if fails { identical(self, was) }
  claim @escorts.size == was.escorts.size
  claim if was.is_covered(plan) { @is_covered(plan) }

  // A driver who does as they're told has their report taken.
  claim if command is :report(:truck, report)
      and report.point == was.point
      and report.headroom_cm is none {
    if (report.status, order) is (:reached, :drive_to) | (:cleared, :leave(_) | :proceed) {
      succeeds
    }
  }

  claim if command is :report(:escort(number), report) and number < was.escorts.size {
    if carries_out(report, orders.for_escort(plan, was, number, now)) { succeeds }
  }

  // The truck passes one point at a time, by its own report, and only once it's been told to.
  claim @point == was.point
    or (@point == was.point + 1
      and reports(command, :truck, :cleared, was.point)
      and (order is :leave(_) | :proceed
        or (was.stage is :admitted and order is :hold(:escorts_not_posted))))

  // Its driver pulls out on the answer, which may be lost. So it keeps a time to do that by.
  claim if @point > was.point and plan.route[was.point].kind is :bay {
    every start: Moment {
      if now <= start <= (@pull_out_by else start) {
        hours.avoids(plan.forbidden.periods(now), start, travel.trip(plan, was))
      }
    }
  }

  claim if @point == was.point { @pull_out_by == was.pull_out_by }
  claim @set_off_at == if @point == was.point { was.set_off_at } else { some(now) }

  // A command changes no other vehicle, except for the escorts that the truck leaves behind.
  claim command is :report(:truck, _) | :ask_release or @stage == was.stage or @stage is :admitted
  claim every number, escort in was.escorts {
    @escorts[number] == escort
      or (command is :report(:escort(by), _) and by == number)
      or (command == :withdraw_post(number) and @escorts[number].stage is :in_front)
      or (@point > was.point and escort.posts.first() == was.point)
  }

  // The truck only counts as standing once it says so.
  claim if @stage is not :driving {
    @point == was.point
      and (was.stage is not :driving or reports(command, :truck, :reached, @point))
  }

  claim if @stage is :admitted {
    @point == was.point
      and (was.stage is :admitted or orders.for_truck(plan, self, now) is :proceed)
  }

  // From when it's told to enter a junction until it clears it or stays out, the run can't be
  // canceled.
  claim every later: Moment {
    if succeeds
        and plan.route[@point].kind is :junction
        and orders.for_truck(plan, self, later) is :proceed {
      @stage is :admitted
    }
  }

  claim if was.stage is :admitted
      and @point == was.point
      and plan.route.get(@point)?.kind == :junction {
    @is_canceled == was.is_canceled
      and (@stage is :admitted or reports(command, :truck, :stayed_out, @point))
  }

  // Only the truck can stay out, and only then. That takes back its arrival, and nothing else.
  claim if command is :report(vehicle, report) and report.status is :stayed_out {
    succeeds
        == (vehicle is :truck
          and was.stage is :admitted
          and not was.is_canceled
          and report.point == was.point
          and report.headroom_cm is none)
      and if succeeds {
        @stage is :driving and @point == was.point and @escorts == was.escorts
      }
  }

  // The planner can cancel at any other time, and hold the run at any time. Only that does either.
  claim if command is :cancel(_) { fails == (was.is_over(plan) or was.stage is :admitted) }
  claim if command is :hold(_) | :lift_hold { fails == was.is_over(plan) }
  claim @is_canceled == (was.is_canceled or (succeeds and command is :cancel(_)))
  claim @is_held_by_planner
    == if succeeds and command is :hold(_) | :lift_hold {
      command is :hold(_)
    } else {
      was.is_held_by_planner
    }

  // If the truck asks to leave and nothing holds it, it's told to.
  claim if command is :ask_release and order is :ask_release | :leave(_) {
    succeeds and orders.for_truck(plan, self, now) is :leave(_)
  }

  // A bridge is too low from when an escort measures it so, until that escort measures more room.
  claim every number, escort in @escorts {
    escort.is_stopped_by_bridge(plan)
      == ((succeeds and was.measures(command, number, plan, is_enough: false))
        or (was.escorts[number].is_stopped_by_bridge(plan)
          and not (succeeds and was.measures(command, number, plan, is_enough: true))))
  }

  // A bridge counts as checked only once someone has measured more room than the load needs.
  claim every bridge in @checked_bridges {
    was.checked_bridges.has(bridge)
      or (command is :report(:escort(_), report)
        and report.point == bridge
        and report.headroom_cm is some(cm)
        and cm > plan.load_height_cm)
  }

  // The load is taken to fit under a bridge just when the latest height for it is more than its
  // own.
  claim every bridge: Size {
    if was.is_covered(plan) {
      @fits_under(bridge)
        == if succeeds and height_given(command, bridge) is some(cm) {
          cm > plan.load_height_cm
        } else {
          was.fits_under(bridge)
        }
    }
  }

  // A correction to too low is never undone by a report that may be a repeat.
  claim every bridge in was.failed_bridges {
    @failed_bridges.has(bridge) or (command is :report(_, report) and report.has_key)
  }

  // Apart from that, the escort whose post it was can correct a checked bridge until the truck has
  // cleared it, and no other can. That calls no escort back.
  claim if command is :report(:escort(number), report)
      and height_given(command, report.point) is some(cm)
      and was.checked_bridges.has(report.point)
      and was.is_covered(plan)
      and number < was.escorts.size {
    succeeds
        == (not was.is_canceled
          and report.point >= was.point
          and rota.has_post(plan, number, report.point)
          and (report.has_key or cm <= plan.load_height_cm or was.fits_under(report.point)))
      and @escorts == was.escorts
  }

  // A post is confirmed only by that escort's own report. At a junction of a plan with
  // `close_minutes`, that's one of closing it when told to. Otherwise it's one of reaching it.
  claim every number: Size, post: Size {
    if number < @escorts.size and @escorts[number].is_posted_at(post) {
      (was.escorts[number].is_posted_at(post)
          and not (succeeds and takes_back(command, number, post)))
        or (command is :report(:escort(by), report)
          and by == number
          and was.is_confirmed_by(plan, number, report, post, now))
    }
  }

  // Only an escort that's told to close its junction can report that it has.
  claim if succeeds and command is :report(vehicle, report) and report.status is :closed {
    vehicle is :escort(number) and was.is_confirmed_by(plan, number, report, report.point, now)
  }

  // A post stays confirmed until that's taken back, or the truck has passed it.
  claim every number: Size, post: Size {
    if number < @escorts.size and was.escorts[number].is_posted_at(post) {
      @escorts[number].is_posted_at(post)
        or takes_back(command, number, post)
        or (was.point == post and @point > post)
    }
  }

  // A post isn't withdrawn while the truck may be in it, and its escort is sent straight back.
  claim if succeeds and command is :withdraw_post(number) {
    orders.for_escort(plan, was, number, now) is :hold_junction(post)
      and not (was.stage is :admitted and was.point == post)
      and orders.for_escort(plan, self, number, now) == :drive_to(post)
  }

  // The truck leaves an escort behind by passing its post, whether or not that was confirmed.
  claim every number, escort in was.escorts {
    if @point > was.point and escort.posts.first() == was.point { @escorts[number].is_behind() }
  }

  // An escort gets in front again only by reporting that it has overtaken where it was told to.
  claim every number: Size {
    if number < @escorts.size
        and was.escorts[number].is_behind()
        and not @escorts[number].is_behind() {
      orders.for_escort(plan, was, number, now) == :overtake(was.point)
        and reports(command, :escort(number), :cleared, was.point)
    }
  }

  claim if command is not :delay(_, _) { identical(@delays, was.delays) }

  // An accepted delay is on record until the next for that point replaces it, or the truck has
  // passed. Nothing else puts one there.
  claim every point in @point..plan.route.size {
    if succeeds and command is :delay(delay, _) and delay.point == point {
      @delays_to(point) == [delay]
    } else {
      @delays_to(point) == was.delays_to(point)
    }
  }

  // To refuse a delay would leave the truck to be released without it.
  claim if command is :delay(delay, _) and 0 < delay.point < plan.route.size {
    fails == was.is_over(plan)
  }

  // The last escorts may still be leaving their posts when the truck arrives.
  if @is_canceled or (@has_arrived(plan) and command is not :report(_, _)) {
    fail Refusal.run_is_over
  }

  match command {
    :report(:truck, report) => @move_truck(plan, report, now)
    :report(:escort(number), Report { point, status: :cleared, headroom_cm: some(cm), has_key })
      if @may_correct(plan, number, point) => @correct_bridge(plan, point, cm, has_key)
    :report(:escort(number), report) => @move_escort(plan, number, report, now)
    :ask_release => @ask_release(plan, now)
    :delay(delay, _) => @expect_delay(plan, delay)
    :hold(_) => @is_held_by_planner = true
    :lift_hold => @is_held_by_planner = false
    :cancel(_) => @cancel()
    :withdraw_post(number) => @withdraw_post(plan, number, now)
  }

  is_at_junction = plan.route[@point].kind is :junction
  if is_at_junction and orders.for_truck(plan, self, now) is :proceed { @stage = :admitted }
}

// The progress that a command leads to, in a form that claims can name.
pub fn Progress.after(self, plan: Plan, command: Command, now: Moment) -> Progress {
  var next = copy self
  next.apply(plan, command, now)
  next
}
