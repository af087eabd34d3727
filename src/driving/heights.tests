// Measuring a low bridge, and correcting its height.
import tasks
import server/scenarios { TestClient }
import ../samples { junction, low_bridge, one_marked_bridge, plan_through }
import ../scenes {
  crash_and_restart, measure_marked_bridge, order_in, set_up_run, with_key, with_server,
}

with scenarios

test "an escort clears a bridge by reporting enough headroom" {
  with_server(() => {
    team = set_up_run("ann", plan_through(1, [low_bridge()]))
    escort = team.escorts[0]
    expect team.reached(escort, 1) == "check_bridge 1"
    expect team.cleared(escort, 1) == "400 wrong_headroom"
    expect team.measured(escort, 1, 470) == "check_bridge 1"
    expect order_in(team.ask_release()) == "hold 0 bridge_too_low"
    expect team.measured(escort, 1, 510) == "lead"
    team.pull_out(0)
  })
}

test "a bridge that was too low from the first is measured again without a key" {
  with_server(() => {
    team = measure_marked_bridge(480)
    expect team.measured(team.escorts[0], 1, 481) == "lead"
    expect team.order(team.truck) == "ask_release 0"
  })
}

test "a bridge's height can be corrected until the truck has cleared it" {
  with_server(() => {
    team = set_up_run("ann", plan_through(1, [low_bridge(), junction(1)]))
    (truck, escort) = (team.truck, team.escorts[0])
    team.pull_out(0)
    _ = team.reached(escort, 1)
    expect team.measured(escort, 1, 540) == "drive_to 2"
    expect team.reached(escort, 2) == "hold_junction 2"
    expect team.reached(truck, 1) == "proceed 1"

    for headroom_cm in [450, 480] {
      expect team.measured(escort, 1, headroom_cm) == "hold_junction 2"
      expect team.order(truck) == "hold 1 bridge_too_low"
      expect team.cleared(truck, 1) == "409 truck_is_held"
    }

    expect team.measured(with_key(escort, "k"), 1, 481) == "hold_junction 2"
    expect team.order(truck) == "proceed 1"
    expect team.cleared(truck, 1) == "drive_to 2"
    expect team.measured(escort, 1, 450) == "409 out_of_turn"

    log = team.planner.get("{team.path}/log?event=measured")
    heights = List.filled_by(log.int_at("entries.size"), i => log.int_at("entries.{i}.headroom_cm"))
    expect heights == [540, 450, 480, 481]
    expect team.events()
      .ends_with("measured 1, held 1, measured 1, measured 1, hold_ended 1, cleared 1")
  })
}

test "only the escort that checked a bridge corrects it, which overrides a release" {
  with_server(() => {
    team = set_up_run("ann", plan_through(2, [low_bridge()]))
    (truck, checker, other) = (team.truck, team.escorts[0], team.escorts[1])
    _ = team.reached(checker, 1)
    _ = team.measured(checker, 1, 540)
    expect order_in(team.ask_release()) == "leave 0"
    expect team.measured(other, 1, 450) == "409 out_of_turn" and team.order(truck) == "leave 0"

    expect team.measured(checker, 1, 450) == "lead"
    expect team.order(truck) == "hold 0 bridge_too_low"
    crash_and_restart()
    expect team.order(truck) == "hold 0 bridge_too_low"

    expect team.measured(with_key(checker, "k"), 1, 540) == "lead"
    expect order_in(team.ask_release()) == "leave 0"
  })
}

test "a correction that races the truck either holds it, or is refused as too late" {
  with_server(() => {
    team = set_up_run("ann", plan_through(1, [low_bridge()]))
    team.pull_out(0)
    _ = team.reached(team.escorts[0], 1)
    _ = team.measured(team.escorts[0], 1, 540)
    _ = team.reached(team.truck, 1)
    replies = simulate(only: [], () => tasks.map_index(2, i => {
      if i == 0 { team.measured(team.escorts[0], 1, 450) } else { team.cleared(team.truck, 1) }
    }))

    expect replies == ["lead", "409 truck_is_held"] or replies == ["409 out_of_turn", "drive_to 2"]
  })
}

test "a height that would undo a correction to too low needs an idempotency key" {
  with_server(() => {
    team = measure_marked_bridge(540)
    escort = team.escorts[0]
    expect team.measured(escort, 1, 450) == "lead"
    for _ in 0..2 {
      refusal = team.report_height(escort, 1, 540)
      expect order_in(refusal) == "409 needs_key" and refusal.contains("idempotency-key")
      crash_and_restart()
    }

    expect team.events() == "reached 1, measured 1, measured 1"
    expect team.order(team.truck) == "hold 0 bridge_too_low"
    expect team.measured(with_key(escort, `""`), 1, 540) == "400 odd_key"
    expect team.measured(escort, 1, 460) == "lead"
    expect team.measured(with_key(escort, "new"), 1, 540) == "lead"
    expect team.order(team.truck) == "ask_release 0"
    expect team.measured(escort, 1, 530) == "lead"
  })
}

test "a height that's repeated with its key is answered, but doesn't undo a correction" {
  with_server(() => {
    team = set_up_run("ann", one_marked_bridge())
    _ = team.reached(team.escorts[0], 1)
    for (headroom_cm, key) in [(540, "a"), (450, "b"), (540, "a")] {
      expect team.measured(with_key(team.escorts[0], key), 1, headroom_cm) == "lead"
    }

    expect team.order(team.truck) == "hold 0 bridge_too_low"
  })
}

type Headroom = Int where 479 <= it <= 482  // The load is 480.

// A new height, or one of the earlier requests just as it was
type Sending = height(Headroom, has_key: Bool) | repeat(u8) | restart
type Sendings = List<Sending> where it.size <= 12

test "no report that's sent twice undoes a correction to too low" (sendings: Sendings) {
  with_server(() => {
    team = measure_marked_bridge(540)
    var sent: List<(TestClient, Int)> = [(team.escorts[0], 540)]
    for number, sending in sendings {
      match sending {
        :height(cm, has_key) => {
          escort = if has_key { with_key(team.escorts[0], "{number}") } else { team.escorts[0] }
          was_too_low = team.order(team.truck) == "hold 0 bridge_too_low"
          is_taken = team.measured(escort, 1, cm) == "lead"
          expect is_taken or (was_too_low and cm > 480 and not has_key)
          expect (team.order(team.truck) == "ask_release 0") == (is_taken and cm > 480)
          sent.push((escort, cm))
        }
        :repeat(which) => {
          (escort, cm) = sent[Int(which) % sent.size]
          was_too_low = team.order(team.truck) == "hold 0 bridge_too_low"
          _ = team.measured(escort, 1, cm)
          expect not was_too_low or team.order(team.truck) == "hold 0 bridge_too_low"
        }
        :restart => { crash_and_restart() }
      }
    }
  })
}
