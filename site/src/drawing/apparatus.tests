import test_tabs { becomes_true, css, wait }
import ../rules/attempt { Attempt }
import ../rules/samples { answered, run_to }
import ../rules/units { foot }
import ../rules/volcanoes { volcanoes }
import ../playing { level_of, open_volcano, rig }

test "the roped beam tilts by just enough to lift its lid, and the other stays put" with test_tabs {
  tab = open_volcano("III. The Two Aunts")
  rig(tab, "bell_rope", tag: 40, pivot: 40)
  tab.click("Beam B")
  tab.type("Counterweight", "bell")
  shut = level_of(tab, "#rig-a .lid")

  // Forty feet is 60 units of the drawing.
  expect becomes_true(30s, () => level_of(tab, "#cork") < -55.0)
  expect level_of(tab, "#rig-a .lid") == shut
  wait(1.5s)
  lift = shut - level_of(tab, "#rig-a .lid")
  expect lift > 25.0

  // The outer arm is six tenths of a beam that's 400 long.
  turn = tab.attribute(css("#rig-a .rocker"), "transform") else ""
  degrees = turn.replace("rotate(", "").cut(' ').0.to_float() else 0.0
  expect (240.0 * degrees.to_radians().sin() - lift).abs() < 0.1
  expect level_of(tab, "#rig-b .lid") == shut
  expect tab.attribute(css("#rig-b .rocker"), "transform") == "rotate(0 410 300)"
}

test "a rope hangs slack until the cork has taken it up" {
  var attempt = Attempt(volcanoes[0])
  attempt.apply(:move(:bell_rope, :inner_end(:a)))
  attempt.apply(:set_tag(:a, 55))

  // It goes taut at 37 feet, and the cork starts at 15.
  expect pose_of(attempt.mountain, :a).slack == 22.0 * 1.5
  while attempt.mountain.cork.height < 37 * foot { attempt.tick() }
  expect pose_of(attempt.mountain, :a).slack == 0.0
}

test "all four linkages stay joined up, from the cork to the lid, through a whole breath" {
  beam = Beam.all[each(0..4)]
  var attempt = answered(volcanoes[5])
  rest = pose_of(attempt.mountain, beam)
  run_to(edit attempt, 30)
  var highest = 0.0
  for _ in 0..1000 {
    attempt.tick()
    pose = pose_of(attempt.mountain, beam)
    feet_risen = F64(attempt.mountain.cork.height) / F64(foot) - 15.0
    expect (rest.yard.y - pose.yard.y).is_near(1.5 * feet_risen, 0.001)
    expect pose.rope_path().starts_with("M{pose.yard.svg()} ")
    expect pose.rope_path().ends_with(" {pose.inner.svg()}")

    // The beam is rigid, and the lid goes up by as much as its outer end goes down.
    expect pose.pivot == rest.pivot
    expect pose.inner.distance_to(pose.outer).is_near(rest.outer.x - rest.inner.x, 0.001)
    expect (rest.lid.y - pose.lid.y).is_near(pose.outer.y - rest.outer.y, 0.001)
    expect (pose.lid == rest.lid) == (attempt.mountain.lift(beam) == 0)
    highest = max(highest, rest.lid.y - pose.lid.y)
  }

  expect highest > 15.0
}
