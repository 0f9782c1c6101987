import test_tabs { becomes_true, css, wait }
import ../rules/attempt { Attempt }
import ../rules/units { foot }
import ../rules/volcanoes { volcanoes }
import ../playing { level_of, open_volcano, rig }

test "the roped beam tilts by just enough to lift its lid, and the other stays put" with test_tabs {
  tab = open_volcano("III. The Two Aunts")
  rig(tab, "bell_rope", trip: 40, pivot: 40)
  tab.click("Beam B")
  tab.type("Counterweight", "bell")
  shut = level_of(tab, "#rig-a .lid")

  // Forty feet is 60 units of the drawing.
  expect becomes_true(30s, () => level_of(tab, "#cork") < -55.0)
  expect level_of(tab, "#rig-a .lid") == shut
  wait(1.5s)
  lift = shut - level_of(tab, "#rig-a .lid")
  expect lift > 25.0

  // The outer arm is six tenths of a beam that's 400 long.
  turn = tab.attribute(css("#rig-a .rocker"), "transform") else ""
  degrees = turn.replace("rotate(", "").cut(' ').0.to_float() else 0.0
  expect (240.0 * degrees.to_radians().sin() - lift).abs() < 0.1
  expect level_of(tab, "#rig-b .lid") == shut
  expect tab.attribute(css("#rig-b .rocker"), "transform") == "rotate(0 410 300)"
}

test "a rope hangs slack until the cork has taken it up" {
  var attempt = Attempt(volcanoes[0])
  attempt.apply(:move(:bell_rope, :inner_end(:a)))
  attempt.apply(:cut(:a, 55))

  // It goes taut at 37 feet, and the cork starts at 15.
  expect pose_of(attempt.mountain, :a).slack == 22.0 * 1.5
  while attempt.mountain.cork.height < 37 * foot { attempt.tick() }
  expect pose_of(attempt.mountain, :a).slack == 0.0
}
