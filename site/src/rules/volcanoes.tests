import ./trials { rigged }

test "the Professor's answer gives the same engine, whatever was rigged before" (
  earlier: List<Edit>,
) {
  volcano = volcanoes[each(0..volcanoes.size)]
  wanted = rigged(volcano, volcano.answer_as_edits()).mountain.engine
  engine = rigged(volcano, earlier + volcano.answer_as_edits()).mountain.engine
  expect engine.places == wanted.places
  for beam in engine.beams() { expect engine.setting(beam) == wanted.setting(beam) }
}
