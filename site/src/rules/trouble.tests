import ./forecast { Forecast }
import ./samples { time_when, with_pivots_at }
import ./volcanoes { volcanoes }

test "a wheeze outlasts its stall while a lid is sinking, even for an engine that isn't to blame" {
  var attempt = with_pivots_at(45, volcanoes[2])
  _ = time_when(edit attempt, it => it.mountain.is_stalled())
  expect trouble_in(attempt.mountain) == :stall and attempt.breathing.setback == :stalled
  for change in volcanoes[2].answer_as_edits() { attempt.apply(change) }
  _ = time_when(edit attempt, it => not it.mountain.is_stalled())
  expect trouble_in(attempt.mountain) == :sinking_lid
  expect attempt.mood() == :wheezing and not attempt.is_feeble()

  var forecast = Forecast(attempt.mountain)
  expect forecast.verdict(attempt.mountain) == :wheezes
}
