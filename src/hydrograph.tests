import ./aquifer { Boundary }
import ./proposal { Ground }
import ./samples { box, is_close, line, sample_proposal, timeline_of }

fn daily_at_100_m(periods: [(Int, F64)], boundaries: [Boundary] = []) -> List<NotNegative> {
  timeline = timeline_of(periods)
  ground = Ground { ..sample_proposal().ground(), boundaries }
  cones = Growth(ground, timeline.span_days(), 1000.0, 1)
  drawdowns_m(timeline, cones, :day_by_day, Offset { x: 100.0, y: 0.0 })
}

test "the water stands until the pump starts, falls as Theis says, and then recovers" {
  daily_m = daily_at_100_m([(10, 0.0), (100, 1000.0)])
  expect daily_m.size == 3761 and daily_m[..11].all(drawdown_m => drawdown_m == 0.0)
  expect is_close(daily_m[110], 2.748040773112264)

  // Long after the pump stops, what's left is Q / 4πT × ln(t / t′).
  expect (daily_m[3760] - F64(3750.0 / 3650.0).ln() / pi).abs() < 1e-7
}

test "a sealed basin ends up lower by all of the water that was taken" {
  sealed = box([:barrier, :barrier, :barrier, :barrier])
  daily_m = daily_at_100_m([(3, 80.0), (40, 0.0), (7, 20.0), (1, 300.0)], sealed)
  expect is_close(daily_m[daily_m.size - 1] * 400.0 * 200.0 * 0.001, 240.0 + 140.0 + 300.0)
}

test "a basin with a river recovers fully, and no further" {
  fed = box([:recharge, :barrier, :barrier, :barrier])
  daily_m = daily_at_100_m([(3, 0.1), (7, 0.7), (1, 0.3)], fed)
  expect daily_m[10] > 0.0 and daily_m[30..].all(drawdown_m => 0.0 <= drawdown_m < 1e-15)
}

test "a place beyond a boundary has no drawdown on any day" {
  daily_m = daily_at_100_m([(100, 1000.0)], [line(:barrier, 50.0, 0.0, 0.0)])
  expect daily_m.size == 3751 and daily_m.all(drawdown_m => drawdown_m == 0.0)
}

test "the worst day is the first within a micrometer of the peak" {
  figures = Figures.of([0.0, 2.9999989, 1.0, 2.9999991, 3.0, 3.0], 5.0)
  expect figures.peak_m == 3.0 and figures.worst_day == 3
  expect Figures.of([0.0, 0.0000009], 5.0).worst_day == 0
}

test "a day that equals the limit isn't over it, and the days over it needn't be in a row" {
  figures = Figures.of([0.0, 2.0, 2.5, 2.0, 1.0, 2.1], 2.0)
  expect figures.days_over_limit == 2 and figures.first_day_over_limit == 2
  expect Figures.of([0.0], 0.0)
    == Figures { peak_m: 0.0, worst_day: 0, days_over_limit: 0, first_day_over_limit: none }
}
