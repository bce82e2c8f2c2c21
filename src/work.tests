import ./proposal { Ground }
import ./samples { line, sample_proposal, timeline_of }

test "the work is counted as NOTES.md says" {
  timeline = timeline_of([(10, 0.0), (100, 1e-300), (5, 1.0)])
  ground = Ground { ..sample_proposal().ground(), boundaries: [line(:barrier, 50.0, 0.0, 0.0)] }
  cones = Growth(ground, timeline.span_days(), 1000.0, 1)
  expect steps_for(timeline, cones, :day_by_day)
    == 200 * 2 * 3755 + (50 * 3755 + 3655 + 3650) + 20 * 3765

  // The stretches begin on days 32, 48, 72, 108, 162, 243, 364, 546, 819, 1228, 1842 and 2763.
  expect steps_for(timeline, cones, :in_stretches)
    == 200 * 2 * (31 + 16 * 12) + 100 * 3755 + (50 * 3755 + 3655 + 3650) + 20 * 3765
}
