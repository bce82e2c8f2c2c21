// The rule for a check's verdict.
import ./policy { Policy }
import ./prediction { Neighbor }

pub type Verdict = within_limit | needs_review | over_limit

// Nothing here can tell whether a boundary is real, so a check that only passes because of one goes
// to an officer. So does one that only passes because it's judged as the pump stops. The verdict
// isn't stored, so a change to this rule has to leave old checks alone.
pub fn verdict_on(neighbors: [Neighbor], terms: Policy) -> Verdict {
  claim (result is :over_limit) == any neighbor in neighbors { neighbor.is_over_limit }
  claim (result is :within_limit) == every neighbor in neighbors {
    not neighbor.is_over_limit
      and not (neighbor.drawdown_without_boundaries_m is some(fall_m) and fall_m > terms.limit_m)
      and not (neighbor.later_drawdown_without_boundaries_m is some(later_m)
        and later_m > terms.limit_m)
  }

  if neighbors.any(neighbor => neighbor.is_over_limit) { return :over_limit }
  may_be_harmed = neighbors.any(neighbor => {
    (neighbor.drawdown_without_boundaries_m is some(fall_m) and fall_m > terms.limit_m)
      or (neighbor.later_drawdown_without_boundaries_m is some(later_m) and later_m > terms.limit_m)
  })

  if may_be_harmed { :needs_review } else { :within_limit }
}
