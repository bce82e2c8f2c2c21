// Cuts a proposal down to the rate that passes.
import ./outcome { Outcome, flags_nobody, is_made_from }
import ./policy { Policy }
import ./prediction
import ./proposal { Proposal, WholeRate }
import ./registry { Well }

// Rounding puts an estimate out by far less than this part of itself. Even at the highest rate, it
// comes to under 1 m³/day.
const estimate_slack = 1e-10

// If a neighbor is flagged, this cuts the highest rate to the largest whole number that flags none.
// An estimate picks that number, but it's an ordinary prediction that decides whether it passes.
pub fn cut_to_fit(sent: Proposal, terms: Policy, wells: [Well]) -> Outcome {
  claim if succeeds { flags_nobody(result.neighbors) }
  claim if succeeds {
    is_made_from(result.proposal, result.cut_from_m3_per_day, sent)
  }

  claim if succeeds {
    identical(prediction.predicted(result.proposal, terms, wells), some(result.neighbors))
  }

  // It's refused if it would be as sent, and it's cut exactly when it would have a flag as sent.
  claim match prediction.predicted(sent, terms, wells) {
    none => fails
    some(uncut) => flags_nobody(uncut) == (succeeds and result.cut_from_m3_per_day is none)
  }

  var tried = Outcome.as_sent(sent, terms, wells)
  while tried.neighbors.any(neighbor => neighbor.is_over_limit) {
    cut = sent.cut_to(next_rate(tried, terms))
    neighbors = prediction.predict(cut, terms, wells)
    tried = Outcome { proposal: cut, neighbors, cut_from_m3_per_day: sent.highest_rate() }
  }

  tried
}

// The largest whole rate that may pass, below one that didn't. Every drawdown is in proportion to
// the rate, but for rounding, so this errs high. If that's too high, the next whole number down
// passes.
fn next_rate(failed: Outcome, terms: Policy) -> WholeRate {
  rate = failed.proposal.highest_rate()
  var worst_m = 0.0
  for neighbor in failed.neighbors { worst_m = max(worst_m, neighbor.drawdown_m) }
  at_limit = rate * (terms.limit_m / worst_m)
  whole = min((at_limit * (1.0 + estimate_slack)).floor(), rate.ceil() - 1.0)
  whole.to_int() else panic("it's under the rate that failed")
}
