// What a check shows: a proposal, which may have been cut, and the prediction for it.
import ./policy { Policy }
import ./prediction { Neighbor }
import ./proposal { Proposal, Rate }
import ./registry { Well }

pub data Outcome {
  proposal: Proposal,
  neighbors: List<Neighbor>,
  cut_from_m3_per_day: Rate? = none,  // If it was cut, the highest rate that was sent.
}

pub fn Outcome.as_sent(sent: Proposal, terms: Policy, wells: [Well]) -> Outcome {
  Outcome { proposal: sent, neighbors: prediction.predict(sent, terms, wells) }
}

// Whether a check shows the proposal that was sent, or else names that one's highest rate, and only
// lowers its rates.
pub spec fn is_made_from(shown: Proposal, cut_from: Rate?, sent: Proposal) -> Bool {
  from = cut_from else return identical(shown, sent)
  shown.only_lowers(sent) and sent.has_highest_rate(from)
}

pub spec fn flags_nobody(neighbors: [Neighbor]) -> Bool {
  every neighbor in neighbors { not neighbor.is_over_limit }
}
