// Makes a check from a proposal and the registry's answer, and stores it.
import codec
import settings
import sha256
import server/http { Request, SignedIn }
import server/private_rows { Private }
import server/saved_state { Tx }
import ./access
import ./aftermath
import ./aquifer { Aquifer, BadLayout }
import ./cone { TooManyImages }
import ./fit
import ./outcome { Outcome, flags_nobody, is_made_from }
import ./policy { Policy }
import ./prediction { Neighbor }
import ./proposal { BadPumping, Proposal, Rate }
import ./refusals
import ./registry { Registry }
import ./replies { CheckReply, reply_for }
import ./state { Check, Receipt, State }
import ./work { ScheduleTooLarge }

// What main gives the routes.
pub data Authority { policy: Policy, registry: Registry }

// A check that has been worked out, and isn't stored yet.
pub type Findings {
  proposal: Proposal,
  policy: Policy,
  answer: registry.Answer,
  receipt: Receipt,
  neighbors: List<Neighbor>,
  cut_from_m3_per_day: Rate?,
}
  claim @receipt.path == @answer.path and @receipt.received_at == @answer.received_at
  claim @receipt.sha256 == codec.hex(sha256.sha256(@answer.body))
  claim registry.known_path(@proposal.well, @policy.radius_m) == @answer.path
  claim identical(prediction.predicted(@proposal, @policy, @answer.wells), some(@neighbors))
  claim @cut_from_m3_per_day is none or flags_nobody(@neighbors)

pub fn investigate(
  caller: SignedIn<Text>,
  request: Request,
  proposed: Proposal,
  cut_to_fit: Bool,
) -> Findings {
  claim if succeeds {
    is_made_from(result.proposal, result.cut_from_m3_per_day, proposed)
  }

  claim if succeeds {
    prediction.predicted(proposed, result.policy, result.answer.wells) is some(uncut)
      and (result.cut_from_m3_per_day is not none) == (cut_to_fit and not flags_nobody(uncut))
  }

  claim if succeeds {
    any settings.Given<Authority>.get() returned given { identical(given.policy, result.policy) }
  }

  claim if succeeds {
    any Registry.wells_near(_, center, radius_m, _) returned got {
      identical(got, result.answer)
        and identical(center, proposed.well)
        and identical(radius_m, result.policy.radius_m)
    }
  }

  // Don't spend a request to the registry on a layout that will be refused.
  _ = Aquifer.around(proposed.well, proposed.boundaries) catch e { fail refusals.bad_layout(e) }

  authority = settings.Given<Authority>.get()
  terms = authority.policy
  answer = authority.registry.wells_near(proposed.well, terms.radius_m, access.as_asker(caller))
  Outcome { proposal, neighbors, cut_from_m3_per_day } =
    take request.compute(() => predict_or_refuse(proposed, cut_to_fit, terms, answer))
  receipt = receipt_for(answer)
  Findings { proposal, policy: terms, answer, receipt, neighbors, cut_from_m3_per_day }
}

fn predict_or_refuse(
  proposed: Proposal,
  cut_to_fit: Bool,
  terms: Policy,
  answer: registry.Answer,
) -> Outcome {
  claim if succeeds {
    identical(prediction.predicted(result.proposal, terms, answer.wells), some(result.neighbors))
  }

  claim if succeeds {
    is_made_from(result.proposal, result.cut_from_m3_per_day, proposed)
      and (result.cut_from_m3_per_day is none or flags_nobody(result.neighbors))
      and prediction.predicted(proposed, terms, answer.wells) is some(uncut)
      and (result.cut_from_m3_per_day is not none) == (cut_to_fit and not flags_nobody(uncut))
  }

  {
    if cut_to_fit {
      fit.cut_to_fit(proposed, terms, answer.wells)
    } else {
      Outcome.as_sent(proposed, terms, answer.wells)
    }
  } catch e {
    match e {
      BadPumping(fault) => fail refusals.bad_pumping(fault)
      BadLayout(layout) => fail refusals.bad_layout(layout)
      TooManyImages(_) => fail refusals.too_many_images()
      ScheduleTooLarge(_) => fail refusals.schedule_too_large()
    }
  }
}

fn receipt_for(answer: registry.Answer) -> Receipt {
  Receipt {
    path: answer.path,
    received_at: answer.received_at,
    sha256: codec.hex(sha256.sha256(answer.body)),
  }
}

pub fn record(edit state: State, edit tx: Tx, found: Findings) -> CheckReply {
  // What's stored is what was found, and the reply shows that.
  claim if succeeds {
    state.checks.row(result.id) is some(stored)
      and stored.read(private_rows.read_as(tx.user_id)) is some(kept)
      and identical(kept.proposal, found.proposal)
      and identical(kept.policy, found.policy)
      and kept.registry_response == found.receipt
      and identical(kept.neighbors, found.neighbors)
      and identical(kept.cut_from_m3_per_day, found.cut_from_m3_per_day)
      and result.shows(kept)
  }

  claim if succeeds {
    identical(state.registry_bodies.row(result.id), some(Private(tx.user_id, found.answer.body)))
  }

  // No boundary gets a well through: without any, it would have no flags either.
  claim if succeeds and result.verdict is :within_limit {
    if prediction.predicted(
      found.proposal.without_boundaries(),
      found.policy,
      found.answer.wells,
    ) returns outcome {
      outcome is some(unbounded) and every neighbor in unbounded { not neighbor.is_over_limit }
    }
  }

  // Nor does stopping the pump before the water has finished falling.
  claim if succeeds and result.verdict is :within_limit and found.proposal.pumping() returns kind {
    if kind is :steady(pumping) {
      every neighbor in found.neighbors {
        aftermath.largest_drawdown_m(
          found.proposal.ground(),
          pumping,
          neighbor.well.location().offset_from(found.proposal.well),
        ) <= found.policy.limit_m
      }
    }
  }

  proof prediction.unbounded_as_shown(found.proposal, found.policy, found.answer.wells)
  id = tx.new_id()
  saved = Check {
    created_at: tx.now,
    proposal: found.proposal,
    policy: found.policy,
    registry_response: found.receipt,
    neighbors: found.neighbors,
    cut_from_m3_per_day: found.cut_from_m3_per_day,
  }

  state.checks.insert(id, Private(tx.user_id, saved))
  state.registry_bodies.insert(id, Private(tx.user_id, found.answer.body))
  reply_for(id, tx.user_id, saved)
}
