// How a stored check is shown, whole or in a list.
import json { Json }
import server/http { SignedIn }
import server/private_rows { Private }
import ./access
import ./plane { Location }
import ./policy { Policy }
import ./prediction { Neighbor }
import ./proposal { Proposal, Rate }
import ./state { Check, Receipt }
import ./verdict { Verdict, verdict_on }

pub data CheckReply is Json {
  id: Text,
  applicant: Text,
  created_at: Moment,
  verdict: Verdict,
  cut_from_m3_per_day: Rate?,
  proposal: Proposal,
  policy: Policy,
  registry_response: Receipt,
  neighbors: List<Neighbor>,
}

pub spec fn CheckReply.shows(self, saved: Check) -> Bool {
  @created_at == saved.created_at
    and @verdict == verdict_on(saved.neighbors, saved.policy)
    and identical(@cut_from_m3_per_day, saved.cut_from_m3_per_day)
    and identical(@proposal, saved.proposal)
    and identical(@policy, saved.policy)
    and @registry_response == saved.registry_response
    and identical(@neighbors, saved.neighbors)
}

pub fn reply_for(id: Str, applicant: Str, saved: Check) -> CheckReply {
  claim result.id == id and result.applicant == applicant and result.shows(saved)

  Check { created_at, proposal, policy, registry_response, neighbors, cut_from_m3_per_day } = saved
  verdict = verdict_on(neighbors, policy)
  CheckReply {
    id,
    applicant,
    created_at,
    verdict,
    cut_from_m3_per_day,
    proposal,
    policy,
    registry_response,
    neighbors,
  }
}

pub data Summary is Json {
  id: Text,
  applicant: Text,
  created_at: Moment,
  verdict: Verdict,
  cut_from_m3_per_day: Rate?,
  well: Location,
}

pub fn summary_of(caller: SignedIn<Text>, id: Str, stored: Private<Check>) -> Summary? {
  claim (result is none) == (access.read_check(caller, stored) is none)
  claim if result is some(summary) and access.read_check(caller, stored) is some(kept) {
    summary.id == id
      and summary.applicant == stored.owner
      and summary.created_at == kept.created_at
      and summary.verdict == verdict_on(kept.neighbors, kept.policy)
      and identical(summary.cut_from_m3_per_day, kept.cut_from_m3_per_day)
      and identical(summary.well, kept.proposal.well)
  }

  saved = try access.read_check(caller, stored)
  verdict = verdict_on(saved.neighbors, saved.policy)
  Summary {
    id,
    applicant: stored.owner,
    created_at: saved.created_at,
    verdict,
    cut_from_m3_per_day: saved.cut_from_m3_per_day,
    well: saved.proposal.well,
  }
}
