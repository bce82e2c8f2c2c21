// The routes for checks.
import codec
import json { Json }
import settings
import sha256
import server/http { Created, Reply, Request, Response, SignedIn }
import server/private_rows { Private }
import server/verbs { Verbs }
import ./policy { Policy }
import ./prediction { Neighbor }
import ./proposal { Proposal }
import ./registry { Registry }
import ./state { database, Check, Receipt }

// What main gives the routes.
pub data Authority { policy: Policy, registry: Registry }

pub fn add_routes(edit router: http.Router<Text>) {
  router.with(http.Options { time_limit: 60s }, group => group.write("POST /checks", submit))
}

type Verdict = within_limit | over_limit

fn verdict_on(neighbors: [Neighbor]) -> Verdict {
  claim (result is :within_limit) == every neighbor in neighbors { not neighbor.is_over_limit }

  if neighbors.any(neighbor => neighbor.is_over_limit) { :over_limit } else { :within_limit }
}

data CheckReply is Json {
  id: Text,
  applicant: Text,
  created_at: Moment,
  verdict: Verdict,
  proposal: Proposal,
  policy: Policy,
  registry_response: Receipt,
  neighbors: List<Neighbor>,
}

fn reply_for(id: Str, applicant: Str, saved: Check) -> CheckReply {
  Check { created_at, proposal, policy, registry_response, neighbors } = saved
  verdict = verdict_on(neighbors)
  CheckReply { id, applicant, created_at, verdict, proposal, policy, registry_response, neighbors }
}

fn submit(caller: SignedIn<Text>, request: Request, proposed: Proposal) -> Response {
  authority = settings.Given<Authority>.get()
  terms = authority.policy
  answer = authority.registry.wells_near(proposed.well, terms.radius_m)
  neighbors = request.compute(() => prediction.predict(proposed, terms, answer.wells))
  receipt = receipt_for(answer)
  database.write(request, caller, (state, tx) => {
    id = tx.new_id()
    saved = Check {
      created_at: tx.now,
      proposal: proposed,
      policy: terms,
      registry_response: receipt,
      neighbors,
    }

    state.checks.insert(id, Private(tx.user_id, saved))
    state.registry_bodies.insert(id, Private(tx.user_id, answer.body))
    Created(reply_for(id, tx.user_id, saved)).respond()
  })
}

fn receipt_for(answer: registry.Answer) -> Receipt {
  Receipt {
    url: answer.url,
    received_at: answer.received_at,
    sha256: codec.hex(sha256.sha256(answer.body)),
  }
}
