// The routes for checks.
import codec
import error
import json { Json }
import settings
import sha256
import server/http { Created, Request, Response, SignedIn }
import server/private_rows { Private }
import server/saved_state { Tx }
import server/store
import server/verbs { Verbs }
import ./access
import ./aftermath
import ./aquifer { Aquifer, BadLayout }
import ./cone { TooManyImages }
import ./fit
import ./outcome { Outcome, flags_nobody, is_made_from }
import ./plane { Location }
import ./policy { Policy }
import ./prediction { Neighbor }
import ./proposal { BadPumping, Proposal, Rate, Submission }
import ./refusals
import ./registry { Registry }
import ./state { database, Check, Receipt, State }
import ./verdict { Verdict, verdict_on }
import ./work { ScheduleTooLarge }

// What main gives the routes.
pub data Authority { policy: Policy, registry: Registry }

pub fn add_routes(edit router: http.Router<Text>) {
  router.with(http.Options { time_limit: 60s }, group => group.write("POST /checks", submit))
  router.read("GET /checks", list)
  router.read("GET /checks/:id", show)
  router.read("GET /checks/:id/registry-response", show_registry_response)
}

data CheckReply is Json {
  id: Text,
  applicant: Text,
  created_at: Moment,
  verdict: Verdict,
  cut_from_m3_per_day: Rate?,
  proposal: Proposal,
  policy: Policy,
  registry_response: Receipt,
  neighbors: List<Neighbor>,
}

spec fn CheckReply.shows(self, saved: Check) -> Bool {
  @created_at == saved.created_at
    and @verdict == verdict_on(saved.neighbors, saved.policy)
    and identical(@cut_from_m3_per_day, saved.cut_from_m3_per_day)
    and identical(@proposal, saved.proposal)
    and identical(@policy, saved.policy)
    and @registry_response == saved.registry_response
    and identical(@neighbors, saved.neighbors)
}

fn reply_for(id: Str, applicant: Str, saved: Check) -> CheckReply {
  claim result.id == id and result.applicant == applicant and result.shows(saved)

  Check { created_at, proposal, policy, registry_response, neighbors, cut_from_m3_per_day } = saved
  verdict = verdict_on(neighbors, policy)
  CheckReply {
    id,
    applicant,
    created_at,
    verdict,
    cut_from_m3_per_day,
    proposal,
    policy,
    registry_response,
    neighbors,
  }
}

// A check that has been worked out, and isn't stored yet.
type Findings {
  proposal: Proposal,
  policy: Policy,
  answer: registry.Answer,
  receipt: Receipt,
  neighbors: List<Neighbor>,
  cut_from_m3_per_day: Rate?,
}
  claim @receipt.path == @answer.path and @receipt.received_at == @answer.received_at
  claim @receipt.sha256 == codec.hex(sha256.sha256(@answer.body))
  claim registry.known_path(@proposal.well, @policy.radius_m) == @answer.path
  claim identical(prediction.predicted(@proposal, @policy, @answer.wells), some(@neighbors))
  claim @cut_from_m3_per_day is none or flags_nobody(@neighbors)

fn submit(caller: SignedIn<Text>, request: Request, sent: Submission) -> Response {
  claim before store.Table.insert(_, _, _) { investigate returned _ }
  claim before investigate(_, _, _, _) { first_reply returned none }
  claim before record(_, _, recorded) {
    any investigate(_, _, asked, may_cut) returned made {
      identical(asked, sent.proposal().with_default_cycles())
        and may_cut == sent.cut_to_fit
        and identical(made, recorded)
    }
  }

  // This is refused at once, like a field that can't be read.
  proposed = sent.proposal()
  _ = proposed.pumping() catch e { fail refusals.bad_pumping(e) }

  if first_reply(caller, request) is some(reply) { return reply }
  found = investigate(caller, request, proposed.with_default_cycles(), sent.cut_to_fit) catch e {
    // Failing inside the write gives a repeat its first reply, if that was stored in the meantime.
    return database.write(request, caller, (_, _) => fail e)
  }

  database.write(request, caller, (state, tx) => {
    reply = record(edit state, edit tx, found)
    Created(reply).respond()
  })
}

// If the request repeats a stored check, returns that one's reply. It fails with 409 if its key was
// used for another request. Only a write can look up a key, so this makes one that saves nothing.
fn first_reply(caller: SignedIn<Text>, request: Request) -> Response? {
  if request.header("idempotency-key") is none { return none }
  response = database.write(request, caller, (_, tx) => {
    tx.rollback()  // With the rejection, this leaves the key unused and allows the real write.
    http.empty(404)
  })

  if response.is_repeat { response } else { none }
}

fn record(edit state: State, edit tx: Tx, found: Findings) -> CheckReply {
  // What's stored is what was found, and the reply shows that.
  claim if succeeds {
    state.checks.row(result.id) is some(stored)
      and stored.read(private_rows.read_as(tx.user_id)) is some(kept)
      and identical(kept.proposal, found.proposal)
      and identical(kept.policy, found.policy)
      and kept.registry_response == found.receipt
      and identical(kept.neighbors, found.neighbors)
      and identical(kept.cut_from_m3_per_day, found.cut_from_m3_per_day)
      and result.shows(kept)
  }

  claim if succeeds {
    identical(state.registry_bodies.row(result.id), some(Private(tx.user_id, found.answer.body)))
  }

  // No boundary gets a well through: without any, it would have no flags either.
  claim if succeeds and result.verdict is :within_limit {
    if prediction.predicted(
      found.proposal.without_boundaries(),
      found.policy,
      found.answer.wells,
    ) returns outcome {
      outcome is some(unbounded) and every neighbor in unbounded { not neighbor.is_over_limit }
    }
  }

  // Nor does stopping the pump before the water has finished falling.
  claim if succeeds and result.verdict is :within_limit and found.proposal.pumping() returns kind {
    if kind is :steady(pumping) {
      every neighbor in found.neighbors {
        aftermath.largest_drawdown_m(
          found.proposal.ground(),
          pumping,
          neighbor.well.location().offset_from(found.proposal.well),
        ) <= found.policy.limit_m
      }
    }
  }

  proof prediction.unbounded_as_shown(found.proposal, found.policy, found.answer.wells)
  id = tx.new_id()
  saved = Check {
    created_at: tx.now,
    proposal: found.proposal,
    policy: found.policy,
    registry_response: found.receipt,
    neighbors: found.neighbors,
    cut_from_m3_per_day: found.cut_from_m3_per_day,
  }

  state.checks.insert(id, Private(tx.user_id, saved))
  state.registry_bodies.insert(id, Private(tx.user_id, found.answer.body))
  reply_for(id, tx.user_id, saved)
}

fn investigate(
  caller: SignedIn<Text>,
  request: Request,
  proposed: Proposal,
  cut_to_fit: Bool,
) -> Findings {
  claim if succeeds {
    is_made_from(result.proposal, result.cut_from_m3_per_day, proposed)
  }

  claim if succeeds {
    prediction.predicted(proposed, result.policy, result.answer.wells) is some(uncut)
      and (result.cut_from_m3_per_day is not none) == (cut_to_fit and not flags_nobody(uncut))
  }

  claim if succeeds {
    any settings.Given<Authority>.get() returned given { identical(given.policy, result.policy) }
  }

  claim if succeeds {
    any Registry.wells_near(_, center, radius_m, _) returned got {
      identical(got, result.answer)
        and identical(center, proposed.well)
        and identical(radius_m, result.policy.radius_m)
    }
  }

  // Don't spend a request to the registry on a layout that will be refused.
  _ = Aquifer.around(proposed.well, proposed.boundaries) catch e { fail refusals.bad_layout(e) }

  authority = settings.Given<Authority>.get()
  terms = authority.policy
  answer = authority.registry.wells_near(proposed.well, terms.radius_m, access.as_asker(caller))
  Outcome { proposal, neighbors, cut_from_m3_per_day } =
    take request.compute(() => predict_or_refuse(proposed, cut_to_fit, terms, answer))
  receipt = receipt_for(answer)
  Findings { proposal, policy: terms, answer, receipt, neighbors, cut_from_m3_per_day }
}

fn predict_or_refuse(
  proposed: Proposal,
  cut_to_fit: Bool,
  terms: Policy,
  answer: registry.Answer,
) -> Outcome {
  claim if succeeds {
    identical(prediction.predicted(result.proposal, terms, answer.wells), some(result.neighbors))
  }

  claim if succeeds {
    is_made_from(result.proposal, result.cut_from_m3_per_day, proposed)
      and (result.cut_from_m3_per_day is none or flags_nobody(result.neighbors))
      and prediction.predicted(proposed, terms, answer.wells) is some(uncut)
      and (result.cut_from_m3_per_day is not none) == (cut_to_fit and not flags_nobody(uncut))
  }

  {
    if cut_to_fit {
      fit.cut_to_fit(proposed, terms, answer.wells)
    } else {
      Outcome.as_sent(proposed, terms, answer.wells)
    }
  } catch e {
    match e {
      BadPumping(fault) => fail refusals.bad_pumping(fault)
      BadLayout(layout) => fail refusals.bad_layout(layout)
      TooManyImages(_) => fail refusals.too_many_images()
      ScheduleTooLarge(_) => fail refusals.schedule_too_large()
    }
  }
}

fn receipt_for(answer: registry.Answer) -> Receipt {
  Receipt {
    path: answer.path,
    received_at: answer.received_at,
    sha256: codec.hex(sha256.sha256(answer.body)),
  }
}

// Someone else's check gets 404, as if it didn't exist.
fn show(caller: SignedIn<Text>, request: Request, id: Str) -> CheckReply {
  database.read(request, state => {
    stored = error.found(state.checks.get(id))
    reply_for(id, stored.owner, error.found(access.read_check(caller, stored)))
  })
}

// Sends the body byte for byte, so that it has the hash that's in its check.
fn show_registry_response(caller: SignedIn<Text>, request: Request, id: Str) -> Response {
  body = database.read(request, state => {
    access.read_registry_body(caller, error.found(state.registry_bodies.get(id)))
  })

  http.json(200, body.into_text() else panic("a body is only stored if it's JSON"))
}

type PageSize = Int where 1 <= it <= 100
data Wanted is http.Query { from: Text = "", limit: PageSize = 50 }

data Summary is Json {
  id: Text,
  applicant: Text,
  created_at: Moment,
  verdict: Verdict,
  cut_from_m3_per_day: Rate?,
  well: Location,
}

data Page { checks: List<Summary>, next: Text? }
Page is Json { writes_null = true }

fn summary_of(caller: SignedIn<Text>, id: Str, stored: Private<Check>) -> Summary? {
  claim (result is none) == (access.read_check(caller, stored) is none)
  claim if result is some(summary) and access.read_check(caller, stored) is some(kept) {
    summary.id == id
      and summary.applicant == stored.owner
      and summary.created_at == kept.created_at
      and summary.verdict == verdict_on(kept.neighbors, kept.policy)
      and identical(summary.cut_from_m3_per_day, kept.cut_from_m3_per_day)
      and identical(summary.well, kept.proposal.well)
  }

  saved = try access.read_check(caller, stored)
  verdict = verdict_on(saved.neighbors, saved.policy)
  Summary {
    id,
    applicant: stored.owner,
    created_at: saved.created_at,
    verdict,
    cut_from_m3_per_day: saved.cut_from_m3_per_day,
    well: saved.proposal.well,
  }
}

fn list(caller: SignedIn<Text>, request: Request, wanted: Wanted) -> Page {
  database.read(request, state => {
    page = if access.is_officer(caller) {
      all = state.checks.all().reversed()
      all.page(wanted.from, wanted.limit, (id, stored) => summary_of(caller, id, stored))
    } else {
      own = state.checks.all_with_key(it => it.applicant, caller.id).reversed()
      own.page(wanted.from, wanted.limit, (id, stored) => summary_of(caller, id, stored))
    }

    Page { checks: page.items, next: page.next }
  })
}
