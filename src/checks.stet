// The routes for checks.
import error
import json { Json }
import server/http { Created, Request, Response, SignedIn }
import server/store
import server/verbs { Verbs }
import ./access
import ./findings { investigate, record }
import ./proposal { Submission }
import ./refusals
import ./replies { CheckReply, Summary, reply_for, summary_of }
import ./state { database }

pub fn add_routes(edit router: http.Router<Text>) {
  router.with(http.Options { time_limit: 60s }, group => group.write("POST /checks", submit))
  router.read("GET /checks", list)
  router.read("GET /checks/:id", show)
  router.read("GET /checks/:id/registry-response", show_registry_response)
}

fn submit(caller: SignedIn<Text>, request: Request, sent: Submission) -> Response {
  claim before store.Table.insert(_, _, _) { investigate returned _ }
  claim before investigate(_, _, _, _) { first_reply returned none }
  claim before record(_, _, recorded) {
    any investigate(_, _, asked, may_cut) returned made {
      identical(asked, sent.proposal().with_default_cycles())
        and may_cut == sent.cut_to_fit
        and identical(made, recorded)
    }
  }

  // This is refused at once, like a field that can't be read.
  proposed = sent.proposal()
  _ = proposed.pumping() catch e { fail refusals.bad_pumping(e) }

  if first_reply(caller, request) is some(reply) { return reply }
  found = investigate(caller, request, proposed.with_default_cycles(), sent.cut_to_fit) catch e {
    // Failing inside the write gives a repeat its first reply, if that was stored in the meantime.
    return database.write(request, caller, (_, _) => fail e)
  }

  database.write(request, caller, (state, tx) => {
    reply = record(edit state, edit tx, found)
    Created(reply).respond()
  })
}

// If the request repeats a stored check, returns that one's reply. It fails with 409 if its key was
// used for another request. Only a write can look up a key, so this makes one that saves nothing.
fn first_reply(caller: SignedIn<Text>, request: Request) -> Response? {
  if request.header("idempotency-key") is none { return none }
  response = database.write(request, caller, (_, tx) => {
    tx.rollback()  // With the rejection, this leaves the key unused and allows the real write.
    http.empty(404)
  })

  if response.is_repeat { response } else { none }
}

// Someone else's check gets 404, as if it didn't exist.
fn show(caller: SignedIn<Text>, request: Request, id: Str) -> CheckReply {
  database.read(request, state => {
    stored = error.found(state.checks.get(id))
    reply_for(id, stored.owner, error.found(access.read_check(caller, stored)))
  })
}

// Sends the body byte for byte, so that it has the hash that's in its check.
fn show_registry_response(caller: SignedIn<Text>, request: Request, id: Str) -> Response {
  body = database.read(request, state => {
    access.read_registry_body(caller, error.found(state.registry_bodies.get(id)))
  })

  http.json(200, body.into_text() else panic("a body is only stored if it's JSON"))
}

type PageSize = Int where 1 <= it <= 100
data Wanted is http.Query { from: Text = "", limit: PageSize = 50 }

data Page { checks: List<Summary>, next: Text? }
Page is Json { writes_null = true }

fn list(caller: SignedIn<Text>, request: Request, wanted: Wanted) -> Page {
  database.read(request, state => {
    page = if access.is_officer(caller) {
      all = state.checks.all().reversed()
      all.page(wanted.from, wanted.limit, (id, stored) => summary_of(caller, id, stored))
    } else {
      own = state.checks.all_with_key(it => it.applicant, caller.id).reversed()
      own.page(wanted.from, wanted.limit, (id, stored) => summary_of(caller, id, stored))
    }

    Page { checks: page.items, next: page.next }
  })
}
