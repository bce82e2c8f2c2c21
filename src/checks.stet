// The routes for checks.
import json { Json }
import server/http { Created, Reply, Request, Response, SignedIn }
import server/private_rows { Private }
import server/verbs { Verbs }
import ./proposal { Proposal }
import ./state { database, Check }

pub fn add_routes(edit router: http.Router<Text>) { router.write("POST /checks", submit) }

data CheckReply is Json { id: Text, applicant: Text, created_at: Moment, proposal: Proposal }

fn reply_for(id: Str, applicant: Str, saved: Check) -> CheckReply {
  CheckReply { id, applicant, created_at: saved.created_at, proposal: saved.proposal }
}

fn submit(caller: SignedIn<Text>, request: Request, proposed: Proposal) -> Response {
  database.write(request, caller, (state, tx) => {
    id = tx.new_id()
    saved = Check { created_at: tx.now, proposal: proposed }
    state.checks.insert(id, Private(tx.user_id, saved))
    Created(reply_for(id, tx.user_id, saved)).respond()
  })
}
