// A service that predicts how far a proposed well would lower the water in its neighbors' wells.
// NOTES.md lists what must always hold.

import client
import cores
import settings
import system
import server/auth
import server/config
import server/http
import server/private_rows
import server/saved_state
import server/saved_state_disk
import ./access
import ./allowances
import ./checks
import ./findings
import ./policy
import ./registry
import ./state { database }
import ./turns

// Whichever route asks, a stored row is only shown to those whom access.stet lets see it. The
// rules look inside a row as it's stored, and can only allow or refuse that.
claim never uses private_rows.read_as except [
  access.read_check,
  access.read_registry_body,
  state.State.rules,
]

fn add_routes(edit router: http.Router<Text>) {
  checks.add_routes(edit router)
  router.health("/healthz", () => true)
}

fn sign_in(
  request: http.SignInRequest,
  applicants: config.Tokens,
  officers: config.Tokens,
) -> auth.SignIn<Text> {
  if auth.verify_token(request.bearer(), officers) is some(proof) {
    return auth.by_proof(proof, access.officer_role)
  }

  auth.by_token(request.bearer(), applicants)
}

fn main() {
  system.private_file_modes()  // so that this machine's other users can't read what it saves
  host = settings.host("HOST") else "127.0.0.1"
  port = settings.port("PORT") else 8080
  applicants = config.tokens_from_env("APPLICANT_TOKENS")
  officers = if settings.has("OFFICER_TOKENS") {
    config.tokens_from_env("OFFICER_TOKENS")
  } else {
    config.empty_tokens()
  }

  if officers.overlaps(applicants) {
    fail settings.invalid("OFFICER_TOKENS", "has a token that's also in APPLICANT_TOKENS")
  }

  authority = findings.Authority {
    policy: policy.from_settings(),
    registry: registry.from_settings(),
  }

  request_limit = registry.limit_from_settings()
  http_config = http.Config {
    max_body: 65_536,
    calls_per_tenant: 50,         // so that one applicant can't fill the queue for the registry
    max_kept_response: 16 << 20,  // so that a repeat of the largest check still gets its reply
  }

  // Check the settings first, since opening the data may upgrade it, and that can't be undone.
  http_config.validate(host)
  with saved_state.Store = saved_state_disk.open(database),
      settings.Given = settings.give(authority),
      turns.RequestLimit = turns.Pace(request_limit),
      allowances.Allowances = allowances.Lines(request_limit) {
    cores.each(config.core_count(port), _ => {
      with Http = client.new_pool() {
        http.serve(
          host,
          port,
          http_config,
          request => sign_in(request, applicants, officers),
          http.coded_errors,
          add_routes,
          store: database.upkeep(),
        )
      }
    })
  }
}
