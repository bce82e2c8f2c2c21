// The settings that the server starts with. Its other scenes are in scenes/, a file for each topic.
import json
import server/scenarios { Peers, checkpoint, kill, start }
import ./scenes/fake_registry { FakeRegistry }
import ./scenes/rig { token_of, with_server }

with scenarios, Peers = FakeRegistry {}

test "the server doesn't start without a radius and a limit that it can use" {
  terms: [Str] = each(
    ["RADIUS_M=", "DRAWDOWN_LIMIT_M=2"],
    ["RADIUS_M=0", "DRAWDOWN_LIMIT_M=2"],
    ["RADIUS_M=1000", "DRAWDOWN_LIMIT_M="],
    ["RADIUS_M=1000", "DRAWDOWN_LIMIT_M=NaN"],
  )

  with_server(() => {
    kill()
    since = checkpoint()
    start(terms.map(term => copy term))
    expect since.exit_codes() == [2]
  })
}

test "the server doesn't start if a token is in both lists, and its message leaves that out" {
  token = token_of("same")
  applicants = each(
    "ann:{token}",
    "bo:{token_of("bo")},olga:{token}",
    json.object().put(token, "ann").finish(),
  )
  officers = each("olga:{token}", "otto:{token_of("otto")},olga:{token}")
  with_server(() => {
    kill()
    since = checkpoint()
    start(["APPLICANT_TOKENS={applicants}", "OFFICER_TOKENS={officers}"])
    expect since.exit_codes() == [2]
    expect since.log_lines()
      .any(it => it.contains("APPLICANT_TOKENS") and it.contains("OFFICER_TOKENS"))
    expect not since.was_logged(token) and not since.output().contains(token)
  })
}
