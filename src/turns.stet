// Taking turns under the registry's request limit. The HTTP client's own `max_rate` won't do: one
// deadline covers its wait for a turn and the attempt, so a late turn's attempt is cut off, and a
// healthy registry looks unreachable.
import rate_limit
import tasks
import web
import ./shares
import ./tally { Tally }

pub locked port RequestLimit = rate_limit.Limiter

// No attempt starts after this long.
pub const max_wait = 20s

const max_pause = 24h

// Under a long window, the limiter counts each request for this much longer, in case it's slow to
// arrive. A share does the same.
const margin = 1s

// Returns none for a window that's short enough for any check to wait out.
pub fn share_of(limit: rate_limit.WindowLimit) -> Tally? {
  if limit.per <= max_wait { return none }
  Tally(limit.n.ceil_div(2), limit.per + margin)
}

// Sends each attempt of one call in its own turn. Only the wait for that turn has a deadline.
pub type InTurn {
  applicant: Text?,  // whose share the attempts come out of, if anyone's
  last_start: MonotonicTime,
  retry_after: Duration = 0s,
  pub readonly has_had_turn: Bool = false,
}

pub fn InTurn.new(applicant: Text?) -> InTurn {
  InTurn { applicant, last_start: Clock.monotonic() + max_wait }
}

pub InTurn is web.Http {
  fn send(edit self, url: Url, via: web.Route, request: web.Request) -> web.Http.send {
    @wait_for_turn() catch reason { return :ok(:not_sent(:no_turn(reason))) }
    @has_had_turn = true
    outcome = web.Http.send(url, via, request)
    match outcome {
      :ok(sent) => @obey(sent)
      :timed_out | :canceled | :malformed => {}  // The client reports these.
    }

    outcome
  }

  forward send_listed,
    send_public,
    count_try,
    new_call,
    read,
    write,
    finish,
    close,
    socket_headers,
    accept_socket,
    run_socket,
    receive,
    send_message,
    unsent_bytes,
    wait_until_sent,
    close_socket,
    wait_to_retry
}

// Fails as soon as it's clear that no turn will come in time.
fn InTurn.wait_for_turn(self) {
  time_left = @last_start - Clock.monotonic()
  if @retry_after >= time_left { fail tasks.CancelReason.timed_out }
  tasks.limit_waits(time_left, () => {
    if @retry_after > 0s { _ = tasks.sleep(@retry_after) }
    shares.within_share(@applicant, @has_had_turn, @last_start, () => {
      rate_limit.wait_for_turn(RequestLimit, is_follow_up: @has_had_turn)
    })
  })
}

// Any Retry-After holds this call back. A registry that says it's busy holds every call back.
fn InTurn.obey(edit self, sent: web.SendResult) {
  @retry_after = min(web.retry_wait(sent), max_pause)
  if sent.status() is some(429 | 503) and @retry_after > 0s {
    RequestLimit.pause(@retry_after)
  } else if sent.status() == 429 {
    RequestLimit.pause(1s)
  }
}
