// Taking turns under the registry's request limit. The HTTP client's own `max_rate` won't do: one
// deadline covers its wait for a turn and the attempt, so a late turn's attempt is cut off, and a
// healthy registry looks unreachable.
import rate_limit
import tasks
import web
import ./allowances { Allowance, Allowances }

// No attempt starts after this long.
const max_wait = 20s

// A longer Retry-After is cut to this, so that one wrong answer can't stop every check for a day.
const max_pause = 300s

pub locked port RequestLimit = Pace

// A window is long if a check can't wait it out.
pub port type Pace {
  limiter: rate_limit.Limiter,
  is_long_window: Bool,
  asked_pause_ends: MonotonicTime = MonotonicTime.distant_past(),
}

pub fn Pace.new(limit: rate_limit.WindowLimit) -> Pace {
  if limit.per <= max_wait {
    return Pace { limiter: rate_limit.Limiter.new(limit), is_long_window: false }
  }

  // The allowances come first and have the margin, so the limiter should have room when they do.
  exact_limit = rate_limit.WindowLimit { ..limit, exact: 4096 }
  Pace { limiter: rate_limit.Limiter.new(exact_limit, margin: 0s), is_long_window: true }
}

// Each request counts for a second longer than the window, in case it's slow to arrive.
pub fn allowances_under(limit: rate_limit.WindowLimit) -> allowances.Lines {
  allowances.Lines(limit.n, limit.per + 1s)
}

// The share is first, so that a check that's waiting for it holds nothing that others could use.
internal fn Pace.allowances_for(self, applicant: Text?) -> List<Allowance> {
  if not @is_long_window { return [] }
  if applicant is some(name) { [:share_of(name), :whole] } else { [:whole] }
}

internal fn Pace.handle(edit self, request: rate_limit.Request) -> rate_limit.Response {
  @limiter.handle(request)
}

internal fn Pace.back_off(edit self) { @limiter.pause(1s) }

internal fn Pace.pause_as_asked(edit self, pause: Duration) {
  @limiter.pause(pause)
  @asked_pause_ends = max(@asked_pause_ends, Clock.monotonic() + pause)
}

internal fn Pace.pause_ends(self) -> MonotonicTime { @asked_pause_ends }

// Why a check can't have a turn, and how long its caller should wait before trying again.
pub data Holdup { is_asked_pause: Bool, retry_after: Duration }

pub fn holdup_for(applicant: Text?) -> Holdup {
  pause_ends = RequestLimit.pause_ends()
  var ends = pause_ends
  for allowance in RequestLimit.allowances_for(applicant) {
    ends = max(ends, Allowances.next_room_at(allowance))
  }

  now = Clock.monotonic()
  Holdup { is_asked_pause: now < pause_ends, retry_after: max(ends - now, max_wait) }
}

// Sends each attempt of one call in its own turn. Only the wait for that turn has a deadline.
pub type InTurn {
  applicant: Text?,  // whose share the attempts come out of, if anyone's
  last_start: MonotonicTime,
  retry_after: Duration = 0s,
  pub readonly has_had_turn: Bool = false,
}

pub fn InTurn.new(applicant: Text?) -> InTurn {
  InTurn { applicant, last_start: Clock.monotonic() + max_wait }
}

pub InTurn is web.Http {
  fn send(edit self, url: Url, via: web.Route, request: web.Request) -> web.Http.send {
    @wait_for_turn() catch reason { return :ok(:not_sent(:no_turn(reason))) }
    @has_had_turn = true
    outcome = web.Http.send(url, via, request)
    match outcome {
      :ok(sent) => @obey(sent)
      :timed_out | :canceled | :malformed => {}  // The client reports these.
    }

    outcome
  }

  forward send_listed,
    send_public,
    count_try,
    new_call,
    read,
    write,
    finish,
    close,
    socket_headers,
    accept_socket,
    run_socket,
    receive,
    send_message,
    unsent_bytes,
    wait_until_sent,
    close_socket,
    wait_to_retry
}

// Fails as soon as it's clear that no turn will come in time.
fn InTurn.wait_for_turn(self) {
  time_left = @last_start - Clock.monotonic()
  if @retry_after >= time_left or RequestLimit.pause_ends() > @last_start {
    fail tasks.CancelReason.timed_out
  }

  tasks.limit_waits(time_left, () => {
    if @retry_after > 0s { _ = tasks.sleep(@retry_after) }
    allowances.spend(RequestLimit.allowances_for(@applicant), @has_had_turn, @last_start, () => {
      rate_limit.wait_for_turn_from(request => RequestLimit.handle(request), @has_had_turn)
    })
  })
}

// Any Retry-After holds this call back. A registry that says it's busy holds every call back.
fn InTurn.obey(edit self, sent: web.SendResult) {
  @retry_after = min(web.retry_wait(sent), max_pause)
  if sent.status() is some(429 | 503) and @retry_after > 0s {
    RequestLimit.pause_as_asked(@retry_after)
  } else if sent.status() == 429 {
    RequestLimit.back_off()
  }
}
