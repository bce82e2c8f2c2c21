// Taking turns under the registry's request limit. The HTTP client's own `max_rate` won't do: one
// deadline covers its wait for a turn and the attempt, so a late turn's attempt is cut off, and a
// healthy registry looks unreachable.
//
// One thing keeps the limit: the limiter under a short window, and allowances.stet under a long
// one. Under both, the limiter's line is where checks wait out a pause.
import rate_limit
import tasks
import web
import ./allowances { Allowance, Allowances }
import ./pause { Pause }

// No attempt starts after this long.
const max_wait = 20s

// Nobody needs a share of a window that a check can wait out.
const max_short_window = max_wait

// A caller who gets no turn is told to wait at least this long.
const min_retry_after = 20s

// A longer Retry-After is shortened to this, so that one wrong answer can't stop every check for a
// day.
const max_pause = 300s

// The highest that a limiter takes, which no server could reach.
const no_limit = rate_limit.WindowLimit { n: 0x7fff_ffff, per: 1s }

// Whom the registry is asked for.
pub type Asker = applicant(Text) | officer

type Window = short | long

pub locked port RequestLimit = Pace

pub port type Pace { window: Window, limiter: rate_limit.Limiter, pause: Pause = Pause() }

pub fn Pace.new(limit: rate_limit.WindowLimit) -> Pace {
  if limit.per <= max_short_window {
    Pace { window: :short, limiter: rate_limit.Limiter.new(limit) }
  } else {
    Pace { window: :long, limiter: rate_limit.Limiter.new(no_limit) }
  }
}

// The share is first, so that a check that's waiting for it holds nothing that others could use.
internal fn Pace.allowances_for(self, asker: Asker) -> List<Allowance> {
  match (@window, asker) {
    (:short, _) => []
    (:long, :applicant(name)) => [:share_of(name), :whole]
    (:long, :officer) => [:whole]
  }
}

// `pause` decides, and the limiter is told what's left of it whenever a check asks for a turn.
internal fn Pace.handle(edit self, request: rate_limit.Request) -> rate_limit.Response {
  pause_left = @pause.ends - Clock.monotonic()
  if pause_left > 0s { @limiter.pause(pause_left) }
  @limiter.handle(request)
}

internal fn Pace.current_pause(self) -> Pause { @pause }

internal fn Pace.pause_as_asked(edit self, length: Duration) {
  @pause.extend_as_asked(Clock.monotonic(), length)
}

internal fn Pace.back_off(edit self) { @pause.back_off(Clock.monotonic()) }

// Why a check can't have a turn, and how long its caller should wait before trying again.
pub data Holdup { is_asked_pause: Bool, retry_after: Duration }

pub fn holdup_for(asker: Asker) -> Holdup {
  pause_ends = RequestLimit.current_pause().asked_part_ends
  var ends = pause_ends
  for allowance in RequestLimit.allowances_for(asker) {
    ends = max(ends, Allowances.next_room_at(allowance))
  }

  now = Clock.monotonic()
  Holdup { is_asked_pause: now < pause_ends, retry_after: max(ends - now, min_retry_after) }
}

// Sends each attempt of one call in its own turn. Only the wait for that turn has a deadline.
pub type InTurn {
  asker: Asker,
  last_start: MonotonicTime,
  retry_after: Duration = 0s,
  pub readonly has_had_turn: Bool = false,
}

pub fn InTurn.new(asker: Asker) -> InTurn {
  InTurn { asker, last_start: Clock.monotonic() + max_wait }
}

pub InTurn is web.Http {
  fn send(edit self, url: Url, via: web.Route, request: web.Request) -> web.Http.send {
    @wait_for_turn() catch reason { return :ok(:not_sent(:no_turn(reason))) }
    @has_had_turn = true
    outcome = web.Http.send(url, via, request)
    match outcome {
      :ok(sent) => @obey(sent)
      :timed_out | :canceled | :malformed => {}  // The client reports these.
    }

    outcome
  }

  forward send_listed,
    send_public,
    count_try,
    new_call,
    read,
    write,
    finish,
    close,
    socket_headers,
    accept_socket,
    run_socket,
    receive,
    send_message,
    unsent_bytes,
    wait_until_sent,
    close_socket,
    wait_to_retry
}

// Fails as soon as it's clear that no turn will come in time.
fn InTurn.wait_for_turn(self) {
  time_left = @last_start - Clock.monotonic()
  if @retry_after >= time_left or RequestLimit.current_pause().asked_part_ends > @last_start {
    fail tasks.CancelReason.timed_out
  }

  tasks.limit_waits(time_left, () => {
    if @retry_after > 0s { _ = tasks.sleep(@retry_after) }
    allowances.spend(RequestLimit.allowances_for(@asker), @has_had_turn, @last_start, () => {
      rate_limit.wait_for_turn_from(request => RequestLimit.handle(request), @has_had_turn)
    })
  })
}

// Any Retry-After holds this call back. A registry that says it's busy holds every call back.
fn InTurn.obey(edit self, sent: web.SendResult) {
  @retry_after = min(web.retry_wait(sent), max_pause)
  if sent.status() is some(429 | 503) and @retry_after > 0s {
    RequestLimit.pause_as_asked(@retry_after)
  } else if sent.status() == 429 {
    RequestLimit.back_off()
  }
}
