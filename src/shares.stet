// Each applicant's share of the registry's requests. A second `rate_limit.Limiter` won't do: it
// would count a request before its wait under the whole limit, and even if that wait failed. So a
// check holds a place in its applicant's line, and is only counted once it has its turn.
must only panic explicitly  // A panic in one of the port's methods would end the server.

import tasks
import ./tally { Tally }

pub locked port Shares = Lines

// `unused_share` is none if nobody is held to one.
pub port type Lines { unused_share: Tally?, by_applicant: Map<Text, Line> = Map() }

pub fn Lines.new(unused_share: Tally?) -> Lines { Lines { unused_share } }

// Those at the front, for whom the share has room, are waiting under the whole limit.
type Line { sent: Tally, waiting: List<Waiter> = [] }

// A ticket names one place in a line, and is woken when that line moves.
data Waiter { ticket: tasks.Notify, is_retry: Bool }

unique type Place { applicant: Text, ticket: tasks.Notify } cleanup Shares.leave(applicant, ticket)

// Waits for room in the applicant's share, holds that room during `wait_for_turn`, and uses it if
// that succeeds. Fails as soon as it's clear that there will be no room by `last_start`.
pub fn within_share(
  holder: Text?,
  is_retry: Bool,
  last_start: MonotonicTime,
  wait_for_turn: fn() fails tasks.CancelReason,
) {
  applicant = holder else return wait_for_turn()
  place = Place { applicant, ticket: tasks.Notify.new() }
  if not Shares.join(applicant, Waiter { ticket: place.ticket, is_retry }) {
    return wait_for_turn()
  }

  loop {
    // The clock is read first, since until the room comes, a retry on another core may take it.
    now = Clock.monotonic()
    room_at = Shares.room_for(applicant, place.ticket)
    if room_at <= now { break }
    if Shares.next_room_at(applicant) > last_start { fail tasks.CancelReason.timed_out }
    _ = place.ticket.wait_until(room_at - now, () => {
      Shares.room_for(applicant, place.ticket) != room_at
        or Shares.next_room_at(applicant) > last_start
    })

    if tasks.cancel_reason() is some(reason) { fail reason }
  }

  wait_for_turn()
  Shares.count(applicant, place.ticket)
}

// From when the applicant's share isn't used up.
pub fn Lines.next_room_at(self, applicant: Str) -> MonotonicTime {
  line = @by_applicant.get(applicant) else return MonotonicTime.distant_past()
  line.sent.room_at(0)
}

internal fn Lines.room_for(self, applicant: Str, ticket: tasks.Notify) -> MonotonicTime {
  line = @by_applicant.get(applicant) else return MonotonicTime.distant_future()
  ahead = line.waiting.find_where(waiter => waiter.ticket == ticket)
    else return MonotonicTime.distant_future()
  line.sent.room_at(ahead)
}

// A retry goes ahead of first attempts, but not of one that's already holding room. Returns false
// if there are no shares, and so no line to join.
internal fn Lines.join(edit self, applicant: Str, waiter: Waiter) -> Bool {
  sent = @unused_share else return false
  edit line = @by_applicant.get_or_insert(applicant, Line { sent })
  now = Clock.monotonic()
  var at = line.waiting.size
  while waiter.is_retry
      and at > 0
      and not line.waiting[at - 1].is_retry
      and line.sent.room_at(at - 1) > now {
    at -= 1
  }

  line.waiting.insert(at, waiter)
  true
}

internal fn Lines.count(edit self, applicant: Str, ticket: tasks.Notify) {
  if edit @by_applicant.get(applicant) is some(line) { line.sent.add(Clock.monotonic()) }
  @leave(applicant, ticket)
}

internal fn Lines.leave(edit self, applicant: Str, ticket: tasks.Notify) {
  edit line = @by_applicant.get(applicant) else return
  line.waiting.retain(waiter => waiter.ticket != ticket)
  for waiter in line.waiting { waiter.ticket.wake_all() }
}
