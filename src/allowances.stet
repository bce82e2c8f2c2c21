// What's left of a long window's requests, in all and for each applicant. A `rate_limit.Limiter`
// won't do for these. It doesn't say when it will next have room, and of two in a row, the first
// would count a request before its wait at the second, and even if that wait failed. So a check
// holds a place in an allowance's line, and is only counted once it has its turn.
must only panic explicitly  // A panic in one of the port's methods would end the server.

import rate_limit
import tasks
import ./tally { Tally }

pub type Allowance = whole | share_of(Text)

pub locked port Allowances = Lines

// The whole allowance is `most` requests in any `span`.
pub port type Lines { most: Size, span: Duration, by_allowance: Map<Allowance, Line> = Map() }

// Each request counts for a second longer than the window, in case it's slow to arrive.
pub fn Lines.new(limit: rate_limit.WindowLimit) -> Lines {
  Lines { most: limit.n, span: limit.per + 1s }
}

// Those at the front, for whom there's room, are holding it while they wait for a turn.
type Line { sent: Tally, waiting: List<Waiter> = [] }

// A ticket names one place in a line, and is woken when that line moves.
data Waiter { ticket: tasks.Notify, is_retry: Bool }

unique type Place { allowance: Allowance, ticket: tasks.Notify }
  cleanup Allowances.leave(allowance, ticket)

// Waits for room in each allowance in turn, holds it all during `wait_for_turn`, and uses it if
// that succeeds. Fails as soon as it's clear that there will be no room by `last_start`.
pub fn spend(
  needed: [Allowance],
  is_retry: Bool,
  last_start: MonotonicTime,
  wait_for_turn: fn() fails tasks.CancelReason,
) {
  var places = List<Place>()
  for allowance in needed {
    place = Place { allowance, ticket: tasks.Notify.new() }
    Allowances.join(allowance, Waiter { ticket: place.ticket, is_retry })
    place.wait_for_room(last_start)
    places.push(place)
  }

  wait_for_turn()
  for place in places { Allowances.count(place.allowance, place.ticket) }
}

fn Place.wait_for_room(self, last_start: MonotonicTime) {
  loop {
    // The clock is read first, since until the room comes, a retry on another core may take it.
    now = Clock.monotonic()
    room_at = Allowances.room_for(@allowance, @ticket)
    if room_at <= now { return }
    if Allowances.next_room_at(@allowance) > last_start { fail tasks.CancelReason.timed_out }
    _ = @ticket.wait_until(room_at - now, () => {
      Allowances.room_for(@allowance, @ticket) != room_at
        or Allowances.next_room_at(@allowance) > last_start
    })

    if tasks.cancel_reason() is some(reason) { fail reason }
  }
}

// From when the allowance isn't used up.
pub fn Lines.next_room_at(self, allowance: Allowance) -> MonotonicTime {
  line = @by_allowance.get(allowance) else return MonotonicTime.distant_past()
  line.sent.room_at(0)
}

internal fn Lines.room_for(self, allowance: Allowance, ticket: tasks.Notify) -> MonotonicTime {
  line = @by_allowance.get(allowance) else return MonotonicTime.distant_future()
  ahead = line.waiting.find_where(waiter => waiter.ticket == ticket)
    else return MonotonicTime.distant_future()
  line.sent.room_at(ahead)
}

// A retry goes ahead of first attempts, but not of one that's already holding room.
internal fn Lines.join(edit self, allowance: Allowance, waiter: Waiter) {
  most = match allowance {
    :whole => @most
    :share_of(_) => @most.ceil_div(2)
  }

  edit line = @by_allowance.get_or_insert(allowance, Line { sent: Tally(most, @span) })
  now = Clock.monotonic()
  var at = line.waiting.size
  while waiter.is_retry
      and at > 0
      and not line.waiting[at - 1].is_retry
      and line.sent.room_at(at - 1) > now {
    at -= 1
  }

  line.waiting.insert(at, waiter)
}

internal fn Lines.count(edit self, allowance: Allowance, ticket: tasks.Notify) {
  if edit @by_allowance.get(allowance) is some(line) { line.sent.add(Clock.monotonic()) }
  @leave(allowance, ticket)
}

internal fn Lines.leave(edit self, allowance: Allowance, ticket: tasks.Notify) {
  edit line = @by_allowance.get(allowance) else return
  line.waiting.retain(waiter => waiter.ticket != ticket)
  for waiter in line.waiting { waiter.ticket.wake_all() }
}
