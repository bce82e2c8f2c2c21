// The latest requests under a limit, which tell when it will next have room.
must only panic explicitly  // It runs under a lock, where a panic would end the server.

// The limit is `most` requests in any `span`, so only that many times are kept, oldest first.
pub type Tally { most: Size, span: Duration, times: Deque<MonotonicTime> = Deque() }

pub fn Tally.new(most: Size, span: Duration) -> Tally { Tally { most, span } }

pub fn Tally.add(edit self, now: MonotonicTime) {
  @times.push_back(now)
  if @times.size > @most { @times.pop_front() }
}

// From when there's room for a request, as well as for `ahead` others that haven't been added yet.
pub fn Tally.room_at(self, ahead: Size) -> MonotonicTime {
  if ahead >= @most { return MonotonicTime.distant_future() }
  in_the_way = @times.get(@times.size + ahead - @most) else return MonotonicTime.distant_past()
  in_the_way + @span
}
