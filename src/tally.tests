type Most = Int where 1 <= it <= 5
type Ahead = Int where 0 <= it <= 6

test "there's room exactly when the recent requests and those ahead are under the limit" (
  most: Most,
  ahead: Ahead,
  gaps: List<u8>,
) {
  var tally = Tally(most, 200ms), now = Clock.monotonic(), added = List<MonotonicTime>()
  for gap_ms in gaps {
    now += Duration.from_ms(gap_ms)
    recent = added.count(at => now - at < 200ms)
    expect (tally.room_at(ahead) <= now) == (recent + ahead < most)
    tally.add(now)
    added.push(now)
  }
}
