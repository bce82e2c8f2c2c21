# Reviews

## 2027-01-07, after `cut_to_fit`
No bug was found.

### What was tried
All of it went through the built server, with a stand-in registry.
- **The numbers.** 700 generated sites were compared with a separately written image sum: one boundary, strips, half strips, wedges, rectangles and all three triangles, rotated, at large coordinates, and with a neighbor on a boundary. About 40 of the open sites had schedules. Drawdowns agreed to eight digits, and every count of days agreed exactly.
- **Cutting.** Each of the 579 sites that were over the limit was cut. The proposal that it showed got the same neighbors when sent again, and was `over_limit` at 1 m³/day more.
- **Odd input.** The ends of the ranges, -0, tiny rates and durations, nearly parallel boundaries, repeated and unknown fields, and bad settings.
- **The registry.** About 45 odd answers, including bad UTF-8, repeated keys, deep nesting, cut-off and dripping bodies, and wild `Retry-After`s. With 150 checks at once and a flaky registry, it never got over 5 requests in a second.
- **Callers.** Strangers, another's check, cursor and key, 30 requests at once under one key, and paging through checks of 10,000 neighbors.
- **The data.** Six kills while 12 callers wrote, and then a restart with other terms: all 740 checks read and repeated the same, and none was stored twice. A second server on the same folder doesn't start, and nor does one whose table or journal is cut short.

### For the owner to decide
These follow README.md or NOTES.md, but could hurt someone. Unless they say otherwise, they use the radius of 1000 m and the limit of 2 m, README's wells W-17 and W-23, transmissivity 250, storage 0.001, and 2500 m³/day for 100 days.

1. **A steady proposal can be cut to a rate that still harms a neighbor.** With transmissivity 20 and storage 0.1, 2500 for 14 days is cut to 1908, and is `within_limit`. The same pumping as a schedule is `over_limit`, with W-17 down 2.99 m on day 22. The ticket asks for this, but the cut rate goes on the permit, and the applicant chooses the form. Should a steady proposal be judged after its pump stops too?
2. **A well on the wrong grid passes.** At (500000, 4000000) it's `within_limit` with no neighbors, though every well that the registry sent was 4,000 km away. And a neighbor whose unknown place is written as (-9999, -9999) is dropped without a word. Should a well that's far outside the radius that was asked for fail the check, or send it to review?
3. **The applicant's word decides the verdict.** At 727 with a barrier through (300, 0) at bearing 0, W-17 falls 3.25 m. With that barrier left out, or called a river, the check is `within_limit`. So is 2500 with the transmissivity given as 2500.
4. **A registry failure under any name but `error` passes.** A 200 with `{"total":0,"wells":[],"errors":["db down"]}` is `within_limit`. Can the real registry answer like that?
5. **A cut check isn't always `within_limit`,** though the ticket says that it is. With a river through (300, 0) it's cut to 1953 and `needs_review`, and W-17 would fall 5.37 m without the river. This is NOTES.md's open question.
6. **An ordinary schedule in a closed basin is refused.** In a square of barriers 2 km across, with storage 0.1, 30 cycles of 120 days at 100 and 245 at 0 take 1.4 s with two neighbors, and are `schedule_too_large` with three. README's examples of what fits don't suggest that.
7. **One `Retry-After: 86400` from the registry stops every check for a day,** even once it's healthy. Callers are told that too many checks are waiting, and to try again in 20 s.
8. **A batch of large checks can run out of time.** On four cores, one applicant sent 50 cut schedules that take 5 s each. About half got 503 `unavailable`, which README.md doesn't list, at the 60 s limit. Another applicant's checks still went through. A repeat under an `Idempotency-Key` is worked out again in full, so retries add to that load.
