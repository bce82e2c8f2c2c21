# Reviews

## 2027-01-07, after `cut_to_fit`
No bug was found.

### What was tried
All of it went through the built server, with a stand-in registry.
- **The numbers.** 700 generated sites were compared with a separately written image sum: one boundary, strips, half strips, wedges, rectangles and all three triangles, rotated, at large coordinates, and with a neighbor on a boundary. About 40 of the open sites had schedules. Drawdowns agreed to eight digits, and every count of days agreed exactly.
- **Cutting.** Each of the 579 sites that were over the limit was cut. The proposal that it showed got the same neighbors when sent again, and was `over_limit` at 1 m³/day more.
- **Odd input.** The ends of the ranges, -0, tiny rates and durations, nearly parallel boundaries, repeated and unknown fields, and bad settings.
- **The registry.** About 45 odd answers, including bad UTF-8, repeated keys, deep nesting, cut-off and dripping bodies, and wild `Retry-After`s. With 150 checks at once and a flaky registry, it never got over 5 requests in a second.
- **Callers.** Strangers, another's check, cursor and key, 30 requests at once under one key, and paging through checks of 10,000 neighbors.
- **The data.** Six kills while 12 callers wrote, and then a restart with other terms: all 740 checks read and repeated the same, and none was stored twice. A second server on the same folder doesn't start, and nor does one whose table or journal is cut short.

### For the owner to decide
These follow README.md or NOTES.md, but could hurt someone. Unless they say otherwise, they use the radius of 1000 m and the limit of 2 m, README's wells W-17 and W-23, transmissivity 250, storage 0.001, and 2500 m³/day for 100 days.

1. **A steady proposal can be cut to a rate that still harms a neighbor.** With transmissivity 20 and storage 0.1, 2500 for 14 days is cut to 1908, and is `within_limit`. The same pumping as a schedule is `over_limit`, with W-17 down 2.99 m on day 22. The ticket asks for this, but the cut rate goes on the permit, and the applicant chooses the form. Should a steady proposal be judged after its pump stops too?
2. **A well on the wrong grid passes.** At (500000, 4000000) it's `within_limit` with no neighbors, though every well that the registry sent was 4,000 km away. And a neighbor whose unknown place is written as (-9999, -9999) is dropped without a word. Should a well that's far outside the radius that was asked for fail the check, or send it to review?
3. **The applicant's word decides the verdict.** At 727 with a barrier through (300, 0) at bearing 0, W-17 falls 3.25 m. With that barrier left out, or called a river, the check is `within_limit`. So is 2500 with the transmissivity given as 2500.
4. **A registry failure under any name but `error` passes.** A 200 with `{"total":0,"wells":[],"errors":["db down"]}` is `within_limit`. Can the real registry answer like that?
5. **A cut check isn't always `within_limit`,** though the ticket says that it is. With a river through (300, 0) it's cut to 1953 and `needs_review`, and W-17 would fall 5.37 m without the river. This is NOTES.md's open question.
6. **An ordinary schedule in a closed basin is refused.** In a square of barriers 2 km across, with storage 0.1, 30 cycles of 120 days at 100 and 245 at 0 take 1.4 s with two neighbors, and are `schedule_too_large` with three. README's examples of what fits don't suggest that.
7. **One `Retry-After: 86400` from the registry stops every check for a day,** even once it's healthy. Callers are told that too many checks are waiting, and to try again in 20 s.
8. **A batch of large checks can run out of time.** On four cores, one applicant sent 50 cut schedules that take 5 s each. About half got 503 `unavailable`, which README.md doesn't list, at the 60 s limit. Another applicant's checks still went through. A repeat under an `Idempotency-Key` is worked out again in full, so retries add to that load.

## 2027-01-07, a second look
No bug was found. This review looked where the one above didn't, again through the built server.

### What was tried
- **Schedules in closed basins.** 240 generated rectangles and triangles, with barriers, rivers or both, and neighbors on an edge and in a corner. 16 were `schedule_too_large`. The other 224 were compared with a model that uses Fourier modes in place of the shortcut for a settled basin. Peaks agreed to 2e-9 m for each meter, and every worst day and count of days agreed exactly. The 93 that were over the limit were cut to the model's rate.
- **Upgrades.** Three earlier versions were built, and their data was opened after a kill, both one version at a time and directly. Every check read and repeated byte for byte. An earlier version won't start on today's data, and leaves it whole.
- **The registry's connection.** Chunks, 1xx replies, gzip, no length, a stray second response on a kept connection, and a `REGISTRY_URL` with a path or a query. 3,000 checks from 40 callers, each with its own answer and some timing out, all got their own neighbors. A limit of 200 in 2 s held.
- **The quota and the largest answers.** Of 10,040 checks from 30 callers, exactly 10,000 were stored, and paged newest first. 80 checks at once, with answers of 8 MB, were all stored within 512 MB of memory.
- **Interruptions.** A caller who hung up and retried got one check. A stop during 30 long checks gave 504 `unsure`, and their retries stored each once. When its files couldn't grow, it gave 507 `full` and kept every check that it had acknowledged. A data folder behind a link works.
- **Odd token lists, keys and queries,** and a limit of 0 m.

### For the owner to decide
These go on from the list above, and use its site unless they say otherwise.

9. **One applicant can shut out everyone for the whole of `REGISTRY_WINDOW`.** At 300 requests in `1m`, one applicant's 300 checks, sent one at a time, left another with `registry_busy` until the minute was nearly over. At 18,000 in `1h`, repeats of one check under one `Idempotency-Key` used up the hour in 14 s, and an officer was refused too. `Retry-After` still says 20. Both limits are five a second, and NOTES.md only warns of 20 s, at under three. A restart lets checks through at once, which goes over the registry's limit. Should each applicant have a share?
10. **A schedule can pass while the water is still falling.** With transmissivity 5, storage 0.2 and a neighbor at (1000, 0), 3,650 days at 2000 are cut to 1214, and are `within_limit`, with the worst day on the last that's judged. The neighbor goes on to fall 2.58 m, on day 12,035. Should a peak on the last judged day go to review?
11. **A pump that runs for part of each day can't be described.** 100 days at 727 pass, with W-17 down 1.998 m. The same water, drawn in eight hours a day, lowers W-17 by 3.19 m (worked out separately), and is over the limit on the first day. Does a permit's rate also limit the rate within a day?
12. **A well just outside the radius isn't mentioned, however far it falls.** After 3,650 days at 2500, a lone neighbor at (999, 0) falls 6.07 m and is flagged. At (1001, 0) it would fall as far, but the check is `within_limit` with no neighbors. Should a check warn when the drawdown at the radius is over the limit?
13. **A neighbor a centimeter beyond a barrier gets no review.** At 500, with a barrier through (100.01, 0) at bearing 0, W-17 falls 2.75 m and is flagged. With it through (99.99, 0), W-17 gets 0 and the check is `within_limit`. Unlike in 3, this takes only an honest error in a survey.
14. **A well that's already registered is its own neighbor.** If the registry also lists a well at (0, 0), as it would for a renewal, 700 is `over_limit` on that well alone, and 2500 is cut to 279 instead of 727. Will renewals be checked here?
15. **A short schedule in an open valley is refused.** Between barriers 900 m apart, with transmissivity 1000 and storage 0.0001, 14 days at 100 are `schedule_too_large` with eight neighbors. The steady form is answered at once, which steers applicants to the form in 1.

Smaller things:
- README.md says that the largest check takes 5 to 12 s. A contrived one, with 10,000 neighbors at the tip of a wedge of 180°/4999, took 30 s. With `cut_to_fit` it got 503 `unavailable` at 60 s, and stored nothing.
- Neither README.md nor NOTES.md says that a request over 64 KiB gets 413. 600 periods with 17-digit rates fit when they're indented by four spaces, but not by eight.
- When the data folder was swapped for an older copy while the server ran, one more check got 201 and went into the folder that had been moved away. Later ones got 503. So stop the server before a restore.

## Since those reviews
The owner has decided gaps 1, 5, 6, 7, 9 and 15, and the repeats in gap 8. README.md and NOTES.md have today's rules for them.
