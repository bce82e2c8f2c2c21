# Neighbor Interference Check

Before a water authority permits a new well, it has to know how far the pumping will lower the water in the neighbors' wells. That fall is called drawdown, and this HTTP service predicts it.

An applicant submits a proposed well. The service gets the neighbors from the authority's registry, works out the drawdown at each, flags those that are over the limit, and gives a verdict. It uses Theis's solution, with image wells for barriers and rivers. Every check is stored with the registry response that it used, for the authority's officers to read.

## Try it
Build the service, and start it beside a stand-in registry that always answers with demo/wells:

    stet build
    python3 -m http.server 9000 --bind 127.0.0.1 --directory demo &
    REGISTRY_URL=http://127.0.0.1:9000 RADIUS_M=1000 DRAWDOWN_LIMIT_M=2 \
      APPLICANT_TOKENS=ann:[REDACTED] tmp/main &
    sleep 2

Then check a well that has a river 300 m to its east:

    curl 127.0.0.1:8080/checks -H 'Authorization: Bearer [REDACTED]' --json '{
      "well": {"x": 0, "y": 0}, "rate_m3_per_day": 2500, "duration_days": 100,
      "transmissivity_m2_per_day": 250, "storage": 0.001,
      "boundaries": [{"kind": "recharge", "through": {"x": 300, "y": 0}, "bearing_deg": 0}]}'

The `verdict` is `over_limit`. W-17 falls 2.56 m and is flagged, W-23 falls 1.07 m, and W-40 is outside the radius. When you've tried the examples below too, `kill %1 %2` stops both servers.

Places are in meters east (`x`) and north (`y`) on the registry's grid. A boundary is a `barrier` or a `recharge` river, and is an endless line through a point, at a bearing clockwise from north. Each two boundaries have to be parallel with the well between them, or meet at 180°/n, or at 90°/n if their kinds differ. That allows corners, strips, rectangles and some triangles. Any other layout is refused, with the reason.

## The verdict
| `verdict` | When it's given |
|-|-|
| `over_limit` | A neighbor is flagged, because its `drawdown_m` is over the limit. Equal isn't over. |
| `needs_review` | No neighbor is flagged, but one of the two figures below is over the limit for some neighbor. |
| `within_limit` | None of these figures is over the limit. |

- The service can't tell which boundaries are real. So every neighbor also gets `drawdown_without_boundaries_m`, which is its drawdown for the same proposal with none. A true river that keeps a neighbor under the limit gets `needs_review` too.
- A steady proposal's `drawdown_m` is taken as the pump stops, but the water may go on falling. So its neighbors also get `later_drawdown_without_boundaries_m`, which is the largest drawdown with no boundaries 1, 2 and so on up to 3,650 days later. A schedule's figures already cover those days, so it has no such field.

A neighbor beyond a boundary has `is_beyond_boundary`, gets a `drawdown_m` of 0 and is never flagged, but it still gets those figures.

## Schedules
In place of `rate_m3_per_day` and `duration_days`, you can send a `schedule` of 1 to 600 periods. Each has a whole number of `days` and a rate, which is 0 for a rest. The list runs `cycles` times, from 1 (the default) to 100, for at most 36,500 days in all, and then the pump stays off. These are ten irrigation seasons:

    curl 127.0.0.1:8080/checks -H 'Authorization: Bearer [REDACTED]' --json '{
      "well": {"x": 0, "y": 0}, "transmissivity_m2_per_day": 250, "storage": 0.1, "cycles": 10,
      "schedule": [{"days": 120, "rate_m3_per_day": 1400}, {"days": 245, "rate_m3_per_day": 0}]}'

One season would pass, but ten are `over_limit`. W-17 falls 2.26 m on day 3405, and is over the limit on 367 days, the first being day 484.

Day 0 is the start. The end of every day is judged, from then until 3,650 days after the last day of pumping. With no pumping, only day 0 is.

| A neighbor's | Is |
|-|-|
| `drawdown_m` | Its largest drawdown on any judged day |
| `worst_day` | The first day that comes within 0.000001 m of that |
| `days_over_limit` | How many judged days are over the limit |
| `first_day_over_limit` | The first of them, left out if there's none |
| `drawdown_without_boundaries_m` | Its largest drawdown with no boundaries, on whichever judged day that falls |

## Cutting a proposal to fit
Add `"cut_to_fit": true`, and a proposal that would be `over_limit` is checked at the largest whole number of m³/day that flags no neighbor, which may be 0:

    curl 127.0.0.1:8080/checks -H 'Authorization: Bearer [REDACTED]' --json '{
      "well": {"x": 0, "y": 0}, "rate_m3_per_day": 2500, "duration_days": 100,
      "transmissivity_m2_per_day": 250, "storage": 0.001, "cut_to_fit": true}'

The `verdict` is `within_limit`, the `proposal` has a rate of 727, and W-17 falls 1.998 m. The check and its summary have a `cut_from_m3_per_day` of 2500. Only the cut check is stored, and it takes about twice as long to make.

- In a schedule, the highest rate is the one that's cut so, and that `cut_from_m3_per_day` gives. The others are cut in the same proportion, without rounding, so 400 and 1600 may become 274.75 and 1099.
- A proposal that wouldn't be `over_limit` is checked as sent, and has no `cut_from_m3_per_day`. One that would be refused gets the same refusal.
- A cut check gets its verdict as any other does, so it may need review. The first example is cut to 1953 and does, since that rate only passes because of the river.

## Limits
An officer has to know these before relying on a check.

**A check can pass and still harm someone.**
- The pumping, the aquifer's numbers and the boundaries are taken on the applicant's word. A review catches a boundary that's made up, but not a real barrier that's left out, moved or called a river. Such a barrier can make the true drawdown larger than any of the figures.
- A well just outside the radius isn't mentioned, however far it falls. Nor is one that's registered with a false place far away. If the proposal and the registry are on different grids, that's every well, and the check is `within_limit` with no neighbors.
- A neighbor just beyond a barrier gets 0, even by a centimeter, though just inside it the drawdown is about double that with no barrier.
- A steady proposal is flagged and cut by the drawdown as its pump stops, and a later peak only sends it to review. With transmissivity 20 and storage 0.1, 14 days at 1500 m³/day leave W-17 1.57 m down, but it goes on falling to 2.35 m on day 22.
- That later peak is worked out with no boundaries. A barrier can make it larger, so a steady proposal beside one can be `within_limit` and still harm a neighbor. A schedule of one period finds that fall, and with `cut_to_fit`, the rate that passes.
- A rate is a day's average, and nothing is judged within a day. The same water, drawn in a few hours, lowers a near neighbor further.
- Nothing is judged past 3,650 days after the pumping. If a schedule's worst day is the last that's judged, the water may go on falling.
- A check that was stored before `drawdown_without_boundaries_m` or its `later_` figure was added doesn't have it, and keeps its verdict. Before you rely on its `within_limit`, submit its proposal again.

**A sound proposal can be flagged or refused.**
- A well that's already registered is its own neighbor, so a renewal can be flagged or cut for the drawdown in that well alone.
- A check that's too much work is refused, and never answered from fewer days, images or neighbors. NOTES.md gives the bounds. A hundred years at one rate fit with about 2,800 neighbors and no boundaries.
- A narrow basin fits few neighbors. With transmissivity 250 and storage 0.1, thirty seasons in a closed basin 2 km across fit with about 120, but in one of 100 m by 3 km, only with nine.

**The service has limits of its own.**
- A request over 64 KiB gets 413 `too_large`.
- A check that isn't done in 60 s gets 503 `unavailable`. The largest checks in the tests take 5 to 12 seconds, or twice that if they're cut. That isn't a bound: an odd layout or a busy server can take longer.
- The registry's request limit, the applicants' shares of it and a pause are for each run of the server, and start again at a restart. So after a restart, the registry can be asked more often than it allows in that window.
- Stop the server before restoring its data, or a check that it has just accepted can be lost.

## Routes
| Route | Reply |
|-|-|
| `POST /checks` | The new check, with its `id`, its `verdict`, its inputs, its `registry_response` and its `neighbors` |
| `GET /checks/:id` | The same, later |
| `GET /checks/:id/registry-response` | The registry's body, byte for byte, for an officer. An applicant gets 403 for their own check, and 404 for any other |
| `GET /checks?limit=50&from=NEXT` | A page of 1 to 100 summaries, newest first, and `next` |
| `GET /healthz` | 200, with no token |

Send an `Idempotency-Key` to retry safely. A repeat of a stored check gets its first reply at once, without asking the registry.

A check that fails stores nothing. It gets 400 for a bad field, 422 `unsupported_boundaries`, `too_many_images` or `schedule_too_large`, 502 `registry_unreachable` or `registry_garbage`, or 503 `registry_busy`. That last one has a `Retry-After` of at least 20 s, and long enough for a used-up share or limit, or a pause that the registry asked for, to end. The registry's own `Retry-After` is obeyed for 300 s at most.

## Settings
| Variable | Meaning |
|-|-|
| `REGISTRY_URL` | The registry, whose API is in NOTES.md. It's required. |
| `RADIUS_M`, `DRAWDOWN_LIMIT_M` | How far to look for neighbors, and the drawdown that's allowed. Both are required, and an applicant can't choose them. |
| `APPLICANT_TOKENS` | `name:token` pairs, with commas between. Each applicant sees their own checks. It's required. |
| `OFFICER_TOKENS` | The same, for officers, who see every check. If a token is in both lists, the service doesn't start. |
| `REGISTRY_TOKEN` | A bearer token for the registry. |
| `REGISTRY_MAX_REQUESTS`, `REGISTRY_WINDOW` | The registry's request limit, by default `5` in any `1s`. |
| `HOST`, `PORT`, `DATA` | Where to listen and keep the data, by default `127.0.0.1`, `8080` and the folder `data`. |

Where `REGISTRY_WINDOW` is over 20 s, the requests for one applicant, retries included, are at most half of `REGISTRY_MAX_REQUESTS`, rounded up, in any window. Past that share, their checks wait up to 20 s for a turn or get `registry_busy`, and take nothing from others. Two applicants together can still use it all. Officers are bound only by the whole limit.

## What's proved, and what's only tested
`stet prove` proves the following for every input. The proofs cover calls that don't panic, and take Stet's store and HTTP client on trust.
- **The neighbors** are exactly the wells in the registry's answer that are within the radius, to a millimeter. Nothing is stored unless the registry answered with 200, and with as many wells as its `total`.
- **A drawdown** is Theis's sum at the neighbor's own place, over the real well and the images that were found, unless the neighbor is beyond a boundary or one of the two shortcuts below is taken. Each image is a reflection in the submitted boundaries, and its sign is the product of theirs. Zero pumping gives zero drawdown, and none is negative.
- **A neighbor is flagged** exactly when its drawdown is over the limit, and the verdict follows the table above. A new check is `within_limit` only if the same proposal with no boundaries would have no flags either.
- **A schedule's figures** are taken from every judged day. The same daily rates get the same figures however they're split into periods and cycles, within the 36,500 days.
- **A proposal is cut** exactly when it asks to be and would have a flagged neighbor. The cut check has none, differs from what was sent only in its rates, and has the figures of an ordinary check at those rates.
- **A stored check** has the proposal that was sent or cut, the authority's terms, the prediction for those, and the registry response that it names. It's never changed or removed. Only its applicant or an officer can read it, and only an officer can read the response.

A few rules are checked on every call instead: that inputs are in range, that sums are finite, that a cut raises no rate, that a check belongs to whoever sent it, and the quota.

The rest is only tested, by `stet test --scripts`:
- **The numbers** are compared with a plain model at generated sites, and with known solutions. That covers the values of Theis's well function, the geometry, that every image is found once, that a steady check's later drawdown is on its worst day, and that a cut rate is the largest that passes. It also covers the shortcuts, which are for a closed basin that has settled and for a schedule that's too much work to sum day by day.
- **The registry** is played by fakes. They test what it's asked, which answers are garbage, its request limit, the shares and pauses.
- **The service** is run whole, with crashes and crowds. That covers sign-in, settings, JSON, refusals and that good checks are accepted, repeated requests, that no reply tells an applicant about another's checks, and that an earlier version's checks read as they did. A wait for a turn at the registry does show that others are asking it.

Two slower scripts are run by hand. slow/busiest.py sends the schedules that are the most work, and slow/timings.py times ordinary checks.
