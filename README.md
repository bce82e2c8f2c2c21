# Neighbor Interference Check

An HTTP service that predicts how far a proposed well would lower the water in its neighbors' wells. It gets the neighbors from the authority's registry, sums the Theis drawdown of the well and its images, and flags each neighbor that's over the limit. The well may pump at a steady rate or on a schedule, and a rate that's too high can be cut to one that passes. Every check is stored with the registry response that it used.

## Try it
Build it, and start it beside a stand-in registry that always answers with demo/wells:

    stet build
    python3 -m http.server 9000 --bind 127.0.0.1 --directory demo &
    REGISTRY_URL=http://127.0.0.1:9000 RADIUS_M=1000 DRAWDOWN_LIMIT_M=2 \
      APPLICANT_TOKENS=ann:[REDACTED] tmp/main &

Then check a well that has a river 300 m to its east:

    curl 127.0.0.1:8080/checks -H 'Authorization: Bearer [REDACTED]' --json '{
      "well": {"x": 0, "y": 0}, "rate_m3_per_day": 2500, "duration_days": 100,
      "transmissivity_m2_per_day": 250, "storage": 0.001,
      "boundaries": [{"kind": "recharge", "through": {"x": 300, "y": 0}, "bearing_deg": 0}]}'

The `verdict` is `over_limit`: W-17 falls 2.56 m and is flagged, W-23 falls 1.07 m, and W-40 is outside the radius.

Places are in meters east (`x`) and north (`y`) on the registry's grid. The service can't tell when the well and the registry are on different grids: every registered well then falls outside the radius, and the check is `within_limit` with no neighbors.

A boundary is a `barrier` or a `recharge` river, and is an endless line through a point, at a bearing clockwise from north. Each two boundaries have to be parallel with the well between them, or meet at 180°/n, or at 90°/n if their kinds differ. That allows corners, strips, rectangles and some triangles.

## Schedules
In place of `rate_m3_per_day` and `duration_days`, send a `schedule` of 1 to 600 periods. Each has a whole number of `days` and a rate, which is 0 for a rest. The list runs `cycles` times, from 1 (the default) to 100, for at most 36,500 days in all, and then the pump stays off. These are ten irrigation seasons:

    curl 127.0.0.1:8080/checks -H 'Authorization: Bearer [REDACTED]' --json '{
      "well": {"x": 0, "y": 0}, "transmissivity_m2_per_day": 250, "storage": 0.1, "cycles": 10,
      "schedule": [{"days": 120, "rate_m3_per_day": 1400}, {"days": 245, "rate_m3_per_day": 0}]}'

One season would pass, but ten are `over_limit`: W-17 falls 2.26 m on day 3405, and is over the limit on 367 days, the first being day 484.

Day 0 is the start. The end of every day is judged, from then until 3,650 days after the last day of pumping. With no pumping, only day 0 is.

| A neighbor's | Is |
|-|-|
| `drawdown_m` | Its largest drawdown on any judged day. It's flagged if that's over the limit |
| `worst_day` | The first day that comes within 0.000001 m of that |
| `days_over_limit` | How many judged days are over the limit. Equal isn't over |
| `first_day_over_limit` | The first of them, left out if there's none |
| `drawdown_without_boundaries_m` | Its largest drawdown with no boundaries, on whichever judged day that falls |

Each form has its limits:
- A steady proposal is flagged and cut by the drawdown at the end of its duration, and a later peak only sends it to review. With transmissivity 20 and storage 0.1, 14 days at 1500 m³/day leave W-17 1.57 m down, but it goes on falling to 2.35 m on day 22.
- That later peak is worked out with no boundaries. A barrier can make the later fall larger, so a steady proposal beside one can be `within_limit` and still harm a neighbor. A schedule of one period finds that fall, and with `cut_to_fit`, the rate that passes.
- A schedule isn't judged within a day, or past those 3,650 days.
- A schedule that's too much work is refused, and never answered from fewer days, images or neighbors. NOTES.md gives the bound. A hundred years at one rate fit with about 2,800 neighbors and no boundaries, and in the aquifer above, thirty seasons in a closed basin 2 km across fit with about 120.

## Cutting a proposal to fit
Add `"cut_to_fit": true`, and a proposal that would be `over_limit` is checked at the largest whole number of m³/day that flags no neighbor, which may be 0:

    curl 127.0.0.1:8080/checks -H 'Authorization: Bearer [REDACTED]' --json '{
      "well": {"x": 0, "y": 0}, "rate_m3_per_day": 2500, "duration_days": 100,
      "transmissivity_m2_per_day": 250, "storage": 0.001, "cut_to_fit": true}'

The `verdict` is `within_limit`, the `proposal` has a rate of 727, and W-17 falls 1.998 m. Beside the verdict, `cut_from_m3_per_day` is 2500. That stays with the check, and is in its summary too. Only the cut check is stored, and it takes about twice as long to make.

- In a schedule it's the highest rate that's cut so, and that `cut_from_m3_per_day` gives. The others are cut in the same proportion, without rounding, so 400 and 1600 may become 274.75 and 1099.
- A proposal that wouldn't be `over_limit` is checked as sent, and has no `cut_from_m3_per_day`. One that would be refused gets the same refusal.
- A cut check gets its verdict as any other does. So it's `needs_review`, and not `within_limit`, if the cut rate only passes because of a boundary, or is steady and would put a neighbor over the limit after the pump stops. The first example, with its river, is cut to 1953 and needs review.

## The verdict
A neighbor beyond a boundary has `is_beyond_boundary`, gets a drawdown of 0 and is never flagged. The service can't tell which boundaries are real, so every neighbor also gets `drawdown_without_boundaries_m`, its drawdown for the same proposal with none.

The water may go on falling after the pump stops. So every neighbor of a steady check, beyond a boundary or not, also gets `later_drawdown_without_boundaries_m`: its largest drawdown with no boundaries, 1, 2 and so on up to 3,650 days after the pump stops. A schedule's figures already cover those days, so it has no such field.

| `verdict` | When |
|-|-|
| `over_limit` | A neighbor is flagged |
| `needs_review` | None is flagged, but one's `drawdown_without_boundaries_m` or `later_drawdown_without_boundaries_m` is over the limit |
| `within_limit` | Neither |

That rule has a limit: it only catches a boundary that's made up, and not a real barrier that's left out, moved or called a river. Such a barrier can make the true drawdown larger than any of these figures. A true river that keeps a neighbor under the limit gets `needs_review` too. The pumping and the aquifer's numbers are still taken on the applicant's word.

A check that was stored before one of those two fields was added doesn't have it, and keeps its verdict. So before you rely on its `within_limit`, submit its proposal again.

## Routes
| Route | Reply |
|-|-|
| `POST /checks` | The new check: its `id`, its `verdict`, its inputs, its `registry_response` and its `neighbors`. Send an `Idempotency-Key` to retry safely: a repeat of a stored check gets its first reply at once, without asking the registry |
| `GET /checks/:id` | The same, later |
| `GET /checks/:id/registry-response` | The registry's body, byte for byte. It's for officers alone: an applicant gets 403 for their own check, and 404 for any other |
| `GET /checks?limit=50&from=NEXT` | A page of summaries, newest first, and `next` |
| `GET /healthz` | 200, with no token |

A check that fails stores nothing. It gets 400 for a bad field, 422 `unsupported_boundaries`, `too_many_images` or `schedule_too_large`, 502 `registry_unreachable` or `registry_garbage`, or 503 `registry_busy`. That last one has a `Retry-After` of at least 20 s, and long enough for a used-up share or limit, or a pause that the registry asked for, to end. The registry's own `Retry-After` is obeyed for 300 s at most.

## Settings
| Variable | Meaning |
|-|-|
| `REGISTRY_URL` | The registry, whose API is in NOTES.md. Required |
| `RADIUS_M`, `DRAWDOWN_LIMIT_M` | How far to look for neighbors, and the drawdown that's allowed. Required |
| `APPLICANT_TOKENS` | `name:token` pairs, with commas between. Each sees their own checks. Required |
| `OFFICER_TOKENS` | The same, for those who see every check. If a token is in both lists, the service doesn't start |
| `REGISTRY_TOKEN` | A bearer token for the registry |
| `REGISTRY_MAX_REQUESTS`, `REGISTRY_WINDOW` | The registry's request limit, by default `5` in any `1s` |
| `HOST`, `PORT`, `DATA` | By default `127.0.0.1`, `8080` and the folder `data` |

Where `REGISTRY_WINDOW` is over 20 s, the requests for one applicant, retries included, are at most half of `REGISTRY_MAX_REQUESTS`, rounded up, in any window. Past that share, their checks wait up to 20 s for a turn or get `registry_busy`, and take nothing from others. Two applicants together can still use it all. Officers are bound only by the whole limit. The limit, the shares and a pause are for each run of the server, and start again at a restart.

## What's proved, and what's tested
Proved, of any prediction that's made:
- The neighbors are exactly the registry's listed wells that are in the radius. None inside the circle is left out, and none over a millimeter outside it is let in.
- A neighbor is marked as beyond a boundary exactly when its own place is past one that was submitted.
- Each image is a reflection in the submitted boundaries, and its sign is the product of their signs.
- Zero pumping gives zero drawdown and no flags, and no drawdown is negative.
- A neighbor is flagged exactly when its drawdown is over the limit, and the verdict is the one in the table of verdicts.

Proved, of a steady proposal's prediction:
- The drawdown of a neighbor that isn't beyond a boundary is Q / 4πT times the sum of ±W(u) at its own place, over the real well and the images that were found, or zero if that's less. In a closed basin, the sum may be for a shorter time, with an even fall added.
- Every neighbor's `drawdown_without_boundaries_m` is Theis's drawdown at its own place. With no boundaries, so is its `drawdown_m`.
- Every neighbor's `later_drawdown_without_boundaries_m` is Theis's drawdown at its own place, at the end of one of the 3,650 days after the pump stops. That no other of those days is worse is only tested, against a model that goes through them all.
- With one or two barriers and no river, a neighbor on the well's side of them never gets less than Theis's drawdown.

Proved, of a schedule's prediction:
- A day's drawdown is the sum, over every earlier change of rate, of that change / 4πT times the sum of ±W(u) for the time since it, or zero if that's less. That's at the neighbor's own place, over the real well and the images that were found. In a closed basin, the times may be shorter, with an even fall added. Where there are boundaries and summing each day by itself would be too much work, the sums of ±W(u) are instead worked out a stretch of days at a time. When that happens, and that those come to the same, is only tested.
- Each neighbor's figures are those in the table under Schedules, taken from every judged day. So no judged day has more than its `drawdown_m`, and it's flagged exactly when `days_over_limit` is above 0. One that's beyond a boundary has a drawdown of 0, worst day 0 and no days over.
- Two schedules with the same daily rates get the same neighbors and figures, or are both refused, however they're split into periods and cycles. Each has to be within 36,500 days, counting any rest at its end. That a rate of -0 is the same as 0 is only tested.

Proved, of `cut_to_fit`:
- A new check is cut exactly when it asks to be, and would have a flagged neighbor as sent. No check is made of a proposal whose prediction is refused as sent.
- A check that was cut has no flagged neighbor. Its neighbors and figures are the ordinary prediction for the proposal that it shows, from the same wells.
- It differs from what was sent only in its rates, and its `cut_from_m3_per_day` is the highest rate that was sent. That none of its rates is higher is checked on every call.

Proved, of when a prediction is refused:
- The pumping is refused exactly when it has neither form whole, has parts of both, or is a schedule of over 36,500 days.
- Otherwise the boundaries are refused exactly when one touches the well, or two are neither parallel around it nor at an allowed angle.
- A steady proposal's only other refusal is for too many images, and that never happens to a well that doesn't pump, has no boundaries, or has no neighbor on its side of them.
- A schedule that never pumps, or has no neighbors, gets no other refusal.

Proved of the service:
- Submitting stores nothing unless the registry answered with 200, and with as many wells as its `total`.
- It stores the proposal that was sent (with its cut rates, if it was cut), the authority's radius and limit, the registry's body, and when that body arrived. The reply has the same values as the stored check.
- A new check is `within_limit` only if the same proposal with no boundaries would have no flags either. A steady one also needs every neighbor's later drawdown to be within the limit.
- Every new check is stored with the registry body that its `sha256` names. Its neighbors are the prediction for its own proposal, radius and limit, from all of the wells in that body.
- A check records the path that the registry was asked for, which was made from the check's own place and radius.
- No stored check or response is ever changed or removed. A verdict isn't stored, but is worked out from the stored figures and limit each time that it's read.
- A summary has its own check's verdict, well, applicant, time and `cut_from_m3_per_day`.
- Only its applicant or an officer can read a stored check, and only an officer can read a stored response. The store's own rules also read both, to check them as they're saved.

These proofs stop at the following, which are only tested:
- **What the registry is asked, and which answers are garbage.** That covers that the path has the right `x`, `y` and `radius_m` in it, and that an answer is refused if it reports an `error`, repeats an id or is too large. A wrong path or a missed error could let a check pass with too few neighbors.
- **The numbers.** That covers the values of W(u), the geometry (where a boundary lies, where a reflection lands, the angle between two and whether that's an allowed one), that every image is found once, whether the boundaries close a basin, and a closed basin's times and even fall. They're compared with a plain model at generated sites, both directly and through the server. They're also compared with high-precision values, a strip's steady state, a basin's water balance, and what the water has to do at each boundary. The sums in stretches are compared with the day-by-day ones, on every day, and agree to 13 digits of their terms' size.
- **How far a proposal is cut.** That covers that its rate is the largest whole number that passes, that a schedule's other rates are in proportion, that the registry is asked no more often, and that a refusal is the same one as without `cut_to_fit`. The rates are compared with the plain model at generated sites, and tried where a drawdown equals the limit or is a hair over it.
- **That good checks are accepted.** That covers how many images are too many, how much work is too much, that a good registry answer isn't called garbage, and the ends of each input's range.
- **The edges.** That covers reading the settings, reading and writing JSON, showing a `cycles` of 1 when none was sent, which stored rows a `GET` picks, that a route sends the reply that was made for it, and sign-in, which decides who's an officer.
- **That no status, list or page tells an applicant about another's checks.** A wait for a turn at the registry does show that others are asking it.
- **Failures and load.** That covers the request limit and each applicant's share, including the attempts that a failing registry causes, pauses, whether a failed check is called busy or unreachable and how long it's told to wait, repeated requests, crashes, and the largest check, steady or scheduled, which takes 5 to 12 seconds, or twice that if it's cut. The schedule with the most changes of rate, and cutting the largest schedules, are tried by slow/busiest.py, and the times of ordinary checks by slow/timings.py. The gate runs neither.

The proofs are about calls that don't panic, and take Stet's store and HTTP client on trust. They say nothing of how an earlier version's checks were made, and that those still read as they did is only tested.

Checked at run time: every input's range, that W(u) isn't negative, that a sum is finite, that a check's owner is whoever submitted it, and the quota.
