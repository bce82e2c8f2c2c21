# Notes

## What must always hold
1. A check is never answered from fewer neighbors, images or days. If the registry can't be reached, any part of its answer is garbage, or the sum is too much work, the check fails and nothing is stored.
2. The neighbors are exactly the registry's wells that are within the radius, and each has the drawdown at its own place.
3. An image well's sign is the product of the signs of the boundaries that it's reflected across: plus for a barrier, minus for recharge.
4. Zero pumping predicts zero drawdown everywhere.
5. A neighbor is flagged exactly when its `drawdown_m` is over the limit. For a schedule, no judged day has a larger drawdown than that, so it's flagged exactly when `days_over_limit` is above 0.
6. Every stored check has the registry response that it used, whose hash is the check's `sha256`. Neither is ever changed or lost, and the check's verdict never changes.
7. No applicant gets the registry's raw answer, or sees another's check.
8. A new check is `within_limit` only if, with no boundaries, no neighbor would be over the limit. For a steady check, that's when the pump stops and at the end of each of the 3,650 days after. For a schedule, it's on every judged day.
9. The same daily rates get the same figures and verdict, however they're split into periods and cycles.
10. A check that was cut has no flagged neighbor, and none of its rates is higher than was sent. It has the same neighbors and figures as an ordinary check of the `proposal` that it shows, given the same registry answer.
11. In each run of the server, the registry is never asked more often than its limit allows, nor for one applicant more often than their share. The limit, the shares and a pause start again at a restart.

## Other rules
- The registry's API is `GET /wells?x=&y=&radius_m=`, answered in one piece by `{"total": N, "wells": [{"id", "x", "y"}]}`. `total` is required, since without it one page of a longer list would pass for the whole list.
- A well that's exactly on the radius is a neighbor, and one that's exactly on a boundary is inside the aquifer, both to within a micrometer.
- Neighbors are listed in the registry's order. An answer with no wells is valid, and the check is then within the limit.
- A neighbor within 0.1 m of the proposed well gets the drawdown at 0.1 m. A boundary that near is refused.
- Inputs range over: coordinates ±1e8 m, rate 0 to 1e9 m³/day (so no injection), duration 0 to 1e6 days, transmissivity 1e-6 to 1e8 m²/day, storage 1e-9 to 1, and bearing 0° to 360°. An angle has to be right to nine decimals.
- A well's effect counts as zero where u ≥ 30. A check is refused if it needs over a million images, or if images times neighbors is over 100 million, not counting neighbors beyond a boundary. That refuses some real basins, such as a closed valley of 100 m by 30 km that's pumped for 30 years. A well that doesn't pump, or has no neighbor on its side of the boundaries, needs no images, though its boundaries still have to be ones that can be modeled. For a schedule, these limits apply to the time from its first pumping to its last judged day, and are tested before its work is.
- A schedule is `schedule_too_large` if its work is over 25 billion steps. Each neighbor takes one series of days without boundaries, and a second if there are boundaries and it isn't beyond one. A series takes:
  - 200 steps for each well or image on each day since the first pumping, but for no day after a closed basin's cone has stopped changing shape
  - 1 step for each change of rate on each later day, or 50 if the change is under 1e-200 m³/day, since processors are slow with such numbers
  - 20 steps for each judged day after day 0.
- If that's over the bound, the series with boundaries are summed in stretches, and the schedule is only refused if it's still over. The first stretch starts on day 32 after the first pumping, and each lasts half as many days as came before it. Within one, each image's W(u) is taken as a polynomial that's right to within rounding, so every image still counts on every day. The 200 steps are then for each well or image on days 1 to 31, and 16 times in each stretch, and each day that they would have been for takes 100 steps in all. So a neighbor's last digits can depend on how many others there are.
- Rests at the end of a schedule count toward its 36,500 days, but add no judged days and no work.
- A 400 names the steady field that's beside a `schedule`, `rate_m3_per_day` if there's neither form, and `cycles` if the list only passes 36,500 days by being repeated. Of two bad fields, it names the one that comes first in the body. A field that we don't know is refused, and so is a `null`. `days` may be written 120 or 120.0, but not 1.2e2.
- With `cut_to_fit`, the limits on images and work apply separately to the proposal as it was sent and as it's cut. So a schedule is also `schedule_too_large` if cutting it takes too many of its changes under 1e-200 m³/day.
- A cut takes two predictions, or three if the rate that would just meet the limit is within one part in ten billion of a whole number that fails.
- A registry answer is garbage if it has a top-level `error` that's anything but `null` or `false`, a well lacks an id or a place, an id is repeated or over 100 bytes, `total` is wrong, or it's over 10,000 wells or 8 MiB. Other fields are ignored, including an `error` inside a well. Any status but 200 fails the check, and a redirect isn't followed.
- Each check asks the registry afresh, with up to three attempts, or fewer in a long outage. Each waits for a turn, none starts after 20 s, and one that has started has its whole 10 s. A check that gets no turn, or whose last attempt gets a 429, is `registry_busy`. One whose attempts fail in any other way, or go unanswered, is `registry_unreachable`.
- A registry that takes over 10 s fails every check. If it allows under about three requests a second, in a window of 20 s or less, one applicant's 50 open checks can shut out the others for 20 s at a time.
- Under a window of over 20 s, a request counts for a second longer than the window, in case it's slow to arrive.
- An applicant's checks wait for their share in order, but a retry goes first. A check that gets no turn uses none of it.
- If the registry sends `Retry-After` with a 429 or a 503, nobody's check asks it again until that pause is over. A check whose first attempt can't wait that out gets `registry_busy`, and during the pause that message says that the registry asked for one. A 429 without a `Retry-After` pauses them for a second, and doesn't change the message.
- `registry_busy`'s own `Retry-After` waits for room for one more request, but that room is kept for nobody. It's 20 with no pause and a window of 20 s or less. It's at most a day, so under a window of `24h`, as under one of `20s`, the next check may wait out the last second.
- An `Idempotency-Key` lasts for a day. Another request under a stored check's key gets 409, with no turn at the registry. A repeat that's sent before the first is stored is worked out too, but only one is stored, and both get its reply.
- A check keeps the radius and the limit that it was made under.
- `created_at` is rounded down to a whole millisecond, and `received_at` isn't, so a check can seem to be stored up to a millisecond before its response arrived.
- An applicant may have 50 requests open at once (then 429), and 10,000 checks in all (then 409).
- Officers may submit checks too. A name that's in both lists, with a different token in each, is one person, who is only held to a share, and only uses it, by the applicant's token.
