# Notes

## Open questions
1. **What is the registry's API?** SPEC.md doesn't say. We assume `GET /wells?x=&y=&radius_m=`, answered in one piece by `{"total": N, "wells": [{"id", "x", "y"}]}`. `total` is required, since without it one page of a longer list would pass for the whole list.
2. **Who sets the radius and the allowed limit?** They aren't among the things that the hydrogeologist submits, so they are the authority's settings, with no defaults.
3. **What about boundaries that image wells can't model?** The method only holds if each two boundaries are parallel with the well between them, or meet at 180°/n (90°/n for a barrier with a river). We refuse any other layout and say why, instead of giving a number that may be too low.
4. **What about a neighbor on the far side of a boundary?** It's listed, marked `beyond_boundary`, with no drawdown, because the model takes every boundary to cut right through the aquifer. So a boundary that isn't real hides the neighbors behind it, and whoever grants the permit should look at that mark.
5. **Who may see a check?** We assume the applicant who submitted it, and the authority's officers.

## What must always hold
1. A check never passes with fewer neighbors. If the registry can't be reached, or any part of its answer is garbage, the check fails and nothing is stored.
2. The neighbors are exactly the registry's wells that are within the radius.
3. An image well's sign is the product of the signs of the boundaries that it's reflected across: plus for a barrier, minus for recharge.
4. Zero pumping predicts zero drawdown everywhere.
5. A neighbor is flagged exactly when its drawdown is over the limit.
6. Every stored check has the registry response that it used, and neither is ever changed or lost.
7. No applicant sees another's check.
