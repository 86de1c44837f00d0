# Notes

## Open questions
- **Should the other hitches have limits too?** The truck's and a dolly's hitch may be anywhere from 0
  to 30 m, and a trailer's fifth wheel anywhere ahead of its axles. So the example still gets advice
  with the truck's hitch at 0.51 m in place of 5.1.

## Rules that must always hold
1. Every order that I'm offered uses each of my trailers exactly once.
2. Every coupling in an order that I'm offered fits.
3. No order that I could couple up is left out of the comparison.
4. A run fails as soon as one side of an axle loses all its load.
5. The speed suggested for an order is below every tested speed at which that order failed.
6. No other order is good for a higher speed than the suggested one. Of those that are good for the
   same speed, none keeps its last trailer farther from tipping.
7. The simulated train obeys Newton's laws, and no tire grips harder than the road allows.
8. Up to an order's suggested speed, no axle in any tested run uses more of its grip than my margin
   allows.
9. A load transfer or grip used that breaks my margin is never shown in the table as within it.

## Other rules
- Failures count order by order. A bad order that tips at 60 km/h doesn't limit the speed suggested
  for a good one.
- The suggestion is the fastest tested speed within the margins, and then the order that keeps the
  last trailer farthest from tipping at that speed. The margins for load transfer and for grip used
  are both 60% by default.
- The margins are for every axle, the steer axle too. So an order whose last trailer does a little
  better is passed over if another of its axles breaks one. Exactly at a margin is within it, and
  breaking one doesn't fail a run.
- Sliding, jackknifing and endless swaying fail a run, as a lifted wheel does. Leaving the lane is
  reported, but doesn't.
- A run is watched for about two minutes after its move's last point. So a held turn that's within
  about 1% of the train's limit can pass, and still tip it minutes later. To watch for longer, give
  the move a later point with the same angle.
- Orders that tie on speed and on the last trailer's load transfer go by tail swing, then by growth,
  and then by their trailers' places in the file.
- If no order has a suggested speed, the table is measured at the slowest tested speed. An order that
  fails at the table's speed shows dashes.
- If several dollies fit a coupling, the first in the file is used.
- An axle that has no load while the train stands still fails the run at 0 s.
- If a wheel lifts at the same instant as another failure, the lift is reported. Of several axles, the
  one nearest the front is named. Endless swaying always names the last trailer.
- A run passes once the tail has passed the move's end and the motion has stayed under a millionth of
  its peak for 2 s. It has 120 s after the move to do so, plus the time to travel ten train lengths.
  When that's up, it passes only if the motion was under 0.1% of its peak for the last 2 s, and
  smaller in the last 30 s than in the 30 s before. A slow drift counts as swaying.
- The bars and the CSV round load transfer down, so only a lifted wheel fills a bar or shows 1.
- Each trailer needs a name of its own, which can't be `truck`.
- An unknown field, or a number far outside any real vehicle's range, is refused with its place in
  the file.
