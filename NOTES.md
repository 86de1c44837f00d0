# Notes

## Open questions
- Are two dollies alike if their `axles_m` have the same numbers in a different order? For now they
  aren't, since the two lists aren't the same value. So `compare` lists that train under both names.

## Rules that must always hold
1. Every order that I'm offered uses each of my trailers exactly once.
2. Every coupling in an order that I'm offered fits.
3. Every train that I could couple from my stock without overloading a dolly is among `compare`'s
   orders exactly once, whichever alike dollies it uses.
4. A run fails as soon as one side of an axle loses all its load.
5. The speed suggested for an order is below every tested speed at which that order failed.
6. No other order is good for a higher speed than the suggested one. Of those that are good for the
   same speed, none keeps its last trailer farther from tipping.
7. The simulated train obeys Newton's laws, and no tire grips harder than the road allows.
8. Up to an order's suggested speed, no axle in any tested run uses more of its grip than my margin
   allows.
9. A load transfer or grip used that breaks my margin is never shown in the table as within it.
10. No order that I'm offered, or that `run` accepts, needs more dollies of a name than I have, or
    overloads one.
11. The train that's simulated has just the dollies that its order names when it's spelled in full,
    in those places.
12. A dolly that I name stays where I put it.
13. Typing the order that `run`'s first line shows gives the same answer again.
14. Filling in dollies never changes the answer for an order that names all of its own.
15. A tail that leaves its lane is never shown as 0.00 m out.

## Other rules
- Failures count order by order. A bad order that tips at 60 km/h doesn't limit the speed suggested
  for a good one.
- The suggestion is the fastest tested speed within the margins, and then the order that keeps the
  last trailer farthest from tipping at that speed. The margins for load transfer and for grip used
  are both 60% by default.
- The margins are for every axle, the steer axle too. So an order whose last trailer does a little
  better is passed over if another of its axles breaks one. Exactly at a margin is within it, and
  breaking one doesn't fail a run.
- Sliding, jackknifing and endless swaying fail a run, as a lifted wheel does. Leaving the lane is
  reported, but doesn't.
- A run is watched for about two minutes after its move's last point. So a held turn that's within
  about 1% of the train's limit can pass, and still tip it minutes later. To watch for longer, give
  the move a later point with the same angle.
- Orders that tie on speed and on the last trailer's load transfer go by tail swing, then by growth,
  then by all of their trailers' places in the file, and then by their dollies', from the front.
- If no order has a suggested speed, the table is measured at the slowest tested speed. An order that
  fails at the table's speed shows dashes.
- `--csv` may be repeated, since it has no value to drop.
- If the dollies have no names, the first in the file that fits is used, as often as it's needed.
- A dolly's load is rounded to the nearest kg before it's compared with its limit, which needn't be
  whole. Half a kg rounds up. A fifth wheel that's pulled upward isn't overloaded.
- If several dollies are overloaded, `run` names the one nearest the front.
- Rule 10 outranks the preference for the first dolly in the file. `run` fills in an order in the
  first way that keeps to every count and limit, where a trailer nearer the front chooses first.
- If the counts can't fill in an order, `run` names the first trailer that's left without a dolly,
  once those that I named are set aside. If every way overloads a dolly, it gives the first way's
  overload, and spells that order.
- The extra dollies that a yard is short of are of kinds that the file lists, even with a count of 0.
  If no such dollies would do, there's no second line.
- A dolly may have a trailer's name, or `truck`, since an order shows which is which. Its `name`,
  `count` and `max_load_kg` may be left out, but can't be null.
- The truck's and dollies' hitches, and a trailer's fifth wheel, get no limits beyond those in
  README.md.
- An axle that has no load while the train stands still fails the run at 0 s.
- If a wheel lifts at the same instant as another failure, the lift is reported. Of several axles, the
  one nearest the front is named. Endless swaying always names the last trailer.
- A run passes once the tail has passed the move's end and the motion has stayed under a millionth of
  its peak for 2 s. It has 120 s after the move to do so, plus the time to travel ten train lengths.
  When that's up, it passes only if the motion was under 0.1% of its peak for the last 2 s, and
  smaller in the last 30 s than in the 30 s before. A slow drift counts as swaying.
- The bars and the CSV round load transfer down, so only a lifted wheel fills a bar or shows 1.
- Each trailer needs a name of its own, which can't be `truck`.
- An unknown field, or a number far outside any real vehicle's range, is refused with its place in
  the file.
