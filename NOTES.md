# Notes

## Rules that must always hold
1. Every order that I'm offered uses each of my trailers exactly once, and all of its couplings fit.
2. No order that I'm offered, or that `run` accepts, needs more dollies of a name than I have, or
   overloads one.
3. Every order that I could couple from my stock without overloading a dolly is among `compare`'s
   exactly once, whichever alike dollies it uses.
4. The train that's simulated has just the dollies that its order names when it's spelled in full, in
   those places. Filling in moves no dolly that I named, and changes nothing if I named them all. So
   typing the order that `run`'s first line shows gives the same answer again.
5. The simulated train obeys Newton's laws, and no tire grips harder than the road allows.
6. A run fails as soon as one side of an axle loses all its load.
7. The speed suggested for an order is below every tested speed at which that order failed. Up to it,
   no axle in any tested run uses more of its grip than my margin allows.
8. No other order is good for a higher speed than the suggested one. Of those that are good for the
   same speed, none keeps its last trailer farther from tipping.
9. Rounding hides no trouble. A load transfer or grip used that breaks my margin is never shown in the
   table as within it, and a tail that leaves its lane is never shown as 0.00 m out.

## Other rules
These are the ones that neither SPEC.md nor README.md gives.

### The file
- An unknown field, or a number far outside any real vehicle's range, is refused with its place in
  the file.
- Each trailer needs a name of its own, which can't be `truck`.
- A dolly may have a trailer's name, or `truck`, since an order shows which is which. Its `name`,
  `count` and `max_load_kg` may be left out, but can't be null.

### The yard
- In a dolly's load, half a kg rounds up. Its limit needn't be whole. A fifth wheel that's pulled
  upward isn't overloaded.
- If several dollies are overloaded, `run` names the one nearest the front. If every way to fill in an
  order overloads a dolly, it gives the first way's overload, and spells that order.
- If the counts can't fill in an order, `run` names the first trailer that's left without a dolly,
  once those that I named are set aside.
- The extra dollies that a yard is short of are of kinds that the file lists, even with a count of 0.
  If no such dollies would do, there's no second line.

### A run
- An axle that has no load while the train stands still fails the run at 0 s.
- If a wheel lifts at the same instant as another failure, the lift is reported. Of several axles, the
  one nearest the front is named. Endless swaying always names the last trailer.
- Breaking a margin or leaving the lane doesn't fail a run.
- A run passes once the tail has passed the move's end and the motion has stayed under a millionth of
  its peak for 2 s. It has 120 s after the move to do so, plus the time to travel ten train lengths.
  When that's up, it passes only if the motion was under 0.1% of its peak for the last 2 s, and
  smaller in the last 30 s than in the 30 s before. A slow drift counts as swaying.
- The bars and the CSV round load transfer down, so only a lifted wheel fills a bar or shows 1.
- `--csv` may be repeated, since it has no value to drop.

### The table
- Exactly at a margin is within it.
- Orders that tie on speed and on every ranked measure go by all of their trailers' places in the
  file, and then by their dollies', from the front.
- The table is measured at the best order's suggested speed, or at the slowest tested speed if no
  order has one. An order that fails at the table's speed shows dashes.
