# Road Train Tail Swing

`tailswing` simulates a highway swerve rippling back through a road train. It tries every order that
the trailers can be coupled in, and suggests the order and speed that keep the last one farthest from
tipping.

Build it with `stet release -o out/tailswing`.

## Compare the orders

    $ out/tailswing compare examples/triple.json --top 3
    Suggested: cattle,hay,steel at up to 80 km/h, with load transfer within 60% and grip used within 60%.
    At that speed its tail can swing 0.38 m out of its lane.

    Showing 3 of 6 orders, measured at 80 km/h.
    Each measure is the worst of: lane-change, swerve, flick, kangaroo, doze.

    Order             Speed  Growth   Swing  Off lane  Last  Worst  Grip  First failure
    cattle,hay,steel     80   2.27x  0.88 m    0.38 m   52%    53%   45%  100 km/h, lane-change: steel lifts a wheel
    hay,cattle,steel     80   2.27x  0.89 m    0.39 m   52%    59%   45%  100 km/h, lane-change: cattle lifts a wheel
    steel,cattle,hay     75   2.27x  0.89 m    0.39 m   74%    74%   45%  90 km/h, lane-change: hay lifts a wheel

    Speed is the order's own suggested km/h. Last and Worst are the load transfer of the last
    trailer and of any axle. At 100% a wheel lifts.
    Grip is the most of its grip that any axle uses. At 90% it slides.

Every order drives every move at every speed. `--move NAME`, which may be repeated, picks the moves.
An order's speed is the fastest tested one up to which all of its runs pass and keep both margins, for
load transfer and for grip used. The best order has the highest speed, and then the lowest load
transfer on its last trailer. If its tail leaves its lane at that speed or a slower one, the advice
names the speed where it goes farthest.

- **Growth** is the last trailer's peak sideways acceleration, over the steer axle's.
- **Swing** is how far the tail strays from the steer axle's path. **Off lane** is how far its corner
  then leaves a lane that's centered on that path. A tail that's out by any amount shows at least
  0.01 m, here, in the advice and in `run`'s summary.
- **Load transfer** is the difference between an axle's two sides, as a share of its load. It's
  rounded up to a whole percent. Over 99% shows as `>99%`, and only a lifted wheel shows 100%.
- **Grip** used is an axle's side force, over the road's grip times its load. It's rounded up too, and
  over 89% shows as `>89%`.

A run fails as soon as one side of an axle loses all its load. It also fails if an axle uses 90% of its
grip, a coupling bends by 30°, or swaying or drifting doesn't die away.

The time grows with the number of orders. On four cores, three interchangeable trailers take under a
second, four take 3 s, five take 20 s and six over 3 minutes.

## Choose the dollies from your yard
Give your dollies names, and each way to couple the trailers from that stock is an order.
[examples/yard.json](examples/yard.json) has a `single` that may carry 9,000 kg, two of a `long`
tandem, and a `tri`.

    $ out/tailswing compare examples/yard.json --top 3
    Suggested: cattle,long+hay,tri+steel at up to 80 km/h, with load transfer within 60% and grip used within 60%.
    At that speed its tail can swing 0.37 m out of its lane.

    Showing 3 of 26 orders, measured at 80 km/h.
    Each measure is the worst of: lane-change, swerve, flick.
    Left out 16 orders that overload a dolly.

    Order                      Speed  Growth   Swing  Off lane  Last  Worst  Grip  First failure
    cattle,long+hay,tri+steel     80   2.22x  0.87 m    0.37 m   42%    52%   44%  100 km/h, lane-change: steel's dolly lifts a wheel
    hay,long+cattle,tri+steel     80   2.23x  0.87 m    0.37 m   42%    59%   44%  100 km/h, lane-change: cattle lifts a wheel
    cattle,tri+hay,long+steel     80   2.22x  0.86 m    0.36 m   51%    56%   44%  100 km/h, lane-change: hay's dolly lifts a wheel

    Speed is the order's own suggested km/h. Last and Worst are the load transfer of the last
    trailer and of any axle. At 100% a wheel lifts.
    Grip is the most of its grip that any axle uses. At 90% it slides.

Each dolly goes with a `+` before the trailer that it carries, and spare ones stay in the yard. A
dolly's load is the weight on its fifth wheel while the whole train stands still, to the nearest kg,
with what the vehicles behind pass forward. Exactly at `max_load_kg` isn't an overload. If the stock
can't couple any order but higher counts would, the answer says how many dollies the yard is short.

Dollies are alike if every field but `name` and `count` has the same value, `max_load_kg` too. A
default that's written out is no difference, but dollies whose `axles_m` have the same numbers in a
different order aren't alike. Orders that differ only in which alike dolly goes where are one order,
so fleet numbers cost no more time than a count. It's listed and counted once, and spelled from the
front with the first alike dolly in the file that's still free. Trailers are never merged.

`run` takes an order as `compare` spells it, or with its alike dollies any other way. It refuses one
that you couldn't couple or that overloads a dolly:

    $ out/tailswing run examples/yard.json --order cattle,long+hay,single+steel --speed 80
    tailswing: dolly single carries 12779 kg under steel, which is over its limit of 9000 kg

On four cores, with the standard moves and speeds, four interchangeable trailers and three different
dollies make 144 orders and take about 9 s. With three of each dolly, they make 648 and take 40 s.
Orders that are left out take time too, though no memory. Five trailers and 20 different dollies
make 14 million, and take about 7 s if every one overloads a dolly.

## Leave dollies out of an order
Give `run` a trailer alone, and it puts in a dolly if one is needed. You may name some dollies and
leave out others. The first line spells the order in full, and the answer is that order's.

    $ out/tailswing run examples/yard.json --order cattle,hay,steel --speed 70
    cattle,single+hay,long+steel: lane-change at 70 km/h
    ...
    $ out/tailswing run examples/yard.json --order cattle,steel,tri+hay --speed 70
    cattle,long+steel,tri+hay: lane-change at 70 km/h
    ...

From the front, each trailer gets the first dolly in the file that fits, so long as the whole train
can still keep to every `count` and `max_load_kg`. That's why the steel doesn't get the `single`. The
order is refused if there's no such way to fill it in. It needn't be the way that drives best, which
`compare` finds.

Filling in usually takes no noticeable time. It can be slow for a long train from a large yard, if
limits are so close to the loads that the dollies behind decide them. With 30 dollies chosen to be
awkward, refusing six trailers took 0.1 s, seven 3 s and eight 76 s. Naming the front dollies helps.

## Look at one run

    $ out/tailswing run examples/triple.json --order steel,hay,cattle --speed 80
    steel,hay,cattle: lane-change at 80 km/h

    Peaks           Sideways  Lean  Load transfer
    truck             0.13 g  0.7°            19%  |###                 |
    steel             0.13 g  0.7°            24%  |####                |
    hay's dolly       0.20 g  1.1°            46%  |#########           |
    hay               0.19 g  1.1°            48%  |#########           |
    cattle's dolly    0.28 g  2.2°            74%  |##############      |
    cattle            0.29 g  2.2°            82%  |################    |

    Passed. The last trailer feels 2.31 times the cab's swerve.
    Its tail swings 0.89 m from the cab's path, 0.39 m out of its lane.

`--move NAME` picks the move, and `--csv` prints every instant, for plotting. Its `cab_m` and
`tail_m` are right only while the train heads nearly down the road, so not far into a held turn.

`run` refuses a second `--order`, `--speed` or `--move`, and `compare` a second `--top`.

The exit code is 0 for a suggestion or a passed run, 1 for no suggestion or a failed run, 2 for a
mistake in the command or the file, and 3 if the output couldn't be written.

## The study file
Start from [examples/triple.json](examples/triple.json), or [examples/quad.json](examples/quad.json),
which has mixed couplings, or [examples/yard.json](examples/yard.json). Positions are meters behind a
vehicle's front pivot: the truck's steer axle, a trailer's kingpin or a dolly's eye.

| Field | Meaning |
|-|-|
| `grip` | Friction between tires and road: about 0.8 when dry, and 0.4 when wet |
| `truck` | `drive_axles_m`, `tare` and `hitch` |
| `trailers` | Each has `name`, `kingpin`, `tail_m`, `axles_m`, `tare` and `load`. `hitch` is optional, and `width_m` is 2.5 by default |
| `dollies` | Optional kinds of dolly. Each has `eye`, `axles_m`, `tare` and `hitch`, and may have `name`, `count` and `max_load_kg` |
| `moves` | Optional moves of your own |
| `speeds_kmh` | The speeds to test: 40 to 110 in steps of 5 by default |
| `max_transfer_percent` | The margin against tipping, as the most load transfer on any axle: 60 by default |
| `max_grip_percent` | The margin against sliding, as the most grip used by any axle: a whole number from 1 to 90, and 60 by default |
| `lane_width_m` | 3.5 by default |

- A `tare` or a `load` has `mass_kg`, and its center of gravity's `at_m` and `height_m` above the
  road. For an empty trailer, give a load of 0 kg. Any other load has to be at least 100 kg, so that
  one that's typed in tonnes is refused.
- **A load's height that's measured from the deck goes unnoticed,** and can make the suggested speed
  too high. Measure it from the road.
- A `hitch` has `kind`, `size` and `at_m`. A `fifth_wheel` takes a kingpin of the same size. A
  `drawbar` takes a dolly with that `eye`, whose own fifth wheel has to fit the trailer.
- Either every dolly has a `name` of its own, of letters, digits, `-` or `_`, or none has. A named one
  may have a `count`, which is a whole number from 0 to 99 and 1 by default, and a `max_load_kg` for
  its fifth wheel, from 0 to 200000, with no limit by default. Without names, the first dolly that
  fits is used, as often as it's needed.
- A trailer's hitch can be at most 1 m behind its tail, and its `drawbar` hitch can't be ahead of its
  foremost axle. Exactly at either limit is accepted.
- The truck's and dollies' hitches may be anywhere from 0 to 30 m, and a trailer's fifth wheel anywhere
  ahead of that limit at its tail. **So a mistyped one may go unnoticed:** the truck's at 0.51 m in
  place of 5.1 still gets advice.
- Any vehicle may have `wheels`, and the truck `steer_wheels`, with all of `track_m`, `tires_per_side`,
  `roll_stiffness_knm_per_deg` (for each axle) and `cornering_per_rad`. The defaults are 1.84, 2, 21
  and 6.5, and for the steer axle 2.05, 1, 8 and 6.

A move has a `name`, a `kind` and `points` that start at `[0, 0]`.
- A `path` has points of [meters along the road, meters to the left]. The cab follows it exactly,
  unless it slides, along an S-curve from each point to the next, and heads straight down the road at
  each. So give only the points where a sidestep starts or ends.
- A `steer` has points of [seconds, degrees left at the front wheels], joined by straight lines. The
  last angle is held.

The standard moves are `lane-change` (SAE J2179's 1.46 m in 61 m), `swerve` (that and straight back)
and `flick` (a 2.5° pulse over 0.6 s).

## The model
Each vehicle is a rigid body that slips sideways, turns and leans, at a steady speed on a flat road.
Angles between bodies are taken to be small. A fifth wheel makes two bodies lean as one, and a drawbar
doesn't. A group's axles share its load equally. Tires lose cornering power as their load rises, and
level off at the road's grip. There's no braking, wind, tire lag or moving load such as liquid or
livestock. The model hasn't been checked against a real vehicle, so use it to compare orders, and not
to certify a speed.

## What's proved, and what's tested
The proofs are about which orders are tried, when a run fails, and how the speed and the best order
are chosen. These gaps apply to all of them:
- **The physics is only tested.** The rules below take each axle's load, side force and load transfer,
  each coupling's angle, and the swing, growth and Off lane as the simulation gives them.
- **Reading and printing are only tested.** That includes the exit code, and that the advice and the
  table show the order, speed and lane warning that were worked out.
- The simulation looks at the train at least every 0.01 s, which is only tested. A lift or a peak
  between two looks isn't seen, and nothing is known about speeds that weren't tested.
- Each proof is about a command that finishes. None says that the program can't panic.

Proved about orders:
- Every order that's compared, or that `run` accepts, uses each trailer exactly once, and all of its
  couplings fit. It uses no named dolly more often than its count, and overloads none.
- Every train that you could couple without overloading a dolly is among `compare`'s orders exactly
  once, whichever alike dollies it uses. That's with any of the yard's dollies, or the first that fits
  if they have no names. Each is given the first alike dollies that are free, from the front. That
  the other spellings would drive the same is only tested.
- A dolly's load is what its trailer passes forward by the lever rule, counting what's passed forward
  from the vehicles behind. Turning that into whole kg is only tested.
- Filling in an order moves no trailer, and no dolly that you named. That a way to fill it in is found
  whenever there is one, and that it's the first, are only tested.
- If you spell an order in full, and it couples from your stock, it's read as that order and nothing
  is put in. It's then refused only if it overloads a dolly.

Proved about runs:
- The simulation is given the order that was checked: the truck, then each trailer with its dolly just
  ahead of it, and nothing else. Each has the file's weights, axles, wheels and hitch position. In
  `run`, that's the order that you typed, with any dollies that were put in.
- It's given the file's grip, and the moves that you asked for. `run` uses your speed, and `compare`
  uses the file's speeds, margins and lane. That `run` uses the file's lane is only tested.
- A run fails, and ends, at the first look in which one side of an axle has no load, an axle uses 90%
  of its grip or a coupling bends by 30°. Each look has as many axles as the train. The only other
  failure is endless swaying. That a run lasts through the whole move, and until the train settles, is
  only tested.
- The tire formula gives no force without a load, and no more than the road's grip allows, but for
  rounding. That's for loads up to 10¹² N and slip up to 10⁶ radians.

Proved about the advice:
- Every order drives every chosen move at every tested speed. Its suggested speed is the fastest
  tested one up to which all of its runs pass and keep every axle within both margins. So it's below
  every speed at which that order failed.
- No order is good for a higher speed than the one that's ranked first. Of those that are good for the
  same speed, none has less load transfer on its last trailer.
- The whole ranking goes by speed, then by the last trailer's load transfer, then by swing, and then by
  growth. Each measure is the order's worst in any move at the table's speed. The order of exact ties
  is only tested.
- Last, Worst and Grip are the peaks over whole runs, and are never rounded down. So rounding can't
  make one that breaks a margin look within it. That each goes up only to the next whole percent, and
  when `>` is shown, are only tested.
- The distance that's worked out for the lane warning is the largest Off lane of any run up to the
  suggested speed. That it never shows as 0.00 m is only tested.

Also only tested:
- The physics, against each body's free-body diagram, each axle's own springs and tires, textbook
  formulas for lean, tipping and corner cutting, and much shorter time steps. That covers sharing the
  weight among the axles, that each axle's force comes from the tire formula, and that the steer axle
  keeps within its grip on a path.
- When a run has swayed for too long, and which vehicle a failure names.
- That a run which passes would come no closer to tipping in the two minutes after its move. Nothing
  is known about what comes later.
- How many orders were left out, that they take no memory, and how many dollies the yard is short.
- That a repeated option is refused.

Checked at run time:
- As the file is read: the ranges of its numbers, the least load, the limits on a trailer's hitch,
  that each trailer has a name of its own, and that either every dolly has one or none has. The proof
  about an order that's spelled in full relies on those names.
- That the motion and the measures are finite numbers. If one isn't, the program panics and gives no
  advice.
