# Road Train Tail Swing

A road train is a truck that pulls several trailers. A small swerve in its cab can grow, from one
trailer to the next, into a swing that tips the last one over. `tailswing` simulates that. You describe
your truck, trailers and loads in a file. It tries every order that the trailers can be coupled in, and
suggests the order and speed that keep the last one farthest from tipping.

The model hasn't been checked against a real vehicle, so use it to compare orders, and not to certify
a speed. Read [Limits, warnings and timings](#limits-warnings-and-timings) before you rely on it.

## How a road train is coupled
- A **fifth wheel** is the flat plate that the front of a trailer rests on. It locks around a pin under
  the trailer, which is called the **kingpin**. Most trucks have one, and so do some trailers.
- A **drawbar** is a towing arm. The **eye** at its front goes into a hitch at the back of the vehicle
  ahead. It pulls, but carries little weight.
- A **dolly** is a short set of axles with a drawbar in front and a fifth wheel on top. It carries the
  front of a trailer, so that the trailer can follow a vehicle that has only a drawbar hitch.

An **order** lists the trailers from the front, such as `cattle,hay,steel`. A **move** is a way of
steering, such as a lane change. A **run** drives one order through one move at one speed.

## Find the best order and speed
Build the program, and give `compare` a study file. This one has three trailers, which carry cattle,
steel and hay.

    $ stet release -o out/tailswing
    $ out/tailswing compare examples/triple.json --top 3
    Suggested: cattle,hay,steel at up to 80 km/h, with load transfer within 60% and grip used within 60%.
    At that speed its tail can swing 0.38 m out of its lane.

    Showing 3 of 6 orders, measured at 80 km/h.
    Each measure is the worst of: lane-change, swerve, flick, kangaroo, doze.

    Order             Speed  Growth   Swing  Off lane  Last  Worst  Grip  First failure
    cattle,hay,steel     80   2.27x  0.88 m    0.38 m   52%    53%   45%  100 km/h, lane-change: steel lifts a wheel
    hay,cattle,steel     80   2.27x  0.89 m    0.39 m   52%    59%   45%  100 km/h, lane-change: cattle lifts a wheel
    steel,cattle,hay     75   2.27x  0.89 m    0.39 m   74%    74%   45%  90 km/h, lane-change: hay lifts a wheel

    Speed is the order's own suggested km/h. Last and Worst are the load transfer of the last
    trailer and of any axle. At 100% a wheel lifts.
    Grip is the most of its grip that any axle uses. At 90% it slides.

So couple the cattle first and the steel last, and keep to 80 km/h. `--top` sets how many orders are
listed, which is 10 by default. `--move NAME`, which may be repeated, picks the moves.

Every order drives every move at every tested speed. A run fails as soon as one side of an axle loses
all its load. It also fails if an axle uses 90% of its grip, a coupling bends by 30°, or swaying or
drifting doesn't die away.

An order's speed is the fastest tested one up to which all of its runs pass and keep both margins, for
load transfer and for grip used. The best order has the highest speed, and then the lowest load
transfer on its last trailer. If its tail leaves its lane at that speed or a slower one, the advice
names the speed where it goes farthest.

The table has these measures:
- **Growth** is the last trailer's peak sideways acceleration, over the steer axle's.
- **Swing** is how far the tail strays from the steer axle's path.
- **Off lane** is how far the tail's corner then leaves a lane that's centered on that path. A tail
  that's out by any amount shows at least 0.01 m, here, in the advice and in `run`'s summary.
- **Last** and **Worst** are load transfer, which is the difference between an axle's two sides, as a
  share of its load. It's rounded up to a whole percent. Over 99% shows as `>99%`, and only a lifted
  wheel shows 100%.
- **Grip** used is an axle's side force, over the road's grip times its load. It's rounded up too, and
  over 89% shows as `>89%`.

## Look at one run
`run` shows how the swerve grows down one train.

    $ out/tailswing run examples/triple.json --order steel,hay,cattle --speed 80
    steel,hay,cattle: lane-change at 80 km/h

    Peaks           Sideways  Lean  Load transfer
    truck             0.13 g  0.7°            19%  |###                 |
    steel             0.13 g  0.7°            24%  |####                |
    hay's dolly       0.20 g  1.1°            46%  |#########           |
    hay               0.19 g  1.1°            48%  |#########           |
    cattle's dolly    0.28 g  2.2°            74%  |##############      |
    cattle            0.29 g  2.2°            82%  |################    |

    Passed. The last trailer feels 2.31 times the cab's swerve.
    Its tail swings 0.89 m from the cab's path, 0.39 m out of its lane.

`--move NAME` picks the move, and `--csv` prints every instant, for plotting. `run` refuses a second
`--order`, `--speed` or `--move`, and `compare` refuses a second `--top`.

The exit code is 0 for a suggestion or a passed run, 1 for no suggestion or a failed run, 2 for a
mistake in the command or the file, and 3 if the output couldn't be written.

## Describe your own train
Start your study file from [examples/triple.json](examples/triple.json), or from
[examples/quad.json](examples/quad.json), which has mixed couplings. Positions are meters behind a
vehicle's front pivot, which is the truck's steer axle, a trailer's kingpin or a dolly's eye.

| Field | Meaning |
|-|-|
| `grip` | Friction between tires and road: about 0.8 when dry, and 0.4 when wet |
| `truck` | `drive_axles_m`, `tare` and `hitch` |
| `trailers` | Each has `name`, `kingpin`, `tail_m`, `axles_m`, `tare` and `load`. `hitch` is optional, and `width_m` is 2.5 by default |
| `dollies` | Optional kinds of dolly. Each has `eye`, `axles_m`, `tare` and `hitch`, and may have `name`, `count` and `max_load_kg` |
| `moves` | Optional moves of your own |
| `speeds_kmh` | The speeds to test: 40 to 110 in steps of 5 by default |
| `max_transfer_percent` | The margin against tipping, as the most load transfer on any axle: 60 by default |
| `max_grip_percent` | The margin against sliding, as the most grip used by any axle: 60 by default |
| `lane_width_m` | 3.5 by default |

- A `tare` is a vehicle's own weight. A `tare` or a `load` has `mass_kg`, and its center of gravity's
  `at_m` and `height_m` above the road. For an empty trailer, give a load of 0 kg.
- A `hitch` has `kind`, `size` and `at_m`. A `fifth_wheel` takes a kingpin of the same size. A
  `drawbar` takes a dolly with that `eye`, whose own fifth wheel has to fit the trailer.
- Either every dolly has a `name` of its own, of letters, digits, `-` or `_`, or none has. Without
  names, the first dolly that fits is used, as often as it's needed. A named one may have a `count`,
  which is 1 by default, and a `max_load_kg` for its fifth wheel, which has no limit by default.
- Any vehicle may have `wheels`, and the truck `steer_wheels`, with all of `track_m`, `tires_per_side`,
  `roll_stiffness_knm_per_deg` (for each axle) and `cornering_per_rad`. The defaults are 1.84, 2, 21
  and 6.5, and for the steer axle 2.05, 1, 8 and 6.

A move has a `name`, a `kind` and `points` that start at `[0, 0]`.
- A `path` has points of [meters along the road, meters to the left]. The cab follows it exactly,
  unless it slides, along an S-curve from each point to the next, and heads straight down the road at
  each. So give only the points where a sidestep starts or ends.
- A `steer` has points of [seconds, degrees left at the front wheels], joined by straight lines. The
  last angle is held.

The standard moves are `lane-change` (SAE J2179's 1.46 m in 61 m), `swerve` (that and straight back)
and `flick` (a 2.5° pulse over 0.6 s).

## Choose the dollies from your yard
If you give your dollies names, they are the stock of your yard, and each way to couple the trailers
from that stock is an order. [examples/yard.json](examples/yard.json) has a `single` that may carry
9,000 kg, two of a `long` tandem, and a `tri`.

    $ out/tailswing compare examples/yard.json --top 3
    Suggested: cattle,long+hay,tri+steel at up to 80 km/h, with load transfer within 60% and grip used within 60%.
    At that speed its tail can swing 0.37 m out of its lane.

    Showing 3 of 26 orders, measured at 80 km/h.
    Each measure is the worst of: lane-change, swerve, flick.
    Left out 16 orders that overload a dolly.

    Order                      Speed  Growth   Swing  Off lane  Last  Worst  Grip  First failure
    cattle,long+hay,tri+steel     80   2.22x  0.87 m    0.37 m   42%    52%   44%  100 km/h, lane-change: steel's dolly lifts a wheel
    hay,long+cattle,tri+steel     80   2.23x  0.87 m    0.37 m   42%    59%   44%  100 km/h, lane-change: cattle lifts a wheel
    cattle,tri+hay,long+steel     80   2.22x  0.86 m    0.36 m   51%    56%   44%  100 km/h, lane-change: hay's dolly lifts a wheel

    Speed is the order's own suggested km/h. Last and Worst are the load transfer of the last
    trailer and of any axle. At 100% a wheel lifts.
    Grip is the most of its grip that any axle uses. At 90% it slides.

Each dolly goes with a `+` before the trailer that it carries, and spare ones stay in the yard. If the
stock can't couple any order but higher counts would, the answer says how many dollies the yard is
short.

A dolly's load is the weight on its fifth wheel while the whole train stands still, to the nearest kg,
with what the vehicles behind pass forward. A load that's exactly at `max_load_kg` isn't an overload.
`run` takes an order as `compare` spells it, and refuses one that you couldn't couple or that overloads
a dolly.

    $ out/tailswing run examples/yard.json --order cattle,long+hay,single+steel --speed 80
    tailswing: dolly single carries 12779 kg under steel, which is over its limit of 9000 kg

### Dollies that are alike
Dollies are alike if every field but `name` and `count` has the same value, `max_load_kg` too. A
default that's written out is no difference, but dollies whose `axles_m` have the same numbers in a
different order aren't alike.

`compare` treats orders that differ only in which alike dolly goes where as one order, which it lists
and counts once. From the front, each trailer in it has the first alike dolly in the file that's still
free. `run` takes the alike dollies in any places. Trailers are never merged, however alike they are.

### Leaving dollies out of an order
If you give `run` a trailer alone, it puts in a dolly where one is needed. You may name some dollies
and leave out others. The first line spells the order in full, and the answer is that order's.

    $ out/tailswing run examples/yard.json --order cattle,hay,steel --speed 70
    cattle,single+hay,long+steel: lane-change at 70 km/h
    ...
    $ out/tailswing run examples/yard.json --order cattle,steel,tri+hay --speed 70
    cattle,long+steel,tri+hay: lane-change at 70 km/h
    ...

From the front, each trailer gets the first dolly in the file that fits, so long as the whole train
can still keep to every `count` and `max_load_kg`. That's why the steel doesn't get the `single`. The
order is refused if there's no such way to fill it in. It needn't be the way that drives best, which
`compare` finds.

## The model
Each vehicle is a rigid body that slips sideways, turns and leans. A fifth wheel makes two bodies lean
as one, and a drawbar doesn't. A group's axles share its load equally. Tires lose cornering power as
their load rises, and level off at the road's grip.

## Limits, warnings and timings

### What the simulation leaves out
- **The model hasn't been checked against a real vehicle.** Use it to compare orders, and not to
  certify a speed.
- The train keeps a steady speed on a flat road, and angles between bodies are taken to be small.
  There's no braking, wind, tire lag or moving load such as liquid or livestock.
- **Only the last trailer's tail and width are held against the lane.** A wider trailer ahead of it
  gets no warning.
- The simulation looks at the train at least every 0.01 s. A lift or a peak between two looks isn't
  seen, and nothing is known about speeds that weren't tested.
- A run is watched for about two minutes after its move's last point, and nothing is known about what
  comes later. So a held turn that's within about 1% of the train's limit can pass, and still tip it
  minutes later. To watch for longer, give the move a later point with the same angle.
- The CSV's `cab_m` and `tail_m` are right only while the train heads nearly down the road, so they
  aren't right far into a held turn.

### Mistakes that get advice without a warning
- **A load's height that's measured from the deck goes unnoticed,** and can make the suggested speed
  too high. Measure it from the road.
- **A mistyped hitch may go unnoticed.** The truck's and dollies' hitches may be anywhere from 0 to
  30 m, and a trailer's fifth wheel anywhere up to 1 m behind its tail. So the truck's at 0.51 m in
  place of 5.1 still gets advice.
- **A trailer that pulls its fifth wheel upward is simulated,** and gets advice without a warning. That
  can happen if its load is behind its axles.

### Limits on the file
- A load has to be 0 kg or at least 100 kg, so that one that's typed in tonnes is refused.
- A trailer's hitch can be at most 1 m behind its tail, and its `drawbar` hitch can't be ahead of its
  foremost axle. A hitch that's exactly at either limit is accepted.
- A dolly's `count` is a whole number from 0 to 99, and its `max_load_kg` is from 0 to 200000.
- `max_grip_percent` is a whole number from 1 to 90.

### How long it takes
`compare`'s time grows with the number of orders. These times are on four cores, with the standard
moves and speeds.
- Three interchangeable trailers take under a second, four take 3 s, five take 20 s and six take over
  3 minutes.
- Four interchangeable trailers and three different dollies make 144 orders, and take about 9 s. With
  three of each dolly, they make 648 and take 40 s. Alike dollies with names of their own, such as
  fleet numbers, cost `compare` no more time than one name with a count.
- Orders that are left out take time too, though no memory. Five trailers and 20 different dollies
  make 14 million, and take about 7 s if every one overloads a dolly.

Filling in the dollies for `run` usually takes no noticeable time. It can be slow for a long train from
a large yard, if limits are so close to the loads that the dollies behind decide them. Naming the front
dollies helps.
- With 30 dollies chosen to be awkward, refusing six trailers took 0.1 s, seven took 3 s and eight took
  76 s.
- **Filling in can be far slower than that, even with alike dollies.** Refusing seven trailers took
  56 s in a yard that had one odd dolly and 30 alike ones with names of their own, all with a limit
  within about 150 kg of two trailers' loads. Giving alike dollies one name with a `count` avoids that.

## What's proved, and what's tested
A rule that's proved has been checked by the compiler for every input. One that's tested has been tried
only on examples and on generated inputs. The proofs are about which orders are tried, when a run
fails, and how the speed and the best order are chosen. These gaps apply to all of them:
- **The physics is only tested.** The rules below take each axle's load, side force and load transfer,
  each coupling's angle, and the swing, growth and Off lane as the simulation gives them. That it looks
  at the train at least every 0.01 s is only tested too.
- **Reading and printing are only tested.** That includes the exit code, and that the advice and the
  table show the order, speed and lane warning that were worked out.
- Each proof is about a command that finishes. None says that the program can't panic.

### Proved about orders
- Every order that's compared, or that `run` accepts, uses each trailer exactly once, and all of its
  couplings fit. It uses no named dolly more often than its count, and overloads none.
- Every order that you could couple without overloading a dolly is among `compare`'s exactly once,
  whichever alike dollies it uses. That's with any of the yard's dollies, or the first that fits if
  they have no names. Each is given the first alike dollies that are free, from the front. That it
  would drive the same on the other alike dollies is only tested.
- A dolly's load is what its trailer passes forward by the lever rule, counting what's passed forward
  from the vehicles behind. Turning that into whole kg is only tested.
- Filling in an order moves no trailer, and no dolly that you named. That a way to fill it in is found
  whenever there is one, and that it's the first, are only tested.
- If you spell an order in full, and it couples from your stock, it's read as that order and nothing
  is put in. It's then refused only if it overloads a dolly.

### Proved about runs
- The simulation is given the order that was checked: the truck, then each trailer with its dolly just
  ahead of it, and nothing else. Each has the file's weights, axles, wheels and hitch position. In
  `run`, that's the order that you typed, with any dollies that were put in.
- It's given the file's grip, and the moves that you asked for. `run` uses your speed, and `compare`
  uses the file's speeds, margins and lane. That `run` uses the file's lane is only tested.
- A run fails, and ends, at the first look in which one side of an axle has no load, an axle uses 90%
  of its grip or a coupling bends by 30°. Each look has as many axles as the train. The only other
  failure is endless swaying. That a run lasts through the whole move, and until the train settles, is
  only tested.
- The tire formula gives no force without a load, and no more than the road's grip allows, but for
  rounding. That's for loads up to 10¹² N and slip up to 10⁶ radians.

### Proved about the advice
- Every order drives every chosen move at every tested speed. Its suggested speed is the fastest
  tested one up to which all of its runs pass and keep every axle within both margins. So it's below
  every speed at which that order failed.
- No order is good for a higher speed than the one that's ranked first. Of those that are good for the
  same speed, none has less load transfer on its last trailer.
- The whole ranking goes by speed, then by the last trailer's load transfer, then by swing, and then by
  growth. Each measure is the order's worst in any move at the table's speed. The order of exact ties
  is only tested.
- Last, Worst and Grip are the peaks over whole runs, and are never rounded down. So rounding can't
  make one that breaks a margin look within it. That each goes up only to the next whole percent, and
  when `>` is shown, are only tested.
- The distance that's worked out for the lane warning is the largest Off lane of any run up to the
  suggested speed. That it never shows as 0.00 m is only tested.

### Also only tested
- The physics is tested against each body's free-body diagram, each axle's own springs and tires,
  textbook formulas for lean, tipping and corner cutting, and much shorter time steps. That covers
  sharing the weight among the axles, that each axle's force comes from the tire formula, and that the
  steer axle keeps within its grip on a path.
- Tests check when a run has swayed for too long, and which vehicle a failure names.
- They check that a run which passes would come no closer to tipping in the two minutes after its move.
- They check how many orders were left out, that those take no memory, and how many dollies the yard
  is short.
- They check that a repeated option is refused.

### Checked each time the program runs
- As the file is read, the program checks the ranges of its numbers, the least load, the limits on a
  trailer's hitch, that each trailer has a name of its own, and that either every dolly has one or none
  has. The proof about an order that's spelled in full relies on those names.
- It checks that the motion and the measures are finite numbers. If one isn't, it panics and gives no
  advice.
