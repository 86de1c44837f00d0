# Reviews

## 2027-01-09, at f6e8a1d
No bug found. Some known gaps are listed below for the owner to decide.

### What was tried
- 4,000 random yards of 1 to 6 trailers, with mixed couplings, counts from 0 and limits within 1 kg of
  a load, against a separate brute force in exact fractions. `run` filled in or refused each order just
  as that did. Typing the full order gave the same summary or CSV, and the same exit code. For 1,832
  of the yards, `compare` listed just the right orders, each once, and its counts of orders left out
  and of dollies short were right.
- 3,000 runs with random vehicles at 10 to 200 km/h, half of them with numbers at the ends of their
  ranges. None panicked or took over 0.5 s.
- The longest, briefest, smallest and latest moves, and speeds that are unsorted, repeated or all 191.
- Misspelled orders, such as `+hay`, `long+` and `long+tri+hay`. An order that starts with a dash has
  to be typed as `--order=...`, and the refusal says so.
- A file that's empty, cut short, doubled, nested in itself, piped in or linked, or that has a repeated
  key or a byte order mark. A full disk for the output. README.md's examples.
- Held turns just under the train's limit, for 18 mixes of grip, speed and order. None that passed
  failed when held for 600 s, so the late tip that NOTES.md warns of wasn't seen.

The equations of motion were read, but not checked against a second model.

### Gaps for the owner to decide
1. **Filling in an order can be much slower than README.md's figures, even with identical dollies.**
   From examples/yard.json, take seven copies of `hay` as `t1` to `t7`, with a 10,000 kg load on all but
   `t5` and `t6`. List `single` first, with its hitch at 2.5 m, and then 30 copies of `long` as `d1` to
   `d30`, one of each. Give every dolly a limit of 8,600 kg.
   `run --order t1,t2,t3,t4,t5,t6,t7 --speed 50` is rightly refused, but after 101 s, where README.md
   gives 3 s for seven trailers. With one `long` and a count of 30, it's refused at once.
   - With a light trailer fewer at the front it takes 3 s, and with two fewer 0.1 s. Six trailers with
     60 copies took over 2 minutes.
   - An order that can be filled in is slow too: eight trailers with two of the `single` took 2 minutes.
   - The limit was picked to be within about 150 kg of two trailers' loads. So this is the gap that
     README.md names, and it isn't counted as a bug.
2. **`compare` drives every order again for identical dollies that have their own names,** as fleet
   numbers would give them. Take yard.json's trailers and a second `hay`, with six copies of `long`.
   That's 2,880 orders and took 230 s, and the top ten rows were one train under different names. One
   `long` with a count of 6 gives the same speed and measures in 2 s.
3. **A mistyped hitch changes the advice without a warning.** In examples/triple.json, put the truck's
   at 1.5 m in place of 5.1. The advice becomes `hay,cattle,steel` at 80 km/h, 0.24 m out of its lane,
   where that order really goes 0.39 m out. At 0.51 m the lane warning disappears. In yard.json, putting
   the `long`'s at 0.45 m in place of 4.5 just drops it from the advice.
4. **A trailer that pulls its fifth wheel upward still gets advice.** In triple.json, put the steel's
   load at 11 m. Its kingpin then lifts by about 2,000 kg, before any dolly is hitched behind it.
   `compare` suggests `steel,cattle,hay` at 45 km/h, and doesn't mention that.
5. **Only the last trailer's width is held against the lane.** In triple.json, make the hay 4.5 m wide.
   `run --order cattle,hay,steel --speed 50` says that the tail is "within its lane", and nothing
   about the hay, which is 1 m wider than the lane. `compare`'s advice doesn't change.

## 2027-01-09, at fdc0f1d
No bug found. This review looked where the one above didn't, and adds three gaps to its list.

### What was tried
- **The physics, against a second model** with explicit coupling forces and no small angles between
  bodies. It shares the program's tire formula, inertias and way of leaning, so those weren't checked.
  In 1,500 runs of random trains of 1 to 4 trailers, with B-doubles and rigid trucks among them, the
  program never passed one that the model failed. Eight verdicts differed, each within 2 points of
  lifting or sliding. In the standard moves, load transfer agreed within 4 points and swing within
  0.03 m. In held turns, it was 7 points and 0.17 m.
- **What `compare` prints,** for 200 random files with their own moves, speeds, margins, lanes and
  widths. The advice, lane warning, exit code, ranking and every column but Grip matched separate
  `run`s. The second model judged the grip margin. Mirroring and lengthening the file's moves, and
  shuffling its trailers, axles and speeds, changed no row and no suggestion.
- **Settling,** in 4,000 runs with slow ramps, tiny nudges and misplaced loads. Of those that passed at
  100 km/h or more, 124 were driven for 500 s longer in the second model, and none failed. Six failed
  for swaying. One of those went on to tip, and five were dying away too slowly for NOTES.md's rule.
- **Untested speeds, and lifts between looks.** For 196 orders, testing every speed from 20 to 110 km/h
  never lowered the suggestion. Looking 20 times as often moved the steering angle that lifts a wheel
  by under 0.01%.
- The release build, which gave the same tables for the three examples as the plain build, on one core
  and on four. Repeated, malformed and huge options, and arguments with escapes or invalid UTF-8.
- `compare` on large yards that are short of dollies, fit no order or overload in every order.

### Gaps for the owner to decide
6. **A mistyped load can get advice that tips the real train, without a warning.** In
   examples/triple.json, give the cattle's load a `mass_kg` of 21, as if in tonnes, or a `height_m` of
   1.3, as if from the deck. Either way `compare` suggests `steel,hay,cattle` at 85 km/h. With the true
   load, that order lifts a wheel at 85 km/h in the lane change. Both numbers are possible for some
   load, so this isn't counted as a bug.
7. **`compare` can take gigabytes to say that every order overloads a dolly.** From examples/yard.json,
   take five copies of `steel`, and 20 copies of `single` with their own names. The answer is right,
   but took 14 s and 3.6 GB. Six trailers with 10 dollies took 23 s and 6.7 GB. One `single` with a
   count answers at once in 14 MB. Larger yards weren't run, and could run out of memory. README.md
   gives times only by the orders that are driven, which here is none.
8. **`run` drives only the last of several `--move`s,** where `compare` drives them all. On triple.json,
   `run --order cattle,hay,steel --speed 100 --move lane-change --move flick` passes with exit 0, though
   the lane change lifts a wheel. Its first line does name just `flick`.
