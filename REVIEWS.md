# Reviews

## 2027-01-08, after the goal for transmission
I found one small bug. I saw no false PASS, no wrong figure and no panic.

### Bug: a stack that exactly meets the goal for reflection can FAIL
Give this brief to `tmp/main -`:

    {"glass": [{"n": 1.5544}],
     "materials": [{"name": "M", "index": [{"n": 1.16}], "step_nm": 1, "min_nm": 100, "max_nm": 100}],
     "wavelengths_nm": [464], "angles_deg": [0], "tolerance_nm": 0,
     "max_reflection_percent": 0.5184, "max_layers": 1}

- **The right answer** is PASS and exit code 0. The layer is a quarter wave, so it reflects
  ((1.5544 - 1.16²) / (1.5544 + 1.16²))² = 0.072², which is exactly 0.5184%. README.md calls the goal
  "the most that any sample may reflect", and NOTES.md says that verdicts go by the reflection to the
  nearest 0.000000001%.
- **The program** says `#1 FAIL: 1 layer, 0.519% at worst` and exits with 1. `--stacks` fails it too.
- **It depends on the goal.** With glass of n 1.7029587991954735, a layer of n 1.2, light of 480 nm and
  a goal of 0.7, the stack reflects 0.6999999998%, and gets `FAIL: 1 layer, 0.700% at worst`. A stack
  that's just as near to a goal of 0.75 passes. So did the ties that I tried with the goal for transmission.

It takes a tie to nine decimals, so it's likelier in a textbook check than in a real design.

### For the owner to decide
README.md or NOTES.md allows each of these, but a user could be hurt.

1. **`--retune` can move away from a PASS that's one step off.** Take glass of n 1.52, a material of
   n 1.38 and k 0.01 in steps of 1 nm, light of 500, 550 and 600 nm at 0 and 20 degrees, a tolerance of
   1 nm, and goals of 2.2% and 96%. At 95 nm it's just too dark (95.993%), and at 94 nm it passes.
   `--retune 25` takes 95 nm to 105 nm, which is darker (95.628%) and still fails, and says nothing of
   94 nm. Yet it takes the worse 115 nm to 94 nm, and a PASS. This is the open question in NOTES.md.
   Should meeting the goal outrank "never raises the reflection", or should the report name the pass?
2. **Offering a dark material can still cost a search its PASS.** Take glass of n 1.8, clear materials
   of n 1.38 (2 to 150 nm) and n 2.35 (10 to 150 nm), steps of 1 nm, light of 430, 490, 550, 610 and
   670 nm at 0 and 30 degrees, a tolerance of 1 nm, 5 layers, and goals of 0.9% and 98.2%. Eight of the
   seeds 0 to 9 find a pass (0.788% with seed 0). Put a material of n 1.9 and k 0.3 (2 to 150 nm) between
   those two in the list, and only four do. The default seed then ends at 1.001%, with exit code 1.
   Should a report with no pass say that another seed, or fewer materials, may find one?
3. **A large tolerance can pass where a smaller one fails.** 300 nm of n 1.38 on glass of n 1.52, at
   552 nm head on and with a goal of 1.5%, fails at 4.258% with a tolerance of 100 nm, and passes at
   1.261% with 200 nm. You've settled that only the ends of the tolerance are tested, but the report
   says "off by up to 200 nm", and gives no warning. Should it?

### What I tried
- The 22 given cases, which all match.
- 111 random briefs of up to 3 layers, with two goals for transmission each, against trying every
  stack. The search and `--retune` always met a goal that could be met. Only one brief's search was
  over 3% short of the best reflection (0.168% for 0.157%).
- About 3,000 retunings of 2 to 8 layers, with steps down to 0.001 nm. None took over 8 seconds. I
  recomputed those of up to 4 layers that had a tolerance, by test/reports.py's own optics.
- Searches of 3 to 5 layers with and without their dark materials, which led to item 2.
- The example with goals from 0 to 99.9%. With the ticket's dark material and 98%, seeds 0 to 3 all pass.
- The edges of the new goal, total reflection, grazing light, metals, huge and tiny numbers, odd names,
  repeated fields and stacks, a file cut short, a link, a byte order mark, a full disk, one core, and
  the report piped back in.
- Large input. With the example's light, 300 stacks of 12 layers take 43 s and 86 MB. One such stack at
  301 colors and 10 angles takes 38 s. I didn't run a search of more than 6 layers.

## 2027-01-08, a second look
I found no new bug, and saw no false PASS and no wrong figure. The code hasn't changed, so the tie above
is still open.

### For the owner to decide
The numbers go on from the last review's.

4. **A goal for transmission can hide a stack that meets it, and another seed doesn't help.** Take
   examples/phone_lens.json, with these fields replaced:

       "glass": [{"n": 1.8}], "wavelengths_nm": [430, 490, 550, 610, 670], "angles_deg": [0, 30],
       "tolerance_nm": 0.5, "max_reflection_percent": 0.8, "max_layers": 4

   All 20 seeds that I tried pass. Seed 0 gives SiO2 91, TiO2 109.5, Al2O3 122 and SiO2 28 nm, which
   reflects 0.777% and transmits 98.870%. Now add `"min_transmission_percent": 98.5`. That stack still
   passes with `--stacks`, but the search finds no pass with any of 60 seeds. Seed 0 ends at 0.855%, with
   exit code 1. A goal of 98 loses nothing, and `max_layers` of 5 finds a pass.
   README.md says that the search can miss the best design, but its only advice is another seed. Unlike
   item 2, this needs no dark material. Should adding a goal keep a pass that meets it?
5. **"Closest control" can name the wrong layer for a stack that fails only by being too dark.** Take
   glass of n 1.52, light of 450, 550 and 650 nm head on, a tolerance of 2 nm, and goals of 3% and 96%.
   Give it 120 nm of n 1.38, over 14 nm of n 1.9 and k 0.05. It fails at 95.714%, though it reflects only
   1.667%, and the report says to watch layer 1. Yet with only layer 1 off it still transmits 96.09%,
   and with only layer 2 off it fails, at 95.94%. So making layer 1 perfectly wouldn't save it, and making
   layer 2 perfectly would. README.md chooses the layer by reflection, but rule 6 in NOTES.md says
   "the most harm". Should lost light count as harm? The report also doesn't say which copy, color or
   angle was too dark.
6. **A second `--stacks` drops the first, with no warning.** Put README.md's best stack in good.json, and run
   `tmp/main --stacks good.json --stacks examples/stacks.json examples/phone_lens.json`. It says
   `Passed: 0 of 2 stacks given`, and exits with 1. The first file needn't even exist. Many commands
   let the last option win, but rule 14 says that every stack that you give is ranked or named as
   rejected. Should it be refused?

### What I tried
- A search of 12 layers, with the example's materials and nothing passing. It took 8.6 minutes, as
  README.md says, and its largest process used 447 MB. It ranked every depth, and its best stack's figures
  were right when I recomputed them.
- 42 retunings of 9 to 12 layers, with steps down to 0.001 nm. The slowest took 25 s.
- 1,504 briefs of 1 or 2 layers against trying every stack, with angles up to 70 degrees, water or
  cement outside, infrared and thick layers. I recomputed every stack that the search showed. It was over 5% short of the
  best in 10 of them, each time for a layer of 300 nm or more, which README.md warns of.
- 45 searches of 3 to 7 layers. `--retune 2` improved no winner by as much as 1%. Searching again
  with a goal for transmission that the winner just met led to item 4.
- 552 stacks, each retuned by 10, 30, 60 and 300 nm. In two, 300 did over 5% worse than 60, and one of those
  lost its PASS (0.815% for 0.728%). README.md warns of that too.
- Searches with 40 materials (124 s), and with 301 colors at 9 angles and 3 layers (111 s).
- Odd ways to write thicknesses and options, names in other scripts or with hidden characters, and stacks
  of up to 12 half waves that reflect exactly 4% and transmit exactly 96%.
- Running it through a link, from the PATH, without main.foreign, with closed streams, and paused for
  12 s. Killing the process that runs the C ends the search with a panic, exit code 101 and no verdict.
