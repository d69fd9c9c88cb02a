# Reviews

## 2027-01-08, after the goal for transmission
I found one small bug. I saw no false PASS, no wrong figure and no panic.

### Bug: a stack that exactly meets the goal for reflection can FAIL
Give this brief to `tmp/main -`:

    {"glass": [{"n": 1.5544}],
     "materials": [{"name": "M", "index": [{"n": 1.16}], "step_nm": 1, "min_nm": 100, "max_nm": 100}],
     "wavelengths_nm": [464], "angles_deg": [0], "tolerance_nm": 0,
     "max_reflection_percent": 0.5184, "max_layers": 1}

- **The right answer** is PASS and exit code 0. The layer is a quarter wave, so it reflects
  ((1.5544 - 1.16²) / (1.5544 + 1.16²))² = 0.072², which is exactly 0.5184%. README.md calls the goal
  "the most that any sample may reflect", and NOTES.md says that verdicts go by the reflection to the
  nearest 0.000000001%.
- **The program** says `#1 FAIL: 1 layer, 0.519% at worst` and exits with 1. `--stacks` fails it too.
- **It depends on the goal.** With glass of n 1.7029587991954735, a layer of n 1.2, light of 480 nm and
  a goal of 0.7, the stack reflects 0.6999999998%, and gets `FAIL: 1 layer, 0.700% at worst`. A stack
  that's just as near to a goal of 0.75 passes. So did the ties that I tried with the goal for transmission.

It takes a tie to nine decimals, so it's likelier in a textbook check than in a real design.

### For the owner to decide
README.md or NOTES.md allows each of these, but a user could be hurt.

1. **`--retune` can move away from a PASS that's one step off.** Take glass of n 1.52, a material of
   n 1.38 and k 0.01 in steps of 1 nm, light of 500, 550 and 600 nm at 0 and 20 degrees, a tolerance of
   1 nm, and goals of 2.2% and 96%. At 95 nm it's just too dark (95.993%), and at 94 nm it passes.
   `--retune 25` takes 95 nm to 105 nm, which is darker (95.628%) and still fails, and says nothing of
   94 nm. Yet it takes the worse 115 nm to 94 nm, and a PASS. This is the open question in NOTES.md.
   Should meeting the goal outrank "never raises the reflection", or should the report name the pass?
2. **Offering a dark material can still cost a search its PASS.** Take glass of n 1.8, clear materials
   of n 1.38 (2 to 150 nm) and n 2.35 (10 to 150 nm), steps of 1 nm, light of 430, 490, 550, 610 and
   670 nm at 0 and 30 degrees, a tolerance of 1 nm, 5 layers, and goals of 0.9% and 98.2%. Eight of the
   seeds 0 to 9 find a pass (0.788% with seed 0). Put a material of n 1.9 and k 0.3 (2 to 150 nm) between
   those two in the list, and only four do. The default seed then ends at 1.001%, with exit code 1.
   Should a report with no pass say that another seed, or fewer materials, may find one?
3. **A large tolerance can pass where a smaller one fails.** 300 nm of n 1.38 on glass of n 1.52, at
   552 nm head on and with a goal of 1.5%, fails at 4.258% with a tolerance of 100 nm, and passes at
   1.261% with 200 nm. You've settled that only the ends of the tolerance are tested, but the report
   says "off by up to 200 nm", and gives no warning. Should it?

### What I tried
- The 22 given cases, which all match.
- 111 random briefs of up to 3 layers, with two goals for transmission each, against trying every
  stack. The search and `--retune` always met a goal that could be met. Only one brief's search was
  over 3% short of the best reflection (0.168% for 0.157%).
- About 3,000 retunings of 2 to 8 layers, with steps down to 0.001 nm. None took over 8 seconds. I
  recomputed those of up to 4 layers that had a tolerance, by test/reports.py's own optics.
- Searches of 3 to 5 layers with and without their dark materials, which led to item 2.
- The example with goals from 0 to 99.9%. With the ticket's dark material and 98%, seeds 0 to 3 all pass.
- The edges of the new goal, total reflection, grazing light, metals, huge and tiny numbers, odd names,
  repeated fields and stacks, a file cut short, a link, a byte order mark, a full disk, one core, and
  the report piped back in.
- Large input. With the example's light, 300 stacks of 12 layers take 43 s and 86 MB. One such stack at
  301 colors and 10 angles takes 38 s. I didn't run a search of more than 6 layers.
