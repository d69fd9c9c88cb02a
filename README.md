# Lens Coating Chooser
Searches for stacks of thin layers that suppress a lens's reflections, and ranks them by the worst
that they do when the factory gets their thicknesses slightly wrong. It also tests and retunes
stacks that you already have.

You need Stet and a C compiler. The program needs the folder main.foreign that's built beside it.

    stet build
    tmp/main --top 1 examples/phone_lens.json

That takes about 15 seconds on four cores, and begins:

    Goal: at most 0.75% reflected, for 13 colors at 3 angles, with each layer off by up to 1 nm.
    Bare glass reflects up to 6.777%.

    #1 PASS: 6 layers, 0.412% at worst
      Layer  Material  Thickness  Steps  Off alone  In worst case
          1  MgF2          73 nm     73     0.351%  thin
          2  Al2O3         32 nm     16     0.370%  thick
          3  TiO2       101.5 nm    203     0.347%  thick
          4  Al2O3         68 nm     34     0.361%  thin
          5  SiO2         116 nm    116     0.344%  thick
          6  Al2O3        158 nm     79     0.343%  thick
      Variations tested:        77
      Worst sampled reflection: 0.412% at 510 nm, 30 degrees, s-polarized
      With exact thicknesses:   0.341%
      Least transmission:       99.252%
      Closest control:          layer 2 (Al2O3)

Layer 1 faces the air. "Off alone" is the worst reflection when only that layer is off, and the layer
where it's highest needs the closest control. "In worst case" is the copy that reflected most.
A PASS promises nothing about transmission, unless the brief has a goal for that too.

It shows the best three stacks, or `--top N`, and also the passing stack with the fewest layers. It
exits with 0 if a stack passed, 1 if none did, 2 for bad input and 3 if the report couldn't be written.

The search favors layers within about half a wave of their minimum thickness, and may stop short of
`max_layers` once a stack passes. It can miss the best design, so try another `--seed N` for a
second opinion. Offering a material that absorbs light can make it miss a pass, so if nothing passes,
try without that material.

## The brief
The brief is a JSON file, or `-` for standard input. The example's indexes are only illustrative.

| Field | Meaning |
|-|-|
| `glass` | The lens's index table |
| `ambient_n` | The index of what the light arrives through. It's 1 if left out |
| `materials` | Each has a `name`, an `index` table, a manufacturing `step_nm`, and limits `min_nm` and `max_nm` |
| `wavelengths_nm`, `angles_deg` | The light to sample. Angles are from the normal, from 0 to below 90 |
| `tolerance_nm` | How far each layer may be off, either way |
| `max_reflection_percent` | The most that any sample may reflect in a design that passes |
| `min_transmission_percent` | The least that any sample may transmit in a design that passes, from 0 to 100. If it's left out, reflection alone decides |
| `max_layers` | The deepest stack to try or to accept, from 1 to 12. While nothing passes, the search goes all the way to it. With the example's materials and nothing passing, 9 takes about 80 seconds on four cores, and 12 about 9 minutes |

An index table is rows such as `{"nm": 400, "n": 2.54, "k": 0.002}`, in order of wavelength, and is
interpolated linearly. `k` is the absorption, and is 0 if left out. `[{"n": 1.38}]` holds for every color.

The variations are the exact stack, each layer alone too thin and too thick, and every corner, where
all layers are off at once. That makes 2,071 for 11 layers and 4,121 for 12. Each is tested at every
listed color and angle, in both polarizations. Nothing between those samples is tested, so list
enough of them. A layer is tested only exact and off by the whole tolerance, which suits a tolerance
far below a quarter wave. A tolerance near a half wave can pass where a smaller one fails.

## A goal for transmission
A coating can hide its reflections by absorbing the light. To rule that out, add a field such as
`"min_transmission_percent": 96` to the brief. A stack is then *too dark* if its least transmission,
to the nearest 0.000000001%, is below that:

      Least transmission:       95.628% (below the goal)

It fails, and is ranked after every stack that isn't too dark, however little it reflects. The search
and `--retune` prefer thicknesses that meet this goal, and otherwise go by reflection. They take about
twice as long when few stacks can meet it.

If that search finds no pass, a second one ignores the goal for transmission, which can double the
time again. The stacks of both are ranked together, by both goals. So if a search without this goal
ranks a stack that would meet both, the same brief and seed with it find a pass.

If a stack is too dark but meets the goal for reflection, the layer that needs the closest control is
the one whose error alone leaves the least transmission. "Off alone" still shows reflection.

      Closest control:          layer 2 (Gray), for transmission

## Testing your own stacks
`--stacks FILE` replaces the search, and gives each of your stacks the same full test.

    tmp/main --stacks examples/stacks.json examples/phone_lens.json

Put them all in one file, since a second `--stacks` is refused. FILE is JSON, or `-` for standard
input unless the brief is too. Layers run from the outside in:

    [{"name": "Line A", "layers": [
      {"material": "MgF2", "nm": 98},
      {"material": "Al2O3", "nm": 82, "fixed": true}]}]

Each stack needs its own name, and from 1 to `max_layers` layers of the brief's materials, with no two
neighbors alike. A thickness that's between steps or outside its limits is refused, and the message
gives the nearest that's allowed.

All are shown with their names, whatever `--top` says, in order of worst reflection, with any that
are too dark last. A tie goes to fewer layers, and then to the file's order. A stack whose test
creates light or overflows has no rank or figures, and is named at the end.
Exit code 1 means only that none of yours passed.

## Retuning them
`--retune NM` lowers each stack's worst reflection by moving each layer up to NM nanometers either
way, in whole steps within its limits. NM is above 0, with at most three decimals. The materials and
their order stay. A `fixed` layer doesn't move, but is still off by the tolerance in tests.

    tmp/main --stacks examples/stacks.json --retune 10 examples/phone_lens.json

That takes about a second on four cores, where a stack of 12 layers takes about 15. Figures, verdicts
and ranks are for the new thicknesses, and each stack's details end with the ones that you gave:

    #1 PASS: 6 layers, 0.423% at worst (Line A)
      ...
      Before retuning:          80, 30, 108, 72, 110, 160 nm, 2.257% at worst

Your thicknesses stay unless strictly better ones are found. Layers are moved together as well as
alone, but **retuning can miss the best thicknesses,** so try another `--seed N` for a second opinion.

Retuning never makes a stack too dark, and **raises its worst reflection only to turn a FAIL into a
PASS.** It prefers thicknesses that pass to any that fail, and the least reflection among those. Where
it finds no pass, it chooses among thicknesses that reflect no more than yours, so a stack that's too
dark may stay so. Looking for that pass can double the time for a stack that's only too dark.

## What's proved
These hold whatever numbers the C returns, in any run that finishes.

**The stacks**
- Every layer is one of the brief's materials, a whole number of its steps and within its limits. No
  two neighbors share a material, and a ranked stack has from 1 to `max_layers` layers.

**A stack's full test**
- It has the exact stack, each layer alone too thin and too thick, and every corner. That holds
  however many layers there are, so no corner reflects more than the stack's worst reflection.
- For each variation, the C is asked about that stack's own rounded thicknesses, off by the brief's
  tolerance, at every listed color and angle. Reading an index from its table is only tested.
- No stack gets a verdict if an answer in its test has reflection plus transmission above 1 + 1e-9,
  or a share that's negative or isn't a number. That's checked on every answer, as the program runs,
  and the test rejects a stack for nothing else.

**The figures,** before they're rounded and printed
- Each variation's figures come from the C's answer for that very variation. The worst reflection is
  the highest in the whole test, "In worst case" is a variation that has it, and "Least transmission"
  is the lowest in the whole test.
- "With exact thicknesses" is the exact copy's worst, and "Off alone" is the worse of the two copies
  in which only that layer is off. The layer for closest control is the outermost of those with the
  highest "Off alone". If the stack fails only by being too dark, it's the outermost of those whose
  error alone leaves the least transmission, to the nearest 0.000000001%.
- A stack is too dark exactly when a tested variation transmits less than your goal.
- A stack passes exactly when it isn't too dark and no tested variation reflects more than your goal.
  A figure that equals a goal, to the nearest 0.000000001%, meets it.

Below, a stack that isn't too dark is *better* than one that is. Otherwise, the better of two stacks is
the one with the lower worst reflection.

**A search's ranking**
- Of the stacks that got a full test and weren't rejected, the best for each sequence of materials is
  ranked, once. Nothing else is ranked. Most thicknesses only get a quick score during tuning, and
  aren't covered.
- The search tests at least one stack, so the ranking is empty only if every test was rejected.
- If nothing passes, the ranking has a stack with each number of layers up to `max_layers`, provided
  that there are two materials or more and no test was rejected.
- If nothing passes, a search that ignores the goal for transmission was made too, with the same seed.
  That it tests the same stacks as a search without that goal is only tested.
- No stack is ranked after a worse one. The report has its first `--top` stacks, and the best
  of the passing stacks with the fewest layers, and no others.

**Your own stacks,** once they've been read
- Each is either ranked or listed as rejected, and it's rejected only if its test as given was. No
  stack is ranked after a worse one, and the report has every stack that's ranked.
- Retuning gives back your own thicknesses and figures, or strictly better ones. It raises the worst
  reflection only to turn a FAIL into a PASS, and never turns a PASS into a FAIL.
- If any thicknesses pass a full test during retuning, the result passes, and reflects no more than they do.
- It keeps your materials and their order, moves no layer by more than NM, and moves no `fixed` layer.
- Before it ends, every allowed move of one layer by one step gets a full test. None of those is better
  than the result, leaving aside any that are rejected, or that fail and reflect more than the stack
  that you gave. So it never ends on a FAIL that's one step from a PASS.

**The exit code**
- Once the report is written, the exit code is 0 if a verdict in it says PASS, and otherwise 1, which
  means that no ranked stack passes.
- If your brief or stacks are refused, or the report can't be written, it's 2 or 3. That a bad option,
  such as a second `--stacks`, exits with 2 is only tested.

## What's only tested
- The optics, in src/optics.c, which runs in a sandbox and uses the GNU C library's `csqrt`, `ccos`
  and `csin`. It's compared with textbook cases, and with another method on generated stacks. That it
  gives two answers for each ray is checked on every call.
- That the search finds good stacks. On small briefs it's compared with trying every stack.
- That the search and retuning find thicknesses that transmit enough, or that pass, where there are some.
- How a tie between stacks is broken, and that the number of cores changes nothing. The
  C rounds reflections to 11 places, so that stacks which are the same to light almost always tie.
- That retuning finds gains that need several layers to move, and that the file's other stacks don't
  change a stack's result.
- That a stack has the same figures whether it's given, retuned or found. All three get the full test
  that's proved above, but that the C gives the same answer each time is only tested.
- Reading your stacks: that each gets the name, materials, thicknesses and `fixed` that you wrote, and
  the messages for bad ones.
- Reading the brief, refusing a `max_layers` above 12 or a goal outside 0 to 100, and interpolating
  its index tables. Also that a table's unused rows change no result, and that a long table isn't
  copied for each stack.
- Wording the report: rounding each figure and putting it by its label, the thicknesses and counts,
  bare glass, your stacks' names, the lines for "Goal", "Rejected" and "Before retuning", the remarks
  "below the goal" and "for transmission", and naming the worst sample's color, angle and polarization.

test/recompute.py runs the built program, and works out its stacks' figures again from the printed
thicknesses, at every corner. On a small brief it also recomputes every ranked stack, to see that
the right ones are shown. test/recompute_deepest.py recomputes stacks of 10 to 12 layers, and
test/deep_stacks.py compares whole reports for briefs that allow that many.
test/given_stacks.py compares whole reports for given stacks, and test/retune.py recomputes retuned ones.
test/transmission.py compares and recomputes reports for briefs with a goal for transmission, and
test/ties.py compares them for stacks that exactly meet the goal for reflection.
test/lost_passes.py checks that a goal for transmission hides no pass, and slow/lost_passes.sh does so for ten seeds.
