# Lens Coating Chooser
Stray reflections in a camera lens put ghosts in night photographs, and a stack of thin coating layers
can suppress them. You tell this program your materials, your light and how far off the factory's
thicknesses may be. It searches for stacks, and ranks them by the worst that they do when their layers
come out slightly wrong. It can also test and retune stacks that you already have.

## Running a search
You need Stet and a C compiler. The program needs the folder main.foreign that's built beside it.

    stet build
    tmp/main --top 1 examples/phone_lens.json

That takes about 15 seconds on four cores, and the report begins:

    Goal: at most 0.75% reflected, for 13 colors at 3 angles, with each layer off by up to 1 nm.
    Bare glass reflects up to 6.777%.

    #1 PASS: 6 layers, 0.412% at worst
      Layer  Material  Thickness  Steps  Off alone  In worst case
          1  MgF2          73 nm     73     0.351%  thin
          2  Al2O3         32 nm     16     0.370%  thick
          3  TiO2       101.5 nm    203     0.347%  thick
          4  Al2O3         68 nm     34     0.361%  thin
          5  SiO2         116 nm    116     0.344%  thick
          6  Al2O3        158 nm     79     0.343%  thick
      Variations tested:        77
      Worst sampled reflection: 0.412% at 510 nm, 30 degrees, s-polarized
      With exact thicknesses:   0.341%
      Least transmission:       99.252%
      Closest control:          layer 2 (Al2O3)

The report shows the best three stacks, or as many as `--top N` asks for, and also the passing stack
with the fewest layers. The program exits with 0 if a stack passed, 1 if none did, 2 for bad input
and 3 if the report couldn't be written.

## Reading the report
Each stack that's shown has had a *full test*, on these variations: the exact stack, each layer alone
too thin and too thick, and every *corner*, where all the layers are off at once. Each variation is
tested at all of your colors and angles, in both polarizations.

A stack **passes** if every variation meets your goals. A figure that equals a goal, to the nearest
0.000000001%, meets it. If you set a goal for transmission, a stack that misses it is **too dark**, and
its least transmission is marked "(below the goal)". A stack that isn't too dark is **better** than one
that is. Otherwise, the better stack is the one with the lower worst reflection.

Layer 1 faces the air. "In worst case" is the variation that reflected most, and "Off alone" is the
worst reflection when only that layer is off. The layer where that's highest needs the closest control.
But if a stack fails only by being too dark, it's the layer whose error alone leaves the least
transmission, and the report adds "for transmission". A tie goes to the outer layer.

A stack whose calculation creates light or overflows is **rejected**, and gets no rank or figures.

## Writing a brief
The brief is a JSON file, or `-` for standard input. The example's indexes are only illustrative.

| Field | Meaning |
|-|-|
| `glass` | The lens's index table |
| `ambient_n` | The index of what the light arrives through. It's 1 if left out |
| `materials` | Each has a `name`, an `index` table, a manufacturing `step_nm`, and limits `min_nm` and `max_nm` |
| `wavelengths_nm`, `angles_deg` | The light to sample. Angles are from the normal, from 0 to below 90 |
| `tolerance_nm` | How far each layer may be off, either way |
| `max_reflection_percent` | The most that any sample may reflect in a stack that passes |
| `min_transmission_percent` | The least that any sample may transmit in a stack that passes, from 0 to 100. It may be left out |
| `max_layers` | The deepest stack to try or to accept, from 1 to 12 |

An index table is rows such as `{"nm": 400, "n": 2.54, "k": 0.002}`, in order of wavelength, and is
interpolated linearly. `k` is the absorption, and is 0 if left out. `[{"n": 1.38}]` holds for every color.

## Testing and retuning your own stacks
`--stacks FILE` replaces the search, and gives each of your stacks the full test.

    tmp/main --stacks examples/stacks.json examples/phone_lens.json

Put them all in one file, since a second `--stacks` is refused. FILE is JSON, or `-` for standard
input unless the brief is too. Layers run from the outside in:

    [{"name": "Line A", "layers": [
      {"material": "MgF2", "nm": 98},
      {"material": "Al2O3", "nm": 82, "fixed": true}]}]

Each stack needs its own name, and from 1 to `max_layers` layers of the brief's materials, with no two
neighbors alike. A thickness that's between steps or outside its limits is refused, and the message
gives the nearest that's allowed. All your stacks are shown, best first, whatever `--top` says. A tie
goes to fewer layers, and then to the file's order. Exit code 1 means only that none of yours passed.

Add `--retune NM` to improve each stack by moving its layers up to NM nanometers either way, where NM
is above 0. A `fixed` layer doesn't move, but is still off by the tolerance in tests.

    tmp/main --stacks examples/stacks.json --retune 10 examples/phone_lens.json

The report is then for the new thicknesses, and each stack's details end with the ones that you gave:

    #1 PASS: 6 layers, 0.423% at worst (Line A)
      ...
      Before retuning:          80, 30, 108, 72, 110, 160 nm, 2.257% at worst

## Limits
**A PASS covers only what was tested.** Nothing between your colors and angles is tested, so list enough
of them. A layer is tested only exact and off by the whole tolerance, which suits a tolerance far below
a quarter wave. One near a half wave can pass where a smaller one fails. A coating can also hide its
reflections by absorbing the light, and a PASS promises nothing about that without a goal for transmission.

**Searching and retuning can miss the best design,** so try another `--seed N` for a second opinion.
The search favors layers within about half a wave of their minimum thickness, and may stop short of
`max_layers` once a stack passes. Offering a material that absorbs light can make it miss a pass, so
if nothing passes, try without that material. Searching and retuning prefer thicknesses that aren't
too dark. But where retuning finds no pass, it chooses among those that reflect no more than yours, so
a stack that's too dark may stay so.

**Deep stacks are slow,** since 12 layers have 4,121 variations. On four cores, with the example's
materials and nothing passing, a search takes about 80 seconds for 9 layers and about 9 minutes for
12. Retuning takes about a second for the example, and about 15 for a stack of 12 layers. Both take
about twice as long when few stacks can meet a goal for transmission. The time can double again if a
search with that goal finds no pass, since a second search then ignores it, or if retuning has to look
for a pass for a stack that fails only by being too dark.

## What's proved
The optics are calculated in C, and aren't proved. What follows holds whatever numbers the C returns,
in any run that finishes. It's about your input once it has been read, and about the figures before
they're rounded and printed.

**The factory can make every stack.** Each layer is one of your materials, a whole number of its steps
and within its limits. No two neighbors share a material, and a ranked stack has from 1 to
`max_layers` layers.

**The figures and the verdict are those of the full test.** However many layers a stack has, the C is
asked about every variation of its own rounded thicknesses, at every color and angle. The worst and
exact reflections, the least transmission, "Off alone", "In worst case" and the layer for closest
control all come from those answers, as "Reading the report" describes. So does whether the stack
passes or is too dark. No corner reflects more than the stack's worst reflection.

**No verdict rests on light that was created.** Every answer in a full test is checked as the program
runs. The stack is rejected if reflection plus transmission is above 1 + 1e-9, or a share is negative
or isn't a number, and for nothing else.

**A search ranks the best that it tested.** Of the stacks that got a full test and weren't rejected,
it ranks the best for each sequence of materials, once, and ranks nothing else. No stack comes after a
worse one, and the report has just the first `--top` and the best of the passing stacks with the
fewest layers. Most thicknesses only get a quick score on the way, and aren't covered.

**A search goes deep before it gives up.** It tests at least one stack, so the ranking is empty only
if every test was rejected. If nothing passes, it has searched with the same seed and no regard for
transmission. It has then also ranked a stack of every depth up to `max_layers`, provided that there
are two materials or more and no test was rejected.

**None of your own stacks is lost.** Each is ranked and shown, with none after a worse one, or else
it's listed as rejected because its test as given was.

**Retuning never gives back a worse stack.** It keeps your materials, their order and your `fixed`
layers, and moves no layer by more than NM. It gives back your own thicknesses or strictly better
ones, and raises the worst reflection only to turn a FAIL into a PASS. If any thicknesses pass a full
test on the way, the result passes and reflects no more than they do. It ends only when no allowed
move of one layer by one step is better, leaving aside those that are rejected, or that fail and
reflect more than your stack did. So it never turns a PASS into a FAIL, and never ends on a FAIL
that's one step from a PASS.

**The exit code agrees with the report.** It's 0 if a verdict says PASS, and otherwise 1, which means
that no ranked stack passes. If your brief or stacks are refused, or the report can't be written, it's
2 or 3.

## What's only tested
**The optics** are in src/optics.c, which runs in a sandbox and uses the GNU C library's `csqrt`, `ccos`
and `csin`. Tests compare it with textbook cases, and with another method on generated stacks. That it
gives two answers for each ray is checked on every call. That it gives the same answer each time, so
that a stack has the same figures whether it's given, retuned or found, is only tested.

**Finding good stacks** is only tested, on small briefs by comparing with every possible stack. That
includes finding thicknesses that transmit enough or that pass, and gains that need several layers to
move. It's also only tested that the second search tries the same stacks as a search with no goal for
transmission, so that adding the goal hides no stack that meets it.

**Repeating a result** is only tested: that neither the number of cores, the file's other stacks nor a
table's unused rows change it, and how a tie between stacks is broken. The C rounds reflections to 11
places, so that stacks which are the same to light almost always tie.

**Reading the input** is only tested. That covers the brief and its limits, interpolating its index
tables without copying them for each stack, each given stack's name, materials, thicknesses and
`fixed`, the messages for bad input, and exit code 2 for a bad option.

**Wording the report** is only tested. That covers rounding each figure and putting it by its label,
the thicknesses, counts, names and remarks, the worst sample's color, angle and polarization, and the
lines for the goal, bare glass, rejections and "Before retuning".

`stet prove` checks the proofs, and `stet test --scripts` runs the tests. The scripts in test/ run the
built program, and compare whole reports or work their figures out again with optics of their own. The
one in slow/ is run by hand, with `PROGRAM` set to the built program.
