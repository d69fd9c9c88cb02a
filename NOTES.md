# Notes

## Open questions about the spec
None.

## Rules that must always hold
1. The factory can make every stack that I'm shown: each layer is a whole number of its material's steps, and within that material's limits.
2. The figures that I'm shown are for exactly the thicknesses that I'm shown. They and the verdict are the same whether I gave the stack, retuned it or had it found.
3. A stack passes exactly when every tested variation meets my goal for reflection, and my goal for transmission if I have one, at every color and angle that I listed. A tie meets a goal.
4. No figure comes from a calculation that created light energy.
5. Every stack gets the same kind of test, however many layers it has. The worst reflection that I'm shown is the worst that was sampled, and no corner reflects more at my colors and angles.
6. Stacks are ranked by their worst reflection, except that those that are too dark come after all the others. Within each group, a fragile design never comes before a sturdier one.
7. The layer that I'm told to watch is the one whose error alone does the most harm: to transmission if the stack is too dark but meets my goal for reflection, and otherwise to reflection.
8. The stacks that I'm shown as the best are the best that got a full test, and the simplest one that passes is always shown.
9. The exit code agrees with the verdicts that I'm shown.
10. A search doesn't tell me that nothing passes until every number of layers that I allowed has been tried. If a search without my goal for transmission ranks a stack that would meet both goals, the same brief and seed with that goal find a pass.
11. Every stack that I give is ranked or named as rejected, and no thickness of mine is rounded for me.
12. Retuning keeps my materials, their order and my fixed layers, and moves no layer further than I allowed. Its result depends only on that stack, the brief, `--retune` and `--seed`.
13. Retuning keeps my thicknesses unless it finds some with a strictly better rank, and it raises the worst reflection only to turn a FAIL into a PASS. It ends where no allowed move of one layer by one step is such a gain. So it never turns a PASS into a FAIL, and never ends on a FAIL that's one allowed step from a PASS.

## Other rules that a user would notice
**The input**
- A `min_transmission_percent` of `null` is the same as leaving it out.
- Steps, limits, the tolerance and `--retune` have at most three decimal places, not counting zeros at the end. More are refused, not rounded.
- Steps count from zero thickness. Limits that fall between steps are rounded inward, and a material with no step between its limits is refused.
- An index table that doesn't cover every wavelength is refused, and so are a negative `k`, an unknown field and two materials with one name.
- Case tells names apart, but spaces at either end and the way an accent was typed don't. A layer's `material` is matched in that way, and the report spells it as the brief does.
- Only the first mistake in a file of stacks is reported. A stack with no usable name is named by its place in the file.
- If an option other than `--stacks` is repeated, the last one counts.

**The test**
- The tolerance needn't be a whole step, and a variation isn't held to the material's limits. A layer that's thinner than the tolerance is tested as missing.
- A calculation that overflows, as happens for an opaque layer tens of micrometers thick, is rejected like one that creates light. Either rejects only its own stack, and the work goes on.
- Ranks and ties go by the reflection and the transmission to the nearest 0.000000001%, as verdicts do. A goal with more decimals is rounded to that too, and one that's halfway goes in the stack's favor.

**Searching and retuning**
- Once a stack passes, the search stops when three more layers in a row have brought no better one.
- In a search, a tie between stacks goes to fewer layers.
- The same brief and seed give the same report, on any number of cores.
- `--retune` is rounded down to whole steps of each material, so a layer whose step is larger doesn't move.
- A stack that's already too dark may be retuned to thicknesses that are darker still, if they reflect less and no pass is found.

**The report**
- Reflections are printed rounded up and transmissions rounded down, to 0.001%.
- With a tolerance of 0, no layer is named for closest control.
- Bare glass is shown for comparison, and never counts as a design.
- A search's report counts each sequence of materials that it ranked once, and each calculation that was rejected. If there was a second search, the counts cover both.
- With `--stacks`, it names the stacks that were rejected as given, and says nothing of thicknesses that retuning skipped.
