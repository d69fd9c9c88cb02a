# Notes

## Open questions about the spec
None.

## Rules that must always hold
1. The factory can make every stack that I'm shown: each layer is a whole number of its material's steps, and within that material's limits.
2. The figures that I'm shown are for exactly the thicknesses that I'm shown.
3. A stack passes exactly when every tested variation meets my goals, at every color and angle that I listed, and a tie meets them.
4. No figure comes from a calculation that created light energy.
5. The worst reflection that I'm shown is the worst that was sampled, and stacks are ranked by it, except that those that are too dark come after all the others. Within each group, a fragile design never comes before a sturdier one.
6. The layer that I'm told to watch is the one whose error alone does the most harm: to transmission if the stack is too dark but meets my goal for reflection, and otherwise to reflection.
7. The stacks that I'm shown as the best are the best that got a full test, and the simplest one that passes is always shown.
8. The exit code agrees with the verdicts that I'm shown.
9. A search doesn't tell me that nothing passes until every number of layers that I allowed has been tried.
10. No stack that I'm shown has a corner that reflects more, at my colors and angles, than the worst that I'm shown for it.
11. Every stack gets the same kind of test, however many layers it has.
12. A stack has the same figures and verdict whether I gave it, retuned it or had it found.
13. Retuning raises a stack's worst reflection only to turn a FAIL into a PASS, and never moves a layer further than I allowed.
14. Every stack that I give is ranked or named as rejected, and no thickness of mine is rounded for me.
15. Retuning keeps my materials, their order and my fixed layers, and keeps my thicknesses unless it finds strictly better ones: they reflect less, or meet my goal for transmission where mine don't.
16. After retuning, no allowed move of one layer by one step lowers the worst reflection. A step that would make a stack too dark isn't allowed.
17. A retuned stack depends only on itself, the brief, `--retune` and `--seed`.
18. No stack passes if any tested variation transmits less than my goal, at any color or angle that I listed.
19. Retuning never turns a PASS into a FAIL, and never ends on a FAIL that's one allowed step from a PASS.
20. If a search without a goal for transmission ranks a stack that would meet both goals, the same brief and seed with that goal find a pass.

## Other rules that a user would notice
- The worse of the s and p polarizations is held to each of the brief's goals.
- A `min_transmission_percent` of `null` is the same as leaving it out.
- The tolerance is in nanometers, either way, for each layer independently. It needn't be a whole step, and a layer is tested only exact and off by all of it.
- A calculation that creates light rejects only its own stack, and the search goes on.
- Once a stack passes, the search stops when three more layers in a row have brought no better one.
- When a goal for transmission brings a second search, the report counts the stacks and the rejections of both.
- Steps, limits and the tolerance have at most three decimal places. More are refused, not rounded.
- Steps count from zero thickness. Limits that fall between steps are rounded inward, and a material with no step between its limits is refused.
- An index table that doesn't cover every wavelength is refused, and so are a negative `k`, an unknown field and two materials with one name. Case tells names apart, but spaces at either end and the way an accent was typed don't.
- A perturbed copy isn't held to the material's limits. A layer that's thinner than the tolerance is tested as missing.
- Reflections are printed rounded up and transmissions rounded down, to 0.001%. Verdicts, ranks and ties go by the reflection and the transmission to the nearest 0.000000001%. A goal with more decimals is rounded to that too, and one that's halfway goes in the stack's favor.
- A calculation that overflows is rejected like one that creates light, as happens for an opaque layer tens of micrometers thick. A search's report counts the rejections. With `--stacks` it names the stacks that were rejected as given, and says nothing of thicknesses that retuning skipped.
- In a search, each sequence of materials that got a full test is ranked and counted once, with the best thicknesses found. A tie between stacks goes to fewer layers, and a tie for closest control to the outer layer.
- With a tolerance of 0, no layer is named for closest control.
- The same brief and seed give the same report, on any number of cores.
- Bare glass is shown for comparison, and never counts as a design.
- A layer's `material` is matched to the brief's in the way that names are told apart. The report spells it as the brief does.
- If an option other than `--stacks` is repeated, the last one counts.
- Only the first mistake in a file of stacks is reported. A stack with no usable name is named by its place in the file.
- `--retune` is rounded down to whole steps of each material, so a layer whose step is larger doesn't move. Zeros after its third decimal don't count, as in the brief.
- A stack that's already too dark may be retuned to thicknesses that are darker still, if they reflect less and no pass is found.
