# Notes

## Open questions about the spec
- **What does it take to pass?** The spec names no target, so the brief gives one, `max_reflection_percent`.
- **Which polarization counts?** The worse of s and p, which is stricter than their average.
- **What is the tolerance?** One number of nanometers, either way, for each layer independently. It isn't a percentage, and it needn't be a whole step.
- **Does one calculation that creates light end the run?** No. It rejects the stack that it was for, and the search goes on.
- **Should a stack of over 10 layers be tested at every corner?** It gets 1,024 of them, so it has an easier test than a shallower rival. One of 12 layers showed 0.561% where its worst corner gives 0.586%. Testing them all would double a test's time with each layer.
- **Should errors smaller than the tolerance be tested?** Only none and the whole tolerance are. That found the worst case on the example's materials up to 20 nm, but a tolerance near half a wave can pass a layer that fails in between.
- **Should transmission have a goal?** It's reported but has none, so a stack that lets 7% of the light through can pass and rank first.
- **Which layer needs the closest control?** The one whose error alone does the most harm. It could instead be the one that helps most when held exact, which in the example is layer 4 and not layer 2.
- **Should thick layers be searched?** The search starts layers within about half a wave of their minimum, so it seldom proposes much thicker ones. That suits a band of colors, but for two distant laser lines a thicker layer can halve the reflection.
- **Should the search always go to `max_layers`?** It stops short once a stack passes and three more layers in a row have brought no better one, so it can miss a deeper stack that passes by more.

## Rules that must always hold
1. The factory can make every stack that I'm shown: each layer is a whole number of its material's steps, and within that material's limits.
2. The figures that I'm shown are for exactly the thicknesses that I'm shown.
3. A design passes only if every tested variation passes, at every color and angle that I listed.
4. No figure comes from a calculation that created light energy.
5. The worst reflection that I'm shown is the worst that was sampled, and stacks are ranked by it, so a fragile design never comes before a sturdier one.
6. The layer that I'm told to watch is the one whose error alone does the most harm.
7. The stacks that I'm shown as the best are the best that got a full test, and the simplest one that passes is always shown.
8. The exit code agrees with the verdicts that I'm shown.
9. I'm not told that nothing passes until every number of layers that I allowed has been tried.

## Other rules that a user would notice
- Steps, limits and the tolerance have at most three decimal places. More are refused, not rounded.
- Steps count from zero thickness. Limits that fall between steps are rounded inward, and a material with no step between its limits is refused.
- An index table that doesn't cover every wavelength is refused, and so are a negative `k`, an unknown field and two materials with one name. Case tells names apart, but spaces at either end and the way an accent was typed don't.
- A perturbed copy isn't held to the material's limits. A layer that's thinner than the tolerance is tested as missing.
- Reflections are printed rounded up and transmissions rounded down, to 0.001%. Verdicts, ranks and ties go by the reflection to the nearest 0.000000001%.
- A calculation that overflows is rejected like one that creates light, as happens for an opaque layer tens of micrometers thick. The report counts the rejections.
- Each sequence of materials that got a full test is ranked and counted once, with the best thicknesses found. A tie between stacks goes to fewer layers, and a tie for closest control to the outer layer.
- With a tolerance of 0, no layer is named for closest control.
- The same brief and seed give the same report, on any number of cores.
- Bare glass is shown for comparison, and never counts as a design.
