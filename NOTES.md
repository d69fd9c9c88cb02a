# Notes

## Open questions about the spec
- **What does it take to pass?** The spec names no target, so the brief gives one, `max_reflection_percent`.
- **Which polarization counts?** The worse of s and p, which is stricter than their average.
- **What is the tolerance?** One number of nanometers, either way, for each layer independently. It isn't a percentage, and it needn't be a whole step.
- **Does one calculation that creates light end the run?** No. It rejects the stack that it was for, and the search goes on.

## Rules that must always hold
1. The factory can make every stack that I'm shown: each layer is a whole number of its material's steps, and within that material's limits.
2. The figures that I'm shown are for exactly the thicknesses that I'm shown.
3. A design passes only if every tested variation passes, at every color and angle that I listed.
4. No figure comes from a calculation that created light energy.
5. The worst reflection that I'm shown is the worst that was sampled, and stacks are ranked by it, so a fragile design never comes before a sturdier one.
6. The layer that I'm told to watch is the one whose error alone does the most harm.
