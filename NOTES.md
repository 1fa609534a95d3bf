# Notes

## Open questions about the spec
1. **Which false-accept probability is meant?** It's taken as the population's: the chance that a unit picked at random is both out of tolerance and passed (JCGM 106's global consumer's risk). It isn't the chance that one passed unit is bad, which can be much higher.
2. **When is a target out of reach?** On paper, narrow enough limits meet any target. So each quantity also states its resolution, limits move in steps of that, and a quantity is unable to meet its target when even the narrowest limits miss it.
3. **What does the spread describe?** It's taken as the standard deviation of the units' true values, which are normal and centered in the tolerance. The measurement uncertainty isn't subtracted from it. For a population that's off center, the stated probability can be too low. One-sided tolerances aren't supported.
4. **Is the target for a quantity or for an instrument?** One target is given for the run, and each quantity has to meet it separately. An instrument's risk over all of its quantities can be higher.
5. **What do stations export?** The spec gives no format, so README.md defines one.

## Rules that must always hold
1. Acceptance limits lie within the tolerance limits, and the lower never exceeds the upper.
2. The false-accept probability at the chosen limits is at most the target, or else the quantity is reported as unable to meet it.
3. A reading is marked pass only when it lies inside its acceptance limits.
4. Readings are parsed exactly from their decimal text, and are never rounded toward passing.
5. An instrument passes only when every quantity has been read, and every reading passes.
6. Drafts are written only into the folder that the module was handed.
