# Notes

## Open questions about the spec
None.

## Rules that must always hold
1. Molecule counts are whole numbers. In a cycle they never fall, and at most double.
2. The reaction never uses more of a reagent than I supplied.
3. Every read traces to exactly one starting molecule. So each read is either the first of its
   molecule or a duplicate, and no class shows more molecules than it started with.
4. Cleanup and reading never make material: reads come only from what cleanup left.
5. The recommendation is the fewest tested cycles that reach my required yield in my required share
   of trials. If no tested count does, I'm told so, and nothing is recommended.
6. The same plan, seed and enzyme factor give me the same report.
7. A plan with a cycle count above 100, or more than 100,000 trials, is never simulated.
8. The line that explains a shortfall describes the same trials as the tables above it: the starting
   molecules plus the copies made, less those lost in cleanup, are the yield.
9. The recommended depth is the least tested at which my required share of trials pass, each meeting
   the yield and every goal in that same trial.
10. A depth's numbers are exactly those that I'd get at that cycle count and seed by setting `reads`
    to that depth, whichever other depths are tested.
11. Adding `sequencing` never changes the recommended cycle count, or any number that's reported
    without it.
12. Everything in a report goes by the same enzyme factor: every cycle count, every depth, the line
    that explains a shortfall, and both recommendations.
13. An enzyme factor of 1 changes none of the results.
14. The line "With … cycles" gives just the depth and the passing trials that I'd get by listing only
    that count, with the same seed and enzyme factor.
15. A refused value's message names its setting, and says nothing untrue of it.

## Other rules that a user would notice
- The recommended cycle count goes by yield alone, even if nearly all its reads are duplicates, or
  it usually loses a class. Only `sequencing` judges the reads, and it never changes that count.
- Extra tags are those in the reads beyond one for each starting molecule that was read. So a
  miscopied tag isn't extra if it's the only tag that its molecule was read with.
- Tags never match by chance: every starting molecule has its own, and every miscopy makes a new one.
- A class is lost when it has no read, whether cleanup removed it or sampling missed it.
- Yield is measured after cleanup.
- The scarcest reagent slows the copying: every class's efficiency is multiplied by the smallest
  share that's left of any reagent, in the plan's units, so one copy at 4 units leaves 7/11 of 11. A
  copy uses the same reagents whatever its class.
- Names are compared exactly, so `a`, `A` and `a` with a space after it are three classes.
- Cycle counts may come in any order, or twice. Each is tested once, fewest first. 0 means no copying.
- A trial is the same reaction for every cycle count, as far as that count goes. A count's results
  don't depend on which others are tested, but reordering the classes changes the random numbers.
- If a cycle attempts more copies than the reagents allow, those that are made are chosen at random.
- A plan needs at least one class, reagent and cycle count, and each class at least one molecule.
  Names can't be blank or repeated, and a setting that isn't known is refused.
- A refused value's message asks only for something that would be accepted. For a cycle count or
  `trials`, it gives the limit.
- `NaN`, `Infinity` and `-Infinity` are refused like any other value of the wrong kind. Anything else
  that isn't JSON, such as `nan` or `.5`, is a syntax error, with a position and no setting.
- The required share is above 0, has at most nine decimal places, and is compared exactly: two
  trials of three don't meet 0.67.
- The starting molecules and the copies that the reagents allow must total less than 2^63. That
  refusal is of the whole plan, so it names no one setting.
- A count, an amount or another quantity can't have a minus sign, even as `-0`.
- If the system refuses it more memory, the program stops with exit code 102. A system that grants
  more than it has may kill the program instead.
- Chances and means are held to about 16 digits, so a mean above 9e15 can be off in its last ones.
  The recommendation uses each trial's exact yield.
- With no recommendation, the table of classes is for the most cycles tested.
- The report says that more cycles can't help only if the reagents couldn't give the yield even with
  no cleanup loss. Any other shortfall gets the line about the scarcest reagent and the cleanup.
- That line's reagent has the least `amount` divided by `per_copy`, compared exactly and not in whole
  copies. A tie goes to the first in the plan, and an amount of 0 has 0.0% left.
- A mean that's above 0 is never shown as 0, but as `<0.01`.
- A trial has the same reaction and cleanup at every depth, but its reads are drawn afresh. So by
  chance a trial can read fewer starting molecules at a slightly greater depth.
- A trial's duplicate rate is that of all its classes together, out of the reads that it really got,
  which are fewer than the depth if the yield is. `min_per_class` counts starting molecules, not reads.
- A plan whose own `reads` gets the warning still exits with 0. `--json` has the same exit codes.
- "No depth can help" goes by the plan's starting counts alone. It isn't said if cleanup is what
  leaves too few.
- A null for `sequencing`, or for a setting in it, is refused like any other null.
- An efficiency that `--enzyme` would take above 1 stops there. The run isn't refused, and the report
  doesn't say which classes were held at 1.
- An enzyme factor goes by its value, as the required share does: `1.2500` and `125e-2` are both 1.25.
  It can only be given on the command line, and not in a plan.
- An efficiency times the factor is held to about 16 digits too. If its last one differs from the
  number that I'd type into the plan, the two reports can differ by chance, as two seeds' do.
