# Notes

## Open questions about the spec
**May the message for a setting in the wrong place be changed?** A plan with `"trials": 5` inside
`sequencing` is rightly refused, but is told `"sequencing": must be a whole number from 1 to 100000…`,
when it should be told that `trials` isn't allowed there. The same happens to a misplaced `count`,
`reads`, `amount`, `required_yield`, `required_molecules` or `min_per_class`. That falls short of rule
12. It was found while tidying, when no message was to change, so it's still there.

## Rules that must always hold
1. Molecule counts are whole numbers. In a cycle they never fall, and at most double.
2. The reaction never uses more of a reagent than I supplied.
3. Every read traces to exactly one starting molecule. So each read is either the first of its
   molecule or a duplicate, and no class shows more molecules than it started with.
4. Cleanup and reading never make material: reads come only from what cleanup left.
5. The recommendation is the fewest tested cycles that reach my required yield in my required share
   of trials. If no tested count does, I'm told so, and nothing is recommended.
6. The line that explains a shortfall describes the same trials as the tables above it: the starting
   molecules plus the copies made, less those lost in cleanup, are the yield.
7. The recommended depth is the least tested at which my required share of trials pass, each meeting
   the yield and every goal in that same trial.
8. No result depends on what else I ask for. With the same seed and enzyme factor:
   - a cycle count's results, and the depth and passing trials in the line "With … cycles", are those
     that I'd get by listing only that count
   - a depth's numbers are those that I'd get at that count by setting `reads` to that depth
   - adding `sequencing` changes neither the recommended count nor any number reported without it.
9. Everything in a report goes by the same enzyme factor: every cycle count, every depth, the line
   that explains a shortfall, and both recommendations. A factor of 1 changes none of the results.
10. The same plan, seed and enzyme factor give me the same report.
11. A plan with a cycle count above 100, or more than 100,000 trials, is never simulated.
12. A refused value's message names its setting, says nothing untrue of it, and asks only for
    something that would be accepted.

## Other rules that a user would notice

### Reading a plan
- Besides a value outside its range, these are refused: a setting that isn't known; a null; a blank
  or repeated name; no class, reagent or cycle count; a class with no molecule; a required share of 0,
  or with more than nine decimal places; and a minus sign on a count, an amount or another quantity,
  even as `-0`.
- Two refusals name no setting. Text that isn't JSON, such as `nan` or `.5`, gets only its position,
  except for `NaN`, `Infinity` and `-Infinity`. And the starting molecules and the copies that the
  reagents allow must total less than 2^63, which is a rule for the whole plan.
- Names are compared exactly, so `a`, `A` and `a` with a space after it are three classes.
- Cycle counts may come in any order, or twice. Each is tested once, fewest first.
- An enzyme factor and the required share go by their value, so `1.2500` and `125e-2` are both 1.25.
  The factor can only be given on the command line, and not in a plan.

### Simulating
- Tags never match by chance: every starting molecule has its own, and every miscopy makes a new one.
- The share that's left of a reagent is in the plan's units, so one copy at 4 units leaves 7/11 of 11.
  A copy uses the same reagents whatever its class. If a cycle attempts more copies than the reagents
  allow, those that are made are chosen at random.
- A trial has the same reaction and cleanup at every depth, but its reads are drawn afresh. So by
  chance a trial can read fewer starting molecules at a slightly greater depth.
- Reordering the classes changes the random numbers.
- Chances, means and an efficiency times the enzyme factor are held to about 16 digits. So a mean
  above 9e15 can be off in its last ones. And if that product's last digit differs from the number
  that I'd type into the plan, the two reports can differ by chance, as two seeds' do.
- If the system refuses it more memory, the program stops with exit code 102. A system that grants
  more than it has may kill the program instead.

### Judging and reporting
- Each trial's exact yield is compared with the required yield, and the share of trials is compared
  exactly too: two trials of three don't meet 0.67.
- A trial's duplicate rate is that of all its classes together, out of the reads that it really got,
  which are fewer than the depth if the yield is.
- With no recommendation, the table of classes is for the most cycles tested.
- The shortfall's scarcest reagent is chosen by exact division, and not in whole copies. A tie goes to
  the first in the plan, and an amount of 0 has 0.0% left.
- "No depth can help" isn't said if cleanup is what leaves too few molecules.
- A mean between 0 and 0.01 is shown as `<0.01`, and never as 0.
