# Notes

## Open questions about the spec
- **Should duplicates affect the recommendation?** The spec's first line speaks of them, but its
  rule names only yield. We follow the rule, so a count is recommended with no warning even if
  nearly all its reads are duplicates, or it usually loses a class. Only the tables show that. A
  plan could instead set a limit on each.
- **What is a false extra tag?** We count the tags in the reads beyond one for each starting
  molecule that was read, which is how far counting tags would overstate the molecules. So a
  miscopied tag isn't extra if it's the only tag that its molecule was read with.
- **Can two tags be the same by chance?** The spec gives no tag length, so we assume not: every
  starting molecule has its own tag, and every miscopy makes a new one.
- **When is a class lost?** When it has no read, whether cleanup removed it or sampling missed it.
- **Is yield measured before cleanup or after?** After, since that's the material the lab has.
- **How do dwindling reagents slow the copying?** Every class's efficiency is multiplied by the
  share of the scarcest reagent that's left: the smallest share of any, in the plan's units, so one
  copy at 4 units leaves 7/11 of 11. A copy uses the same reagents whatever its class.
- **Should trials and cycles have a limit?** The spec gives none, so there's none, and a mistyped
  count such as a billion cycles takes all the machine's memory. A limit would refuse it at once.
- **Are names that look alike the same?** We compare them exactly, so `a`, `A` and `a` with a space
  after it are three classes. Ignoring case and spaces would catch a class that was entered twice.
- **Should the report say when cleanup puts the yield out of reach?** It says that more cycles can't
  help only if the reagents couldn't give the yield even with no cleanup loss, since that's certain.
  Otherwise staff have to see from the table that the yield has leveled off.

## Rules that must always hold
1. Molecule counts are whole numbers. In a cycle they never fall, and at most double.
2. The reaction never uses more of a reagent than I supplied.
3. Every read traces to exactly one starting molecule. So each read is either the first of its
   molecule or a duplicate, and no class shows more molecules than it started with.
4. Cleanup and reading never make material: reads come only from what cleanup left.
5. The recommendation is the fewest tested cycles that reach my required yield in my required share
   of trials. If no tested count does, I'm told so, and nothing is recommended.
6. The same plan and seed give me the same report.

## Other rules that a user would notice
- Cycle counts may come in any order, or twice. Each is tested once, fewest first. 0 means no copying.
- A trial is the same reaction for every cycle count, as far as that count goes. A count's results
  don't depend on which others are tested, but reordering the classes changes the random numbers.
- If a cycle attempts more copies than the reagents allow, those that are made are chosen at random.
- A plan needs at least one class, reagent and cycle count, and each class at least one molecule.
  Names can't be blank or repeated, and a setting that isn't known is refused.
- The required share is above 0, has at most nine decimal places, and is compared exactly: two
  trials of three don't meet 0.67.
- The starting molecules and the copies that the reagents allow must total less than 2^63.
- If the system refuses it more memory, the program stops with exit code 102. A system that grants
  more than it has may kill the program instead.
- Chances and means are held to about 16 digits, so a mean above 9e15 can be off in its last ones.
  The recommendation uses each trial's exact yield.
- With no recommendation, the table of classes is for the most cycles tested.
- A mean or a percentage that's above 0 is never shown as 0, but as `<0.01` or `<0.1%`.
