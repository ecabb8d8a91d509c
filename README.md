# copycycles

A lab copies scarce, tagged DNA before it sequences it. Too few cycles of copying give too little
material. With too many, the fragments that copy best crowd out the rest, and the reads fill with
duplicates. copycycles is a command that helps you choose the number of cycles.

You describe your fragments, reagents and cleanup in a plan. The command simulates the copying, the
cleanup and the reading many times over, and each of those runs is called a trial. It then recommends
the fewest of your cycle counts that give enough material in enough of the trials. It can also
[choose how deeply to read](#choosing-a-depth), and [try a better or a worse enzyme](#trying-another-enzyme).

It's proved that the simulation never makes more molecules than doubling and the reagents allow, and
that the recommendation follows from the trials. That the trials are realistic is only tested.
[The full list](#whats-proved-and-whats-tested) is below.

## Choosing a cycle count

In this folder, build the program and run it on the example plan:

    stet build
    tmp/main examples/library.json

That plan has four classes of fragment, and asks for 20 billion molecules in 95% of 200 trials.
The run prints:

```text
Means of 200 trials, with seed 1:

Cycles            Yield  Enough in    Reads  Duplicates  Dup. rate  Lost classes  Extra tags
     0          740,140      0/200  500,000           0       0.0%             0           0
     4        9,552,277      0/200  500,000     109,109      21.8%             0         157
     8      129,049,813      0/200  500,000     119,962      24.0%             0         368
    12    1,796,600,148      0/200  500,000     125,912      25.2%          0.22         603
    14    6,737,358,377      0/200  500,000     128,269      25.7%          0.53         725
    16   25,110,012,109    200/200  500,000     130,176      26.0%          0.68         848
    18   90,382,343,744    200/200  500,000     131,670      26.3%          0.83         975
    20  284,485,524,903    200/200  500,000     132,801      26.6%          0.94       1,082
    24  689,479,102,178    200/200  500,000     133,549      26.7%          0.94       1,176
    28  690,592,189,396    200/200  500,000     133,586      26.7%          0.89       1,182

Classes after 16 cycles:

Class                  Yield  Of start  Of reads  Dup. rate  Lost in
balanced      20,591,488,048     60.0%     82.0%      28.0%    0/200
short          3,560,524,619     15.0%     14.2%      20.4%    0/200
GC-rich          957,980,199     25.0%      3.8%       4.3%    0/200
rare hairpin          19,243     <0.1%     <0.1%       0.0%  135/200

Recommended: 16 cycles, the fewest tested that reach a yield of 20,000,000,000 in 95% of trials.
```

The first table has a row for each cycle count that the plan lists. Here 14 cycles never give enough
and 16 always do, so 16 are recommended. The recommendation goes by yield alone, even if nearly all
the reads are duplicates, so look at the other columns too. The second table shows what that count
does to each class: the rare hairpin gets no read at all in 135 of the 200 trials.

| Column | Meaning |
|-|-|
| Yield | The molecules that are left after cleanup |
| Enough in | The trials that reached the required yield |
| Duplicates, Dup. rate | The reads beyond one for each starting molecule read, and their share of the reads |
| Lost classes, Lost in | The classes that got no read, and the trials in which a class got none |
| Extra tags | False extra tags: the different tags in the reads, beyond one for each starting molecule read |
| Of start, Of reads | A class's share of the starting molecules, and of the reads |

**Few extra tags don't mean that the tags are accurate.** A miscopied tag isn't extra if it's the only
tag that its molecule was read with. With a `tag_miscopy_chance` of 0.1 and 1,000 reads, the example
shows 0.52 extra tags at 16 cycles, though about half of the reads would have a wrong tag.

### Writing your own plan

Copy [examples/library.json](examples/library.json), and change its settings. Chances and shares run
from 0 to 1. `count`, `amount`, `reads` and `required_yield` are whole, and may be written as `2.5e12`.
A setting with no default is required.

| Setting | Meaning | Default |
|-|-|-|
| `classes`: `name`, `count` | A kind of fragment, and its starting molecules | |
| `classes`: `efficiency` | The chance that a molecule is copied in a cycle, with full reagents | |
| `classes`: `cleanup_loss` | The chance that a molecule is lost in cleanup, after the last cycle | 0 |
| `reagents`: `name`, `amount` | A reagent, and how much of it there is, in any unit | |
| `reagents`: `per_copy` | How many of those units one copy uses | 1 |
| `tag_miscopy_chance` | The chance that a copy gets a wrong tag, which its own copies inherit | 0 |
| `reads` | How many different molecules to read. If the yield is less, all are read | |
| `cycles` | The cycle counts to test, each from 0, which is no copying, to 100 | |
| `required_yield`, `required_share` | The molecules needed after cleanup, and in what share of trials | |
| `trials`, `seed` | How many trials to run for each count, at most 100,000, and their seed | 100, 1 |
| `sequencing` | Depths to try, and goals for the reads: see [Choosing a depth](#choosing-a-depth) | none |

In each cycle, every efficiency is multiplied by the share of the scarcest reagent that's left.

### If no count is recommended

The report then goes on to say what holds the yield back. If the reagents couldn't give it even with
no cleanup loss, it says "More cycles can't help", and you need more of them. Otherwise it has a line
about the most cycles tested, such as this one for the example with a required yield of 9e11:

```text
After 28 cycles, the scarcest reagent (nucleotides) has <0.1% left, and cleanup loses 30.9% of the molecules.
```

If little of the reagent is left, more cycles can add little, so supply more of it or improve the
cleanup. **If plenty is left, more cycles may still not be enough:**
- Cleanup may lose too much. That same plan has 96.4% left after 16 cycles, yet 100 cycles fail too.
  Its reagents can make about 1e12 molecules, and cleanup leaves only 6.9e11 of those.
- The fragments may copy too poorly. With `--enzyme 0`, all of the reagent is left, and nothing is
  ever copied.

To find out, add greater counts to `cycles`, up to the limit of 100, and run the plan again.

## Choosing a depth

Too few reads miss molecules, and too many are mostly duplicates. A plan with `sequencing` tries
several depths, or numbers of reads, at the recommended cycle count. That count still goes by yield
alone, and if there's none, no depth is tested.

| Setting in `sequencing` | Meaning | Default |
|-|-|-|
| `depths` | Numbers of reads to try, besides the plan's own `reads`. One above the yield reads everything | none |
| `required_molecules` | The fewest starting molecules that a trial must read | |
| `max_duplicate_rate` | The highest share of a trial's reads that may be duplicates, to at most nine decimal places | 1 |
| `min_per_class` | The fewest starting molecules that a trial must read of every class | 0 |

Depths and numbers of molecules are whole, and may be written as `2.5e5`.

A trial passes if it reaches the required yield and meets all three goals. Equalling a goal meets it.
The recommended depth is the least tested that passes in `required_share` of the trials.

[examples/depths.json](examples/depths.json) is the first example with 4,000,000 reads, and:

    "sequencing": {"depths": [1e5, 2.5e5, 5e5, 1e6, 2e6], "required_molecules": 3e5, "max_duplicate_rate": 0.45}

`tmp/main examples/depths.json` still recommends 16 cycles, and then prints:

```text
Reading after 16 cycles:

    Depth      Reads  Molecules  Dup. rate  Lost classes  Extra tags  Molecules met  Dup. met  Classes met   Passed
  100,000    100,000     93,831       6.2%          0.93       43.99          0/200   200/200      200/200    0/200
  250,000    250,000    213,873      14.5%          0.82         248          0/200   200/200      200/200    0/200
  500,000    500,000    369,824      26.0%          0.68         848        200/200   200/200      200/200  200/200
1,000,000  1,000,000    569,298      43.1%          0.46       2,562        200/200   200/200      200/200  200/200
2,000,000  2,000,000    747,163      62.6%          0.20       6,412        200/200     0/200      200/200    0/200
4,000,000  4,000,000    851,297      78.7%          0.06      13,464        200/200     0/200      200/200    0/200

Recommended depth: 500,000, the least tested that passes in 95% of trials.
Warning: the planned depth of 4,000,000 passes in only 0/200 trials.
```

Molecules is the mean of starting molecules read. Each "met" column counts the trials that meet that
one goal, whatever else they miss. Here 250,000 reads find too few molecules, and 2,000,000 have too
many duplicates. The warning says that the plan's own `reads` misses the required share.

Add `"min_per_class": 1` to insist on the rare hairpin, and the best is 1,000,000 reads, which pass
in 108/200 trials. So the exit code is 4, and the report ends:

```text
No recommended depth: no tested depth passes in 95% of trials.
```

If the goals ask for more molecules than the plan starts with, in all or in some class, it adds "No
depth can help". Otherwise it tries the depths at each greater tested count. If one passes in the
required share, it adds a line with the fewest such cycles, and the least depth that passes there:

```text
With 10 cycles, a depth of 5,000 passes in 100/100 trials.
```

That's the depth and the passing trials that you'd get by listing only that count in `cycles`. The
line changes neither recommendation, and the exit code is still 4. The example has no such count.

With `--json`, there's no such search. That report ends with `recommended_depth`, which is null if
there's none, and `depths`. Each of those has `depth`, `trials_passing` and `trials_meeting`
(`molecules`, `duplicates`, `classes`), and then `mean`, `mean_lost_classes` and `classes` as in `results`.

## Trying another enzyme

`--enzyme FACTOR` multiplies every class's `efficiency` by FACTOR for that run. So `--enzyme 0.9`
copies 10% worse, and `--enzyme 1.25` copies 25% better: an efficiency of 0.6 becomes 0.54 or 0.75.
FACTOR is a decimal number from 0 to 2, with at most three decimal places, and anything else gets
exit code 2. It can be given with `--seed` and `--json`.

**An efficiency stops at 1,** since a molecule is copied at most once in a cycle. So 1.25 takes both
0.8 and 0.95 to 1, and a better enzyme does most for the classes that copy worst. The report doesn't
say which classes were held at 1. Dwindling reagents slow the new efficiencies as they do the plan's
own. A copy's reagents, the chance of a miscopied tag and the cleanup don't change.

The whole report goes by that factor, and its first line gives it. With
`tmp/main examples/depths.json --enzyme 0.9`, the example needs two more cycles, and the same depth.
These are three of its lines:

```text
Means of 200 trials, with seed 1 and enzyme factor 0.9:
Recommended: 18 cycles, the fewest tested that reach a yield of 20,000,000,000 in 95% of trials.
Recommended depth: 500,000, the least tested that passes in 95% of trials.
```

With `--json`, the factor is `enzyme_factor`, straight after `trials`. Without `--enzyme`, neither
report mentions a factor.

## What's proved, and what's tested

The proofs show that a trial's counts stay within limits, and that the recommendations follow from
those counts. **That the counts are realistic is only tested.** Code that copied too much or too
little, lost the wrong share in cleanup, or miscounted duplicates or extra tags could still meet every
proof, and recommend the wrong cycle count or depth.

The rules below are proved for every plan, seed and enzyme factor, of any run that finishes. They
start from the plan and options once they're read, and stop at the results before they're printed.

In each trial:
- Counts are whole numbers. In a cycle a class's count never falls, and at most doubles. So its yield
  is at most its starting count, doubled once for each cycle.
- Copying never uses more of any reagent than the plan supplies, and the yield is never more than the
  starting molecules and the reagents could make.
- Each read is counted once, as the first of a starting molecule of its class or as a duplicate. A
  class that has reads shows at least one starting molecule, and never more than it began with. It
  has no more extra tags than duplicates.
- Cleanup never adds molecules, and no class has more reads than cleanup left of it. The reads total
  what the plan asked for, or the whole yield if that's less.
- With no cleanup loss, a class yields at least what it began with. With no cycles or an efficiency
  of 0, it yields no more than that, and has no duplicates. With no chance of a miscopy, there are no
  extra tags.

Choosing a cycle count:
- A plan with a cycle count above 100, or more than 100,000 trials, is never simulated.
- Each tested count has one result, fewest cycles first. Its lowest and highest yields, "Enough in"
  and "Lost in" are counted rightly from its trials.
- The recommendation is the fewest tested cycles whose trials reach the required yield in the
  required share. There's none only if no tested count does, and never one for a yield that the
  reagents couldn't make.
- The totals behind the line "After … cycles, the scarcest reagent …" come from the same trials as
  that count's row, and add up: the starting molecules plus the copies, less those lost in cleanup,
  are the yield.
- The scarcest reagent has the least `amount` divided by `per_copy`, and is the first of any that tie.
- The trials that a share below 1 needs are 1 / (1 - share), rounded up. That's the fewest at which
  one trial can fail and the share still be met.

Choosing a depth:
- With `sequencing` and a recommended count, each depth and the plan's own `reads` has one result,
  least first. Otherwise no depth is tested.
- A depth's means and classes are exactly those that you'd get by setting `reads` to it. Its "Passed"
  and its three "met" columns are counted rightly from its trials.
- The recommended depth is the least tested at which the required share of trials pass, each with the
  yield and all three goals in that same trial. There's none only if no tested depth does.
- No trial passes at a depth below `required_molecules`, or with a class lost if `min_per_class` is
  above 0. None passes at any depth if the goals ask for more molecules than the plan starts with.
- `sequencing` changes neither the recommended cycle count nor any count's results.
- The numbers for the line "With … cycles" are found just when a count is recommended, no depth is,
  and a tested depth passes at a greater tested count. They're the fewest such cycles, the least such
  depth, and its passing trials. If listing only that count recommends it, the depth and the passing
  trials are the same there.

Trying another enzyme:
- `--enzyme` multiplies every efficiency by its factor, stopping at 1, and changes nothing else in the
  plan. A factor above 1 never lowers an efficiency, and one below 1 never raises it.
- All of a report's results go by that one factor: every cycle count, every depth, the totals behind
  the line about the scarcest reagent, the line "With … cycles", and both recommendations. A factor
  of 1 changes none of them.

These things are only tested:
- That copying, cleanup, miscopied tags and reading happen with the right chances, with or without
  `--enzyme`. The random draws are compared with textbook distributions, and whole trials with a model
  that follows every molecule, with its origin and its tag, and every unit of each reagent.
- That copying slows with the share that's left of the scarcest reagent.
- That trials don't repeat each other, and that a trial is the same reaction for every cycle count.
- That the count in the line "With … cycles" is recommended if it's the only one listed.
- Reading the plan and the options, and refusing bad ones with a true message that names the setting.
  One case is known to fail: a setting in the wrong place can get a misleading message, as
  [NOTES.md](NOTES.md) describes.
- Every mean and percentage, printing the tables, the JSON and the enzyme factor, and the exit codes.
  A script checks that the examples print what's shown above.
- When the report says "More cycles can't help" or "No depth can help", or warns of the planned depth or
  of too few trials.
- When it gives the line about the scarcest reagent, and that the line is for the most cycles tested.
- That the same plan, seed and factor give the same report, on any number of cores.

The plan's ranges are checked as it's read, and overflow and indexes are checked as the program runs.

## The fine print

### Options and exit codes

The command is `tmp/main PLAN`, where PLAN is a file, or `-` to read the plan from standard input.

| Option | What it does |
|-|-|
| `--seed N` | Uses other random numbers, in place of those from the plan's `seed` |
| `--enzyme FACTOR` | Multiplies every efficiency: see [Trying another enzyme](#trying-another-enzyme) |
| `--json` | Prints JSON, which also has each count's lowest and highest yield, and its classes |

| Exit code | Meaning, with or without `--json` |
|-|-|
| 0 | A cycle count is recommended, and so is a depth if the plan has `sequencing`. There may be warnings |
| 1 | No cycle count is recommended |
| 2 | The plan or the command line was refused |
| 3 | The report couldn't be written |
| 4 | A cycle count is recommended, but no tested depth is |

A plan with a cycle count above 100, or more than 100,000 trials, is refused before anything is
simulated, with a message that gives the setting and its limit. So is one with `NaN`, `Infinity` or
`-Infinity` in any setting, with a message that says what that setting accepts.

### Percentages

Only none is `0.0%`, and only all is `100.0%`. A percentage between 0 and 0.1 is shown as `<0.1%`, and
one between 99.9 and 100 as `>99.9%`, however near the end it is. The required share is shown exactly.

In the line about a shortfall, the scarcest reagent is the one with the least `amount` divided by
`per_copy`. What's left is its mean units left over the trials, as a share of its `amount`. The loss is
the molecules that cleanup removed, as a share of those there were before it, over all classes and trials.

### Too few trials

A share below 1 needs at least 1 / (1 - share) trials, rounded up: 20 for 0.95, and 1,000 for 0.999.
With fewer, every trial has to succeed, so the run can't tell that share from 100%. The report's very
last line then says so, with or without a recommendation, and even if a plan can't have that many:

```text
Warning: a share of 99.9% needs at least 1,000 trials, and this run had 200.
```

**Having enough trials for this rule is no guarantee.** A count or a depth whose real share is a
little too low can still pass by chance, and more trials only make that less likely. A share of 1
never gets the warning. It changes no exit code, and isn't in the JSON.

### Time and memory

Molecules are counted and not stored, and reads are traced back through the cycles in bulk, so a
billion reads take only about four times as long as a thousand. The time grows with classes × trials
× the sum of the cycle counts: the example takes 0.1 s on four cores, and with 2,000 classes about
80 s. Memory grows with classes × trials and with classes × cycles: **300 classes at 100,000 trials
take about 1.6 GB.** Classes have no limit, and nothing warns you of a plan that won't fit.

Each depth takes about as long as one more test of the recommended count, and keeps a result for each
class. Depths have no limit either. If none passes, the text report may try them all again at every
greater count, so its time can grow with depths × counts.
