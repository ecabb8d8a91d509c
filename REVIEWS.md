# Reviews

## 2027-01-09, at a49c472: no bug found

### What I tried
- **Right numbers.** 150 random plans, with enzyme factors and depth goals, against a model of my own
  that follows every molecule and tag. All 3,090 means and shares agreed within chance. So did
  formulas for the yield's mean and spread, up to 4e18 molecules, and for duplicates, up to 1e12 reads.
- **Extremes.** 4,000 random plans, with counts near 2^63, chances next to 0 and 1, and up to 100
  cycles. None panicked or hung. The text's table of cycles agreed with the JSON, and the
  recommendations, warnings and exit codes followed from the counts. `--enzyme` always matched a plan
  that held the same products.
- **Odd input.** About 100 odd factors, options, numbers and files: repeated keys, a byte order mark,
  names with control characters, and plans cut short, doubled or nested. Also a link, a pipe, a full
  disk, and the report piped back in. Each was read rightly, or got exit code 2 or 3.
- **Size.** On four cores, the example takes 26 s with 100,000 trials, and 11 s with 2,000 classes.
  200,000 classes at two trials take 1 s, and 5,000 depths at 20 trials take 4 s.

### For the owner to decide
README.md or NOTES.md names each of these, so none is a bug. Each could still mislead or hurt a user.

1. **Should the report say when `--enzyme` held an efficiency at 1?** With only the first two classes
   of examples/library.json, `--enzyme 1.06` and `--enzyme 2` give the same yields and reads. The
   saved report says "enzyme factor 2", though those classes copied only 5% and 1% better.
2. **Should it say when cleanup or the efficiencies put the yield out of reach?** README.md says to
   try more cycles if plenty of reagent is left. The example with `"required_yield": 9e11` and
   `"cycles": [16]` has "96.4% left", yet 100 cycles fail too. With `--enzyme 0` the example has
   "100.0% left", though nothing can ever be copied.
3. **Should it say when a greater tested count has a depth that passes?** Take 1,000 molecules with
   efficiency 0.9 and cleanup loss 0.9, 1e9 of reagent, 5,000 reads, a required yield of 1,000 in 0.95
   of trials, and `required_molecules` 900. With `"cycles": [4, 10]` it says "No recommended depth"
   and exits with 4. With `[10]`, 5,000 reads pass in 100/100 trials.
4. **Should a count whose reads are nearly all duplicates get a warning?** Take 10 molecules with
   efficiency 0.9, 1e9 of reagent, 100,000 reads, `"cycles": [10, 20]` and a required yield of 1e6.
   It recommends 20 cycles and exits with 0, with 99,990 duplicates. Only the tables show that.
5. **Should a script be told that the planned depth fails?** examples/depths.json plans 4,000,000
   reads, which pass in 0/200 trials. The exit code is 0, and `--json` has no warning, so a script
   has to look that depth up in `depths`.
6. **Should classes × trials have a limit?** 300 classes at 100,000 trials take 1.6 GB, even with no
   cycles. At that rate 3,000 classes would need 16 GB, and nothing warns of it first.

I also tried NOTES.md's last gap, where `--enzyme` and a hand-edited plan differ by chance. On the
example they did for 251 of the 501 factors from 0.5 to 1, but always recommended the same count.

## 2027-01-09, at 0056a8d: two small bugs, both in refusals' messages

Both plans are rightly refused, with exit code 2. I found no wrong result, panic or hang.

### Bugs
1. **`NaN` or `Infinity` gets advice that's refused too, and no setting is named.** Python's
   `json.dump` writes these for a missing measurement or an unlimited reagent.
   - Input: `sed 's/"efficiency": 0.7/"efficiency": NaN/' examples/library.json | tmp/main -`
   - Right answer: a message that names `classes[2].efficiency`, and asks for a number from 0 to 1.
     NOTES.md says that a refused value's message "names its setting, and asks only for something that
     would be accepted".
   - What it did: `must be JSON, which doesn't allow NaN or Infinity (send null or a string), but has
     one at line 5, column 56`. Following that advice, `null` gets "is null", `"NaN"` gets "must be
     from 0 to 1", and `"0.7"` gets "must be a number". For a plan on one line, as Python writes it,
     the only pointer is "at byte 221". Every setting does this, as does `"amount": Infinity`.
2. **A rate or share that's within its range is called "out of range",** if it has an exponent and
   more than nine decimal places.
   - Input: `sed 's/: 0.45/: 3.3333333333333335e-05/' examples/depths.json | tmp/main -`. That's how
     Python writes 1/30000.
   - Right answer: "must have at most 9 digits after the point", which is what the same number gets
     as `0.000033333333333333335`. README.md gives the range as 0 to 1.
   - What it did: `"sequencing.max_duplicate_rate": is out of range`. A `required_share` of
     `9.500000001e-1` gets the same words.

### What I tried
- **Exact chances.** 200 tiny plans, at 100,000 trials each, against a list of every possible outcome,
  with reagents running out, miscopies, cleanup and all three goals together. All 1,287 means and
  shares agreed within chance. So did 105 points in the spread of cleanup's losses, out to 1 trial in
  2,000, up to 9e18 molecules, and on both sides of where the draw changes its method.
- **Seeds.** 2,104 seeds, including negative and extreme ones, shared no trial among their first two.
  Neighbouring seeds' means weren't correlated.
- **The rest of the text.** On 2,500 random plans, the tables of classes and depths agreed with the
  JSON. All 537 lines about the scarcest reagent agreed with a second run that had no cleanup loss.
  Names with wide characters, accents and quotes came through, and were unchanged in the JSON.
- **Values.** 29 right and wrong values in each of 24 places in a plan, which found both bugs. 3,000
  spellings of a quantity were each read exactly, or rightly refused.
- **Running it.** Options before the plan, odd file names, a slow writer or reader, a named pipe,
  closed streams, UTF-16, Windows line ends and an empty environment all behaved.
- **Size.** 100,000 reagents, all 101 cycle counts, a million repeats of a count or a depth, and 300 MB
  of blank space each take about a second or less. A million classes at one trial take 4 s.

### For the owner to decide
These are new, and none breaks a stated rule. The six above are still open.

7. **Should it warn when there are too few trials to judge the required share?** Take 10 molecules
   with efficiency 0.9, 1e9 of reagent, 100 reads, `"cycles": [10, 11]` and a required yield of 4,800
   in 0.999 of trials. With the default 100 trials, it recommends 10 cycles "in 99.9% of trials", for
   157 of the seeds from 1 to 200. With 100,000 trials, 10 cycles reach only 99.67%, and it says 11.
8. **Should a percentage below 100 be shown as 100.0%?** One above 0 is never shown as 0, but the
   other end has no such rule. Take 1,000 molecules with efficiency 0.9 and cleanup loss 0.9999, 1e12
   of reagent, 100 reads, `"cycles": [15]` and a required yield of 1e6. The report says that the
   reagent "has 100.0% left, and cleanup loses 100.0% of the molecules", under a yield of 1,519.
9. **Should the report count miscopied tags that aren't extra?** NOTES.md says that a molecule's only
   tag is never extra. So examples/library.json with `"tag_miscopy_chance": 0.1` and `"reads": 1000`
   shows 0.52 extra tags at 16 cycles, though about half of the reads would have a wrong tag. That's
   right for counting molecules, but could be taken to mean that the tags are accurate.

## Since these reviews
Both bugs are fixed. The owner answered yes to questions 3 and 7, and no to question 8, and the report
now follows those answers. The other six are settled by keeping the program's behavior.
