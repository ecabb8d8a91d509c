# Reviews

## 2027-01-09, at a49c472: no bug found

### What I tried
- **Right numbers.** 150 random plans, with enzyme factors and depth goals, against a model of my own
  that follows every molecule and tag. All 3,090 means and shares agreed within chance. So did
  formulas for the yield's mean and spread, up to 4e18 molecules, and for duplicates, up to 1e12 reads.
- **Extremes.** 4,000 random plans, with counts near 2^63, chances next to 0 and 1, and up to 100
  cycles. None panicked or hung. The text's table of cycles agreed with the JSON, and the
  recommendations, warnings and exit codes followed from the counts. `--enzyme` always matched a plan
  that held the same products.
- **Odd input.** About 100 odd factors, options, numbers and files: repeated keys, a byte order mark,
  names with control characters, and plans cut short, doubled or nested. Also a link, a pipe, a full
  disk, and the report piped back in. Each was read rightly, or got exit code 2 or 3.
- **Size.** On four cores, the example takes 26 s with 100,000 trials, and 11 s with 2,000 classes.
  200,000 classes at two trials take 1 s, and 5,000 depths at 20 trials take 4 s.

### For the owner to decide
README.md or NOTES.md names each of these, so none is a bug. Each could still mislead or hurt a user.

1. **Should the report say when `--enzyme` held an efficiency at 1?** With only the first two classes
   of examples/library.json, `--enzyme 1.06` and `--enzyme 2` give the same yields and reads. The
   saved report says "enzyme factor 2", though those classes copied only 5% and 1% better.
2. **Should it say when cleanup or the efficiencies put the yield out of reach?** README.md says to
   try more cycles if plenty of reagent is left. The example with `"required_yield": 9e11` and
   `"cycles": [16]` has "96.4% left", yet 100 cycles fail too. With `--enzyme 0` the example has
   "100.0% left", though nothing can ever be copied.
3. **Should it say when a greater tested count has a depth that passes?** Take 1,000 molecules with
   efficiency 0.9 and cleanup loss 0.9, 1e9 of reagent, 5,000 reads, a required yield of 1,000 in 0.95
   of trials, and `required_molecules` 900. With `"cycles": [4, 10]` it says "No recommended depth"
   and exits with 4. With `[10]`, 5,000 reads pass in 100/100 trials.
4. **Should a count whose reads are nearly all duplicates get a warning?** Take 10 molecules with
   efficiency 0.9, 1e9 of reagent, 100,000 reads, `"cycles": [10, 20]` and a required yield of 1e6.
   It recommends 20 cycles and exits with 0, with 99,990 duplicates. Only the tables show that.
5. **Should a script be told that the planned depth fails?** examples/depths.json plans 4,000,000
   reads, which pass in 0/200 trials. The exit code is 0, and `--json` has no warning, so a script
   has to look that depth up in `depths`.
6. **Should classes × trials have a limit?** 300 classes at 100,000 trials take 1.6 GB, even with no
   cycles. At that rate 3,000 classes would need 16 GB, and nothing warns of it first.

I also tried NOTES.md's last gap, where `--enzyme` and a hand-edited plan differ by chance. On the
example they did for 251 of the 501 factors from 0.5 to 1, but always recommended the same count.
