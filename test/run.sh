#!/bin/sh
# Runs the built program, $PROGRAM, at the size of a real sequencing run.
set -eu

# Writes a plan with 100 classes, a billion starting molecules and a billion reads.
plan() {
  classes=
  for n in $(seq 0 99); do
    classes="$classes${classes:+,}
      {\"name\": \"c$n\", \"count\": 1e7, \"efficiency\": 0.$((500 + 5 * n)), \"cleanup_loss\": 0.2}"
  done
  echo "{\"classes\": [$classes], \"reagents\": [{\"name\": \"primer\", \"amount\": 1e15}],
    \"tag_miscopy_chance\": 0.001, \"reads\": 1e9, \"cycles\": [15, 5, 10, 35],
    \"required_yield\": $1, \"required_share\": 0.95, \"trials\": 40}"
}

# Ten cycles give about 3e11 molecules, and fifteen about 7e12.
plan 1e12 > plan.json
"$PROGRAM" plan.json > first
grep -q '^Recommended: 15 cycles' first

# The trials run on several cores, which mustn't change the report.
"$PROGRAM" - < plan.json > second
cmp first second

# Nor may their number, to the last digit of any mean.
"$PROGRAM" plan.json --json > all_cores
for cores in 1 3; do
  STET_CORES=$cores "$PROGRAM" plan.json --json > some_cores
  cmp all_cores some_cores
done

# Depths up to the largest that can be written only add to the report, on any number of cores.
sequencing='"sequencing": {"depths": [9223372036854775807, 1, 1e8, 3e8], "required_molecules": 1e8,'
sed "s/\"trials\": 40/&, $sequencing \"max_duplicate_rate\": 0.4, \"min_per_class\": 1}/" plan.json > deep.json
"$PROGRAM" deep.json > with_depths
head -n "$(wc -l < first)" with_depths | cmp first -
grep -q '^Recommended depth: 300,000,000,' with_depths
grep -q '^9,223,372,036,854,775,807 .* 40/40  *0/40  *40/40  *0/40$' with_depths
STET_CORES=1 "$PROGRAM" deep.json | cmp with_depths -

# Cleanup loses a fifth of the starting molecules, so only a count with copies can read nine tenths.
sequencing='"sequencing": {"depths": [1e9, 1e10, 1e11], "required_molecules": 9e8}'
plan 1 | sed "s/15, 5,/0, &/; s/\"trials\": 40/&, $sequencing/" > later.json
code=0
"$PROGRAM" later.json > later || code=$?
test "$code" = 4
test "$(tail -n 1 later)" = 'With 5 cycles, a depth of 10,000,000,000 passes in 40/40 trials.'

# An enzyme factor of 1 changes only the first line.
"$PROGRAM" deep.json --enzyme 1 > same_enzyme
sed '1s/:$/ and enzyme factor 1:/' with_depths | cmp same_enzyme -

# The best enzyme takes every efficiency here to 1, and no further.
"$PROGRAM" deep.json --enzyme 2 > best_enzyme
sed 's/"efficiency": 0\.[0-9]*/"efficiency": 1/' deep.json | "$PROGRAM" - > perfect
sed '1s/:$/ and enzyme factor 2:/' perfect | cmp best_enzyme -

code=0
plan 1e16 | "$PROGRAM" - > short || code=$?
test "$code" = 1
grep -q 'the reagents run out at 1,000,001,000,000,000 molecules' short

# Too many trials are refused at once.
code=0
sed 's/"trials": 40/"trials": 9223372036854775807/' plan.json | "$PROGRAM" - > none 2> why || code=$?
test "$code" = 2
test ! -s none
grep -q '"trials": must be a whole number from 1 to 100000' why

# Both limits are themselves allowed.
"$PROGRAM" - > at_limits <<'END'
{"classes": [{"name": "inert", "count": 5, "efficiency": 0}],
 "reagents": [{"name": "primers", "amount": 10}], "reads": 1000, "cycles": [100],
 "required_yield": 5, "required_share": 1, "trials": 100000}
END
diff - at_limits <<'END'
Means of 100,000 trials, with seed 1:

Cycles  Yield      Enough in  Reads  Duplicates  Dup. rate  Lost classes  Extra tags
   100   5.00  100000/100000   5.00           0       0.0%             0           0

Classes after 100 cycles:

Class  Yield  Of start  Of reads  Dup. rate   Lost in
inert   5.00    100.0%    100.0%       0.0%  0/100000

Recommended: 100 cycles, the fewest tested that reach a yield of 5 in 100% of trials.
END
