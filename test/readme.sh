#!/bin/sh
# Checks that the built program, $PROGRAM, prints what README.md shows for the example plan.
set -eu

project=$(dirname "$0")/..
example=$project/examples/library.json

sed -n '/^The run prints:$/,/^```$/p' "$project/README.md" | sed '1,/^```text$/d; $d' > shown
"$PROGRAM" "$example" > printed
diff shown printed

# The README's --seed and --json.
"$PROGRAM" "$example" --seed 2 > reseeded
grep -q '^Means of 200 trials, with seed 2:$' reseeded
test "$(sed 1d reseeded)" != "$(sed 1d printed)"

"$PROGRAM" "$example" --json > json
grep -q '^  "recommended_cycles": 16,$' json

# The README's shortfall.
code=0
sed 's/"required_yield": 2e10/"required_yield": 9e11/' "$example" | "$PROGRAM" - > short || code=$?
test "$code" = 1
test "$(tail -n 1 short)" = "$(grep '^After 28 cycles' "$project/README.md")"

# Plenty of reagent is left in these two, yet the most cycles fail too.
short_after() {
  sed "s/\"required_yield\": 2e10/\"required_yield\": 9e11/; s/\"cycles\": .*/\"cycles\": [$1],/" "$example"
}
short_after 16 | "$PROGRAM" - | grep -q 'has 96.4% left'
short_after 100 | "$PROGRAM" - | grep -q '^ *100  690,[0-9,]*  *0/200 '
short_after 100 | "$PROGRAM" - --enzyme 0 | grep -q '^After 100 cycles, .* has 100.0% left'

# The README's many miscopies, with few extra tags.
sed 's/"tag_miscopy_chance": 0.0005/"tag_miscopy_chance": 0.1/; s/"reads": 500000/"reads": 1000/' "$example" \
  | "$PROGRAM" - | grep -q '^ *16 .* 0\.52$'

# The README's warning of too few trials.
sed 's/"required_share": 0.95/"required_share": 0.999/' "$example" | "$PROGRAM" - > few
test "$(tail -n 1 few)" = "$(grep '^Warning: a share' "$project/README.md")"

# The README's choice of a depth, and the same with the rare class required.
depths=$project/examples/depths.json
grep -qF "$(sed -n 's/^    \("sequencing": \)/\1/p' "$project/README.md")" "$depths"
sed -n '/^Reading after 16 cycles:$/,/^```$/p' "$project/README.md" | sed '$d' > shown
"$PROGRAM" "$depths" > printed
sed -n '/^Reading after/,$p' printed | diff shown -

code=0
sed 's/"max_duplicate_rate"/"min_per_class": 1, &/' "$depths" | "$PROGRAM" - > strict || code=$?
test "$code" = 4
grep -q '^1,000,000 .* 108/200$' strict
test "$(tail -n 1 strict)" = "$(grep '^No recommended depth' "$project/README.md")"

# The README's worse enzyme.
sed -n '/^These are three of its lines:$/,/^```$/p' "$project/README.md" | sed '1,/^```text$/d; $d' > shown
"$PROGRAM" "$depths" --enzyme 0.9 > printed
grep -E '^(Means|Recommended)' printed | diff shown -
