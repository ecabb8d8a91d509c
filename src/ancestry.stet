// Traces one class's reads back to their starting molecules, a cycle at a time.
//
// Each read starts a line of ancestors. Going back through a cycle, a line that's at a new copy
// moves to the template that it was copied from. If another line is there already, the two merge.
// Lines never split or end, so those that are left at the start are the molecules that were read.
//
// Any molecule of a class is as likely as another to be copied, kept and read, so it's enough to
// count the lines. The result has the same distribution as if every molecule had been followed.
import random { Rng }
import ./draw { Chance, Count, binomial, hypergeometric }
import ./reaction { Growth }

pub data Ancestry {
  molecules: Count,   // the different molecules that the reads come from
  duplicates: Count,  // the reads beyond one for each of those
  extra_tags: Count,  // the reads' different tags, beyond one for each of those
}

// The lines at one point in the reaction, each at a different molecule. A line is faithful if at
// least one of its reads descends from that molecule with no miscopy, and so has the same tag.
data Lines { size: Count, faithful: Count } where faithful <= size

// `reads` different molecules are read, at random, from all that the class had at the end.
pub fn trace_reads(
  edit rng: Rng,
  growth: Growth,
  reads: Count,
  miscopy_chance: Chance,
) -> Ancestry {
  require reads <= growth.latest()
  claim result.molecules + result.duplicates == reads
  claim min(reads, 1) <= result.molecules <= growth.starting()
  claim result.extra_tags <= result.duplicates

  // A duplicate takes a copy, and an extra tag takes a miscopy.
  claim result.duplicates <= growth.latest() - growth.starting()
  claim if miscopy_chance == 0.0 { result.extra_tags == 0 }

  // Reading everything finds every starting molecule.
  claim if reads == growth.latest() { result.molecules == growth.starting() }

  var lines = Lines { size: reads, faithful: reads }, duplicates: Count = 0, extra_tags: Count = 0
  for cycle in reverse 1..growth.counts.size {
    // Every read is on exactly one line, where it's either the first or a duplicate.
    invariant lines.size + duplicates == reads
    invariant duplicates <= growth.latest() - growth.counts[cycle - 1]

    before = growth.counts[cycle - 1]
    after = growth.counts[cycle]

    at_copies = lines.pick(edit rng, hypergeometric(edit rng, after, lines.size, after - before))
    at_older = Lines {
      size: lines.size - at_copies.size,
      faithful: lines.faithful - at_copies.faithful,
    }

    // A miscopied copy's reads can't have its template's tag, so that line stops being faithful.
    miscopies = binomial(edit rng, at_copies.faithful, miscopy_chance)
    at_templates = Lines { size: at_copies.size, faithful: at_copies.faithful - miscopies }

    merged = overlap(edit rng, before, at_older, at_templates)
    lines = Lines {
      size: at_older.size + at_templates.size - merged.size,
      faithful: at_older.faithful + at_templates.faithful - merged.faithful,
    }

    // Two lines that merge have a tag in common only if both are faithful.
    duplicates += merged.size
    extra_tags += merged.size - merged.faithful
  }

  Ancestry { molecules: lines.size, duplicates, extra_tags }
}

// Returns a random `size` of the lines.
fn Lines.pick(self, edit rng: Rng, size: Count) -> Lines {
  Lines { size, faithful: hypergeometric(edit rng, @size, @faithful, size) }
}

// Places two sets of lines at random among `pool` molecules. Returns how many molecules are in both
// sets, and how many are faithful in both.
fn overlap(edit rng: Rng, pool: Count, a: Lines, b: Lines) -> Lines {
  in_both = a.pick(edit rng, hypergeometric(edit rng, pool, a.size, b.size))
  Lines { size: in_both.size, faithful: b.pick(edit rng, in_both.faithful).faithful }
}
