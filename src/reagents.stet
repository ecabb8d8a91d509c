// Works out how far a plan's reagents go.
import ./draw { Count }
import ./plan { Reagent, Reagents }

// Returns how many copies can be made before the scarcest reagent runs out.
pub fn copies_allowed(reagents: Reagents) -> Count {
  claim every reagent in reagents { result * reagent.per_copy <= Int(reagent.amount) }
  claim any reagent in reagents { (result + 1) * reagent.per_copy > Int(reagent.amount) }

  scarcest = reagents.min_by(copies_from) else panic("there's at least one reagent")
  copies_from(scarcest)
}

fn copies_from(reagent: Reagent) -> Count { Int(reagent.amount) / reagent.per_copy }

// Returns the reagent with the least `amount` divided by `per_copy`, not rounded to whole copies.
pub fn scarcest_reagent(reagents: Reagents) -> Reagent {
  claim every other in reagents {
    Int(result.amount) * other.per_copy <= Int(other.amount) * result.per_copy
  }

  // A tie goes to the first.
  claim any at in 0..reagents.size {
    reagents[at] == result and every earlier in reagents[..at] {
      Int(result.amount) * earlier.per_copy < Int(earlier.amount) * result.per_copy
    }
  }

  var scarcest = 0
  for at, reagent in reagents {
    if is_scarcer(reagent, reagents[scarcest]) { scarcest = at }
  }

  reagents[scarcest]
}

fn is_scarcer(reagent: Reagent, other: Reagent) -> Bool {
  i128(Int(reagent.amount)) * other.per_copy < i128(Int(other.amount)) * reagent.per_copy
}
