// What a combination of carriers is, when it lands in a range, and what may collect those that do.

// Radio ends at 3,000 GHz.
pub type Hertz = Int where 1 <= it <= 3_000_000_000_000

// How many times a carrier is added to a product, or if it's negative, subtracted.
pub type Coefficient = Int where -5 <= it <= 5

// One carrier's part in a combination. `carrier` is its position in the list of frequencies.
pub data Part { carrier: Size, coefficient: Coefficient }

pub type Combination = List<Part>

// A combination's parts are in rising order of `carrier`, and none has a coefficient of 0, so there
// is only one way to write it.
pub spec fn is_combination(parts: [Part], carrier_count: Int) -> Bool {
  (every part in parts { part.carrier < carrier_count and part.coefficient != 0 })
    and every i in 0..parts.size {
      every j in 0..i { parts[j].carrier < parts[i].carrier }
    }
}

pub spec fn order_of(parts: [Part]) -> Int { parts.sum(part => part.coefficient.abs()) }

pub spec fn sum_of(parts: [Part], frequencies: [Hertz]) -> Int {
  parts.sum(part => part.coefficient * (frequencies.get(part.carrier) else 0))
}

pub spec fn is_rising(frequencies: [Hertz]) -> Bool { frequencies.sorted((a, b) => a < b) }

pub spec fn lands(parts: [Part], frequencies: [Hertz], low: Int, high: Int) -> Bool {
  is_combination(parts, frequencies.size)
    and order_of(parts) is 3 | 5
    and low <= sum_of(parts, frequencies) <= high
}

// What's done with each combination as it's found. There may be too many to hold.
pub trait Collector {
  spec times_offered(self, parts: Combination) -> Int

  offer(edit self, parts: Combination)
    claim every other: Combination {
      @times_offered(other) == (old self).times_offered(other) + Int(other == parts)
    }
}
