import ./samples { on_roof }
import ./shortlist { Shortlist }

// Returns each combination as one coefficient for each carrier.
fn coefficients(frequencies: [Hertz], low: Hertz, high: Hertz) -> List<List<Int>> {
  var all = Shortlist.new(on_roof("fire", 980), List.filled(frequencies.size, 0.0), none)
  offer_products(frequencies, low, high, edit all)
  all.kept
    .map(each => {
      var row = List<Int>.filled(frequencies.size, 0)
      for part in each.parts { row[part.carrier] += part.coefficient }
      row
    })
    .sorted()
}

// Tries every coefficient for every carrier, with no regard for where the sum is heading.
fn plain_coefficients(frequencies: [Hertz], low: Int, high: Int) -> List<List<Int>> {
  var rows: List<List<Int>> = [[]]
  for _ in frequencies {
    var longer = List<List<Int>>()
    for row in rows {
      spare = 5 - row.sum(c => c.abs())
      for coefficient in -spare..=spare { longer.push(row + [coefficient]) }
    }

    rows = longer
  }

  rows
    .filter(row => {
      var sum = 0
      for at, coefficient in row { sum += coefficient * frequencies[at] }
      row.sum(c => c.abs()) is 3 | 5 and low <= sum <= high
    })
    .sorted()
}

test "two carriers give the familiar third- and fifth-order products" {
  expect coefficients([1000, 1010], 990, 990) == [[2, -1]]
  expect coefficients([1000, 1010], 1020, 1020) == [[-1, 2]]
  expect coefficients([1000, 1010], 980, 980) == [[3, -2]]
  expect coefficients([1000, 1010], 991, 1019).is_empty()
}

test "sums and harmonics count, and other orders don't" {
  expect coefficients([1000, 1010], 3000, 3010) == [[2, 1], [3, 0]]
  expect coefficients([1000], 1, 9000) == [[3], [5]]
  expect coefficients([], 1, 9000).is_empty()
}

test "a difference is found once, with the signs that make it positive" {
  expect coefficients([100, 1000], 800, 800) == [[-2, 1]]
}

test "the highest frequencies don't overflow" {
  top = 3_000_000_000_000
  expect coefficients([1, top - 1, top], top - 2, top)
    == plain_coefficients([1, top - 1, top], top - 2, top)
}

// Small numbers make ties and hits common. An offset turns a wide band into a narrow one.
type Small = Int where 1 <= it <= 40
type Few = List<Small> where it.size <= 6

test "the search agrees with trying everything" (steps: Few, start: Small, width: Small) {
  offset = each(0, 1000)
  frequencies: List<Hertz> = steps.sorted().map(step => offset + step)
  low = offset + start
  high = low + width / 4
  expect coefficients(frequencies, low, high) == plain_coefficients(frequencies, low, high)
}

// There are more carriers than one run, and the channels are as narrow as they can be.
test "the search agrees with trying everything, across bands" {
  frequencies: List<Hertz> = [70, 300, 301, 303, 303, 304, 307, 308, 310, 420, 422]
  sums = plain_coefficients(frequencies, 1, 2110).group_by(row => {
    List.filled_by(row.size, at => row[at] * frequencies[at]).sum()
  })

  for hertz in 1..=2110 {
    expect coefficients(frequencies, hertz, hertz) == (sums.get(hertz) else [])
  }
}
