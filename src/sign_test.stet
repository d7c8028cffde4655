// Compares two policies seed by seed, and says how easily chance could give the result.
import big { Nat }
import ./statistics { Figure }

// On how many seeds the first policy's figure is higher than the second's, the same, and lower.
pub data Tally { higher: Size = 0, same: Size = 0, lower: Size = 0 }

// Both lists have a figure for each seed, in the same order.
pub fn tally(first: [Figure], second: [Figure]) -> Tally {
  require first.size == second.size
  claim result.higher == range_list(0, first.size).count(at => first[at] > second[at])
  claim result.lower == range_list(0, first.size).count(at => first[at] < second[at])

  // No seed is left out, or counted twice.
  claim result.higher + result.same + result.lower == first.size

  var counts = Tally {}
  for at, figure in first {
    if figure > second[at] {
      counts.higher += 1
    } else if figure < second[at] {
      counts.lower += 1
    } else {
      counts.same += 1
    }
  }

  counts
}

type Thousandths = Decimal(3)

// Returns p by the exact two-sided sign test, as the report shows it. A half goes up.
pub fn Tally.p_text(self) -> Text {
  tosses = @higher + @lower

  // p is twice the outcomes over 2^tosses, so this is 2,000 times p, rounded down.
  scaled = outcomes(tosses, min(@higher, @lower)).mul(Nat.from_u64(4000)).shr(tosses)
  halves = Int(scaled.to_u64() else panic("there are at most 2^tosses outcomes"))
  if halves < 2 { return "<0.001" }
  Thousandths.units(min((halves + 1) / 2, 1000)).text()
}

// Returns in how many ways a coin can show heads at most this often.
fn outcomes(tosses: Size, most_heads: Size) -> Nat {
  require most_heads <= tosses

  var ways = Nat.from_u64(1), total = Nat.from_u64(1)
  for heads in 1..=most_heads {
    product = ways.mul(Nat.from_u64(u64(tosses - heads + 1)))
    ways = (product.div_rem(Nat.from_u64(u64(heads))) else panic("heads isn't 0")).quotient
    total = total.add(ways)
  }

  total
}
