// No corner is missed, since each is the one that its own number stands for.
part of variations

spec fn number_of(variation: [Drift]) -> Int {
  claim 0 <= result < 1 << variation.size

  first = variation.first() else return 0
  Int(first is :thick) + 2 * number_of(variation[1..])
}

proof fn number_has_bits(variation: [Drift]) {
  require variation.size <= brief.layer_limit
  claim every i, drift in variation { (drift is :thick) == has_bit(number_of(variation), i) }

  if variation.size > 0 {
    number_has_bits(variation[1..])
    prove every i, drift in variation { (drift is :thick) == has_bit(number_of(variation), i) } by {
      bit_of_double(number_of(variation[1..]), variation[0] is :thick, i)
    }
  }
}

proof fn bit_of_double(rest: Int, low: Bool, i: Int) {
  require 0 <= rest < 1 << brief.layer_limit, 0 <= i < brief.layer_limit
  claim has_bit(Int(low) + 2 * rest, i) == if i == 0 { low } else { has_bit(rest, i - 1) }
}
