// When a substitute is too different to compare, similar goods supply the missing change.
import ./factor { Factor }
import ./pair { Group, Pair }

// The pairs that an estimate for `group` is drawn from. These are the group's observed ones, or
// the whole basket's if the group has none.
pub fn donors(pairs: [Pair], group: Group) -> List<Pair> {
  claim never panics
  claim every donor in result {
    pairs.has(donor) and donor.status == :same_product and not donor.was_out_of_stock
  }

  claim result.is_empty() == pairs.all(pair => not pair.is_observed())
  claim if pairs.any(pair => pair.is_observed() and pair.group == group) {
    result == pairs.filter(pair => pair.is_observed()).filter(pair => pair.group == group)
  } else {
    result == pairs.filter(pair => pair.is_observed())
  }

  observed = pairs.filter(pair => pair.is_observed())
  similar = observed.filter(pair => pair.group == group)
  if similar.is_empty() { observed } else { similar }
}

// The plain average of the donors' changes. There's none if nothing at all was observed.
pub fn for_group(pairs: [Pair], group: Group) -> Factor? {
  claim never panics
  spec changes = donors(pairs, group).map(donor => donor.shelf_factor())
  claim (result is none) == pairs.all(pair => not pair.is_observed())
  claim if result is some(mean) {
    (mean - 1) * changes.size < changes.sum() <= mean * changes.size
  }

  // An estimate never shows a bigger rise, or a bigger fall, than any that was observed.
  claim if result is some(mean) {
    changes.any(change => change <= mean) and changes.any(change => change >= mean)
  }

  factors = donors(pairs, group).map(donor => donor.shelf_factor())
  if factors.is_empty() { return none }
  average(factors)
}

// The change that Too different counts: that of similar goods in each month of the pair's gap, and
// then in its own month, which has to have an estimate.
pub fn since_last_price(pair: Pair, month: [Pair]) -> Factor? {
  claim never panics
  claim (result is none) == month.all(other => not other.is_observed())
  claim if pair.gap.is_empty() { result == for_group(month, pair.group) }

  latest = try for_group(month, pair.group)
  if pair.gap.is_empty() { return latest }
  factor.chain(pair.gap.map(missed => missed else factor.unchanged) + [latest])
}

fn average(factors: [Factor]) -> Factor {
  require factors.size > 0
  claim (result - 1) * factors.size < factors.sum() <= result * factors.size
  claim factors.any(change => change <= result) and factors.any(change => change >= result)

  total = factors.sum(change => i128(change))
  Int((total + factors.size - 1) / factors.size)
}

// Two months that agree on what was observed get the same estimates, whatever was replaced or
// out of stock in them, and at whatever prices.
pub proof fn ignores_the_unobserved(one: [Pair], other: [Pair], group: Group) {
  require one.filter(pair => pair.is_observed()) == other.filter(pair => pair.is_observed())
  claim for_group(one, group) == for_group(other, group)
}
