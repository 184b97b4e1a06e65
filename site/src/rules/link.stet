// A price link carries one item from last month's index into this month's.
import ./estimate
import ./factor { Factor, unchanged }
import ./pair { Pair }

pub table Verdict | label: Str {
  comparable      | "Comparable"
  quantity        | "Quantity change"
  different       | "Too different"
}

// What a link rests on. The same product's link is the change in its tag, even from a carried
// price, which isn't an observed change. A replacement that's waiting counts as no change.
pub type Basis = same_product | out_of_stock | waiting | ruled(Verdict)

// An item's part of the index, in billionths of an index point.
pub type Points = Int where it >= 1

pub const one_point = 1_000_000_000

pub type Link {
  pub readonly basis: Basis,
  pub readonly factor: Factor,
  pub readonly opening: Points,
  pub readonly closing: Points,
}
  claim (@closing - 1) * unchanged < @opening * @factor <= @closing * unchanged

pub fn Link.new(basis: Basis, change: Factor, opening: Points) -> Link {
  claim result.basis == basis and result.factor == change and result.opening == opening

  Link { basis, factor: change, opening, closing: (opening * change).ceil_div(unchanged) }
}

// How far this link moves the index.
pub fn Link.contribution(self) -> Int {
  claim (result > 0) == (@factor > unchanged)
  claim if @factor == unchanged { result == 0 }

  @closing - @opening
}

pub fn Link.verdict(self) -> Verdict? {
  claim every given: Verdict { (result == given) == (@basis == :ruled(given)) }

  if @basis is :ruled(verdict) { verdict } else { none }
}

// The change that a verdict would give one of a month's pairs, or none if it can't be worked out.
pub fn factor_if(verdict: Verdict, pair: Pair, month: [Pair]) -> Factor? {
  claim never panics
  claim terminates

  match verdict {
    :comparable => pair.shelf_factor()
    :quantity => factor.by_unit_price(pair.before, pair.after)
    :different => estimate.since_last_price(pair, month)
  }
}

// The basis that gives a pair its highest link, and that link's change.
pub fn highest(pair: Pair, month: [Pair]) -> (Basis, Factor) {
  claim never panics
  claim is_highest(result.1, pair, month)
  claim match result.0 {
    :same_product => pair.status == :same_product and result.1 == pair.shelf_factor()
    :out_of_stock => pair.status == :out_of_stock and result.1 == unchanged
    :ruled(verdict) => pair.is_replaced() and factor_if(verdict, pair, month) == result.1
    :waiting => false
  }

  if pair.status == :out_of_stock { return (:out_of_stock, unchanged) }
  if not pair.is_replaced() { return (:same_product, pair.shelf_factor()) }
  var best = (Basis.ruled(:comparable), pair.shelf_factor())
  for verdict in [Verdict.quantity, :different] {
    if factor_if(verdict, pair, month) is some(change) and change > best.1 {
      best = (:ruled(verdict), change)
    }
  }

  best
}

// Whether no verdict gives a pair a higher change than `top`. A gap's big integers take memory, so
// with `is` in place of `returns`, every proof about a Ceiling would assume that the call returns.
pub spec fn is_highest(top: Factor, pair: Pair, month: [Pair]) -> Bool {
  not pair.is_replaced() or every verdict: Verdict {
    if factor_if(verdict, pair, month) returns some(change) { change <= top }
  }
}

// The rule for every link: only a replacement has a verdict, and each basis has its own measure.
pub spec fn is_link_for(link: Link, pair: Pair, month: [Pair]) -> Bool {
  by_tag = factor.by_shelf_price(pair.before, pair.after)
  is_its_basis = match pair.status {
    :same_product => link.basis == :same_product
    :out_of_stock => link.basis == :out_of_stock
    :replaced => link.basis is :waiting | :ruled(_)
  }

  is_its_basis and match link.basis {
    :same_product | :ruled(:comparable) => link.factor == by_tag
    :ruled(:quantity) => factor.by_unit_price(pair.before, pair.after) == link.factor
    :ruled(:different) => estimate.since_last_price(pair, month) == link.factor
    :waiting | :out_of_stock => link.factor == unchanged
  }
}
