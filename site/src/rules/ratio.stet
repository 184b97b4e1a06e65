// Changes as they were measured. A link rounds its change up, so to write the link with fewer
// decimals would round it twice. The screen writes these instead.
import ./estimate
import ./factor { unchanged }
import ./link { Verdict }
import ./month { Month }
import ./pair { Pair }

type Term = Int where it >= 1

// Other files can't make one, so they can't pass a link off as an exact change.
pub type Ratio { pub readonly before: Term, pub readonly after: Term }
  // No change is larger than the largest link.
  claim @after * unchanged <= @before * Int.max_value()

pub fn of_tags(pair: Pair) -> Ratio {
  claim never panics

  Ratio { before: pair.before.price.units, after: pair.after.price.units }
}

// The change that a verdict would count, or none if it can't be worked out.
pub fn under(verdict: Verdict, pair: Pair, others: [Pair]) -> Ratio? {
  claim never panics
  claim match link.factor_if(verdict, pair, others) {
    some(counted) => result is some(exact) and factor.is_ratio(counted, exact.before, exact.after)
    none => result is none
  }

  (before, after) = (pair.before, pair.after)
  match verdict {
    :comparable => of_tags(pair)
    :quantity if before.unit != after.unit => none
    :quantity => Ratio {
      before: before.price.units * after.size,
      after: after.price.units * before.size,
    }
    :different => Ratio { before: unchanged, after: try estimate.since_last_price(pair, others) }
  }
}

// The change that an item's link counts.
pub fn of_link(month: Month, item: Size) -> Ratio {
  require item < month.pairs.size
  claim never panics
  claim factor.is_ratio(month.links[item].factor, result.before, result.after)

  pair = month.pairs[item]
  match month.links[item].basis {
    :same_product => of_tags(pair)
    :waiting | :out_of_stock => Ratio { before: 1, after: 1 }
    :ruled(verdict) => under(verdict, pair, month.pairs) else panic("a verdict has its change")
  }
}
