// One month of the survey: a pair of quotes and a price link for each item.
import ./factor { unchanged }
import ./link { Link, Points, Verdict }
import ./pair { Pair }
import ./quote

pub type Refusal = not_a_replacement | cannot_be_measured | month_is_closed | verdicts_missing

pub type Month { pub readonly pairs: List<Pair>, pub readonly links: List<Link> }
  // Each item has exactly one link, and it's the one that its basis calls for.
  claim @links.size == @pairs.size
  claim every item in 0..@links.size { link.is_link_for(@links[item], @pairs[item], @pairs) }

// Links each pair to its item's points from last month. The replacements are left waiting.
pub fn Month.open(take pairs: List<Pair>, openings: [Points]) -> Month {
  require openings.size == pairs.size
  claim result.pairs == old pairs
  claim every item in 0..openings.size { result.links[item].opening == openings[item] }
  claim every each_link in result.links { each_link.verdict() is none }

  links = List.filled_by(pairs.size, item => first_link(pairs[item], openings[item]))
  Month { pairs, links }
}

// The month in which every case has the verdict that raises the index most. There's none if an item
// would end it with more points than `limit`.
pub fn Month.highest(take pairs: List<Pair>, openings: [Points], limit: Points) -> Month? {
  require openings.size == pairs.size and limit <= Int.max_value() / unchanged
  claim never panics
  claim if result is some(peak) {
    peak.pairs == old pairs
      and peak.is_highest()
      and every item, it in peak.links { it.opening == openings[item] and it.closing <= limit }
  }

  var links = List<Link>()
  for item, pair in pairs {
    (basis, change) = link.highest(pair, pairs)
    if i128(openings[item]) * change > limit * unchanged { return none }
    links.push(Link(basis, change, openings[item]))
  }

  Month { pairs, links }
}

pub spec fn Month.is_highest(self) -> Bool {
  every item, it in @links {
    it.basis != :waiting and link.is_highest(it.factor, @pairs[item], @pairs)
  }
}

fn first_link(pair: Pair, opening: Points) -> Link {
  match pair.status {
    :same_product => Link(:same_product, pair.shelf_factor(), opening)
    :out_of_stock => Link(:out_of_stock, unchanged, opening)
    :replaced => Link(:waiting, unchanged, opening)
  }
}

// The link that an item would have under a verdict, or none if that verdict can't be given.
pub fn Month.link_if(self, item: Size, verdict: Verdict) -> Link? {
  if item >= @pairs.size or not @pairs[item].is_replaced() { return none }
  change = try link.factor_if(verdict, @pairs[item], @pairs)
  Link(:ruled(verdict), change, @links[item].opening)
}

// Gives a replacement its verdict, in place of any that it had. With none, it waits again.
pub fn Month.rule(edit self, item: Size, verdict: Verdict?) {
  claim @pairs == old @pairs
  claim if fails { identical(self, old self) } else { @links[item].verdict() == verdict }
  claim every other in 0..@links.size { @links[other].opening == old @links[other].opening }
  claim every other in 0..@links.size { other == item or @links[other] == old @links[other] }
  claim succeeds == @can_rule(item, verdict)

  if item >= @pairs.size or not @pairs[item].is_replaced() { fail Refusal.not_a_replacement }
  @links[item] = match verdict {
    some(given) => @link_if(item, given) else fail Refusal.cannot_be_measured
    none => first_link(@pairs[item], @links[item].opening)
  }
}

// Any replacement can have any verdict, so long as there's something to work its change out from.
pub spec fn Month.can_rule(self, item: Size, verdict: Verdict?) -> Bool {
  item < @pairs.size and @pairs[item].is_replaced() and match verdict {
    some(:quantity) => @pairs[item].before.unit == @pairs[item].after.unit
    some(:different) => @pairs.any(other => other.is_observed())
    else => true
  }
}

// The month's queue. A case that was left out could never be ruled on.
pub fn Month.replacements(self) -> List<Pair> {
  claim every pair in @pairs { result.has(pair) == pair.is_replaced() }
  claim result.size == @pairs.count(pair => pair.is_replaced())

  @pairs.filter(pair => pair.is_replaced())
}

pub fn Month.waiting(self) -> Size {
  claim (result == 0)
    == every item, pair in @pairs { not pair.is_replaced() or @links[item].basis is :ruled(_) }

  @links.count(it => it.basis == :waiting)
}

pub fn Month.out_of_stock(self) -> Size { @pairs.count(pair => pair.status == :out_of_stock) }

pub fn Month.opening(self) -> Int { @links.sum(it => it.opening) }

// What the products that weren't replaced add to the index.
pub fn Month.same_product_contribution(self) -> Int {
  @links.filter(it => it.basis == :same_product).sum(it => it.contribution())
}

// The index at the end of the month.
pub fn Month.index(self) -> Int {
  // The contributions explain the whole of the month's move, with nothing left over.
  claim result == @links.sum(it => it.opening) + @links.sum(it => it.contribution())

  @links.sum(it => it.closing)
}

// The same products and the verdicts add up to the month's move, as the page lists them.
pub proof fn contributions_add_up(month: Month) {
  spec ruled = month.links.filter(it => it.basis is :ruled(_)).sum(it => it.contribution())
  claim if month.index() returns index and month.same_product_contribution() returns same {
    index == month.links.sum(it => it.opening) + same + ruled
  }

  splits_by_basis(month.links)
}

proof fn splits_by_basis(links: [Link]) {
  require every it in links {
    it.basis is :same_product | :ruled(_) or it.factor == unchanged
  }

  claim links.sum(it => it.contribution())
    == links.filter(it => it.basis == :same_product).sum(it => it.contribution())
      + links.filter(it => it.basis is :ruled(_)).sum(it => it.contribution())

  if links.size > 0 { splits_by_basis(links[..links.size - 1]) }
}

// A smaller package at the same price, or a higher one, raises the index when it's ruled a quantity
// change. This holds of every month that can be built.
pub proof fn shrinking_is_a_rise(month: Month, item: Size) {
  require item < month.pairs.size
  require quote.is_shrunk(month.pairs[item].before, month.pairs[item].after)
  require month.links[item].basis == :ruled(:quantity)
  claim month.links[item].factor > unchanged and month.links[item].contribution() > 0
}
