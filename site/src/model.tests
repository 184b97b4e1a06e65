// A plain model of the index, written from README.md. It reads the fieldwork itself, and shares no
// arithmetic with the rules or their claims.
import ./basket/basket
import ./basket/item { Item }
import ./rules/link { Verdict }
import ./rules/pair { Group }
import ./rules/quote { Quote }

// An item's link in millionths, and the billionths of a point that it ends the month with.
pub data Entry { factor: Int, points: Int }

// A choice for each month and each item. Only those for a replacement are used.
pub type Choices = [[Verdict; 21]; 6]

// Where the units differ, a quantity change can't be ruled, so the case is too different.
pub fn verdict_on(choices: Choices, month: Size, position: Size) -> Verdict {
  it = basket.items[position]
  is_measurable = quote_after(it, month).unit == quote_after(it, month + 1).unit
  choice = choices[month][position]
  if choice == :quantity and not is_measurable { :different } else { choice }
}

// The positions of the items that were replaced in a month.
pub fn cases(month: Size) -> List<Size> {
  var positions = List<Size>()
  for position, it in basket.items {
    if it.findings[month] is :replaced(_) { positions.push(position) }
  }

  positions
}

// The entries of every month, each in the basket's order.
pub fn entries(choices: Choices) -> List<List<Entry>> {
  var months = List<List<Entry>>()
  var points = basket.items.map(it => it.weight.units)
  for month in 0..6 {
    var row = List<Entry>()
    for position, it in basket.items {
      factor = factor_of(it, month, verdict_on(choices, month, position))
      points[position] = divide_up(points[position] * factor, 1_000_000)
      row.push(Entry { factor, points: points[position] })
    }

    months.push(row)
  }

  months
}

fn factor_of(it: Item, month: Size, verdict: Verdict) -> Int {
  (was, now) = (quote_after(it, month), quote_after(it, month + 1))
  if it.findings[month] is :same(_) or verdict == :comparable {
    return divide_up(1_000_000 * now.price.units, was.price.units)
  }

  if verdict == :quantity {
    return divide_up(1_000_000 * now.price.units * was.size, was.price.units * now.size)
  }

  estimate_for(it.group.whole, month)
}

pub fn estimate_for(group: Group, month: Size) -> Int {
  donors = donors_for(group, month)
  divide_up(donors.sum(other => factor_of(other, month, :comparable)), donors.size)
}

pub fn donors_for(group: Group, month: Size) -> List<Item> {
  var donors = basket.items.filter(other => other.findings[month] is :same(_))
  if donors.any(other => other.group.whole == group) {
    donors.retain(other => other.group.whole == group)
  }

  donors
}

// The item's quote once this many months have gone by.
pub fn quote_after(it: Item, months: Size) -> Quote {
  var latest = it.quote
  for finding in it.findings[..months] {
    match finding {
      :same(price) => latest.price = price
      :replaced(substitute) => latest = substitute.quote
      :out_of_stock => panic("the built-in goods are never out of stock")
    }
  }

  latest
}

fn divide_up(top: Int, bottom: Int) -> Int { (top + bottom - 1) / bottom }
