import ./files { edited, header, january_rows, large_file, limes_file, small_file, without_line }
import ./refusals { problems_in }

test "the small file has four items, two of which are replaced in December" {
  fieldwork = read(small_file).fieldwork
  expect fieldwork.sheet.goods.map(it => "{it.name} {it.group} {it.weight}")
    == ["Rice Grains 3.0000", "Beans Grains 2.0000", "Oats Grains 1.0000", "Limes Fruit 2.0000"]
  expect (dated(fieldwork.sheet.base), fieldwork.sheet.months().map(dated))
    == ("November 2026", ["December 2026"])
  expect fieldwork.ceiling.basket.series.map(it => it.visits[0] is :replaced(_))
    == [true, false, false, true]
}

test "rows come in any order, and items are in that of the base rows" (keys: [u8; 12]) {
  rows = (small_file + january_rows).lines()
  order = List.filled_by(12, at => at + 1).sorted_by(at => keys[at - 1])
  shuffled = ([0] + order).map(at => Text(rows[at])).join("\n")
  goods = read(small_file + january_rows).fieldwork.sheet.goods
  expect read(shuffled).fieldwork.sheet.goods
    == order.filter(at => at <= 4).map(at => goods[at - 1])
}

test "later rows may repeat the group and the weight" {
  expect read(edited(small_file, 7, ",,,", ",Grains,2.0,")).fieldwork == read(small_file).fieldwork
}

test "each problem has its line, or else its item or month" {
  (file, expected) = each(
    (
      edited(edited(small_file, 3, "40.00", "0"), 8, "grams", "kilos"),
      "Line 3: The price is “0”, and must be from $0.01 to $100,000, with up to two decimals.|"
        + "Line 8: The unit is “kilos”, and must be grams, milliliters, sheets or pieces.",
    ),
    (without_line(small_file, 8), "Oats has no row for December 2026."),
    (without_line(small_file, 4), "Line 7: Oats has no row for the base month, November 2026."),
    (
      small_file + small_file.lines()[8],
      "Line 10: Limes already has a row for December 2026, on line 9.",
    ),
    (
      small_file + small_file.lines()[1],
      "Line 10: Rice already has a row for November 2026, on line 2.",
    ),
    (
      edited(small_file, 7, ",,,", ",,5,"),
      "Line 7: The weight must be blank, or the same as on line 3, the base row for Beans.",
    ),
    (
      edited(small_file, 7, ",,,", ",Fruit,,"),
      "Line 7: The group must be blank, or the same as on line 3, the base row for Beans.",
    ),
    (
      edited(small_file, 3, "Grains,2", ","),
      "Line 3: The group is blank, and a base row must give it.|"
        + "Line 3: The weight is blank, and a base row must give it.",
    ),
    (
      small_file.lines()[..5].join("\n"),
      "The file has only its base month, November 2026, and needs at least one more.",
    ),
    (Text(header), "The file has no rows under its header."),
    (
      small_file.replace("2026,12", "2027,1"),
      "There are no rows for December 2026, and no month can be skipped.",
    ),
    (
      edited(small_file, 7, "2026", "2062"),
      "Line 7: December 2062 is more than 24 months after the base, November 2026.|"
        + "There are no rows for January 2027 to November 2062, and no month can be skipped.",
    ),
    (
      edited(small_file, 6, "900", "1"),
      "Some verdicts could take the index above 5,000 in December 2026.",
    ),
  )
  expect problems_in(file).join("|") == expected
}

test "problems of different kinds are listed together, by line" {
  file = without_line(edited(edited(small_file, 8, "20.40", "free"), 7, ",,,", ",,5,"), 9)
  expect problems_in(file).map(it => Text(it.first_bytes(7))) == ["Line 7:", "Line 8:", "Limes h"]
}

test "only the first ten problems are listed" {
  count = each(10, 11, 300)
  var file = large_file(months: 1)
  for line in 2..2 + count { file = edited(file, line, "grams", "kilos") }
  _ = read(file) catch refused {
    expect refused.problems.map(it => it.line else 0) == [2, 3, 4, 5, 6, 7, 8, 9, 10, 11]
    expect refused.has_more == (count > 10)
    return
  }

  expect false
}

test "a file can have 300 items and 24 months after its base, and no more" {
  set_time_limit(120s)
  expect read(large_file()).fieldwork.ceiling.months.size == 24
  expect problems_in(large_file(items: 301))
    == ["Line 302: Item 301 is item 301, and a file can have only 300."]
  expect problems_in(large_file(months: 25))
    == ["Line 7502: February 2027 is more than 24 months after the base, January 2025."]
}

test "one item can rise fiftyfold, and no more" {
  (from, to, is_taken) = each(
    ("1,grams,1", "1,grams,50", true),
    ("1,grams,1", "1,grams,50.01", false),
    ("100000,grams,0.01", "1,grams,100000", false),
  )
  expect problems_in("{header}2026,1,A,G,1,P,{from}\n2026,2,A,,,P,{to}")
    == if is_taken {
      []
    } else {
      ["Some verdicts could take the index above 5,000 in February 2026."]
    }
}

test "a price that's blank or only spaces means out of stock" {
  file = edited(limes_file, 7, "grams,", each("grams,", "grams, \u{a0}", `grams,""`))
  expect read(file).fieldwork.ceiling.basket.series[2].visits
    == [:out_of_stock, :out_of_stock, :same(30.00)]
}

test "a blank price needs one to carry, for the same product, and a month needs some price" {
  must_repeat = "The price is blank, so the product, features, size and unit must be the same as on"
  must_be = "and must be from $0.01 to $100,000, with up to two decimals."
  (file, expected) = each(
    (
      edited(limes_file, 4, "25.00", ""),
      "Line 4: The price is blank, and a base row must give it.",
    ),
    (edited(limes_file, 10, "1000", "800"), "Line 10: {must_repeat} line 7, the month before."),
    (edited(limes_file, 10, "Limón", "Lima"), "Line 10: {must_repeat} line 7, the month before."),
    (edited(limes_file, 10, "grams", "pieces"), "Line 10: {must_repeat} line 7, the month before."),
    (edited(small_file, 9, "28.00", ""), "Line 9: {must_repeat} line 5, the month before."),
    (edited(limes_file, 7, "grams,", "grams,0"), "Line 7: The price is “0”, {must_be}"),
    (edited(limes_file, 7, "grams,", "grams,NA"), "Line 7: The price is “NA”, {must_be}"),
    (edited(limes_file, 7, "grams,", "grams,$"), "Line 7: The price is “$”, {must_be}"),
    (without_line(limes_file, 7), "Limes has no row for December 2026."),
    (
      edited(edited(limes_file, 5, "31.50", ""), 6, "42.40", ""),
      "Every price for December 2026 is blank, and a month needs at least one.",
    ),
  )
  expect problems_in(file) == [expected]
}

test "a blank price is carried from the month before, whatever the order of the rows" {
  rows = limes_file.lines()
  expect read((rows[..4] + rows[4..].reversed()).join("\n")).fieldwork == read(limes_file).fieldwork
}

test "the limit of 5,000 counts a rise from a carried price" {
  (price, is_taken) = each(("$99", true), ("$99.01", false))
  rows = "2026,1,A,G,1,P,1,grams,$1\n2026,2,A,,,P,1,grams,\n2026,3,A,,,P,1,grams,{price}\n"
    + "2026,1,B,G,1,P,1,grams,$1\n2026,2,B,,,P,1,grams,$1\n2026,3,B,,,P,1,grams,$1\n"
  if is_taken {
    expect read(header + rows).fieldwork.ceiling.months.map(it => words.level(it.index()))
      == ["100.00", "5,000.00"]
  } else {
    expect problems_in(header + rows)
      == ["Some verdicts could take the index above 5,000 in March 2026."]
  }
}
