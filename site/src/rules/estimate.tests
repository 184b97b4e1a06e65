import ./pair { Status }
import ./quote { Price }
import ./samples { grams, kept, replaced }

fn month() -> List<Pair> {
  [
    kept(0, "Pantry", 10.00, 10.20),
    kept(1, "Pantry", 50.00, 53.00),
    replaced(2, "Pantry", grams(100, 10.00), grams(100, 90.00)),
    kept(3, "Dairy and eggs", 20.00, 19.00),
    replaced(4, "Appliances", grams(100, 10.00), grams(100, 70.00)),
  ]
}

test "an estimate averages the group's observed changes, and leaves out its replacements" {
  expect donors(month(), "Pantry").map(donor => donor.item) == [0, 1]
  expect for_group(month(), "Pantry") == 1_040_000
  expect for_group(month(), "Dairy and eggs") == 950_000
}

test "a group with nothing observed draws on the whole basket" {
  expect donors(month(), "Appliances").map(donor => donor.item) == [0, 1, 3]
  expect for_group(month(), "Appliances") == 1_010_000
}

test "a change to or from a carried price is left out, of the group and of the whole basket" {
  (status, was_out_of_stock, price) = each(
    (Status.out_of_stock, false, Price.units(1000)),
    (Status.same_product, true, Price.units(3000)),
  )
  pairs = month() + [
    Pair { ..kept(5, "Pantry", 10.00, price), status, was_out_of_stock },
    Pair { ..kept(6, "Appliances", 10.00, price), status, was_out_of_stock },
  ]
  expect for_group(pairs, "Pantry") == 1_040_000 and for_group(pairs, "Appliances") == 1_010_000
  expect for_group(pairs[4..], "Appliances") is none
}

test "nothing is estimated when nothing was observed" {
  expect for_group(month().filter(pair => pair.is_replaced()), "Pantry") is none
  expect for_group([], "Pantry") is none
}
