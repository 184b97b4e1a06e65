import ./words

const built_in = Alternatives.of(basket.ceiling())

// These figures were worked out separately, in exact fractions.
test "the lowest and the highest paths" {
  expect built_in.lowest.map(words.level) == ["100.35", "99.58", "99.23", "98.60", "97.14", "97.59"]
  expect built_in.highest.map(words.level)
    == ["102.45", "104.30", "106.56", "108.90", "109.85", "114.33"]
}

// Saved verdicts are applied to the fieldwork afresh at each visit. So if these figures change, the
// months that people have published change too, and the save needs a new name.
test "the reviewer's path, and that of the tags alone" {
  expect reviewers.map(words.level) == ["101.12", "102.97", "103.45", "104.20", "105.16", "106.36"]
  expect built_in.tags_alone.map(words.level)
    == ["101.92", "101.79", "103.07", "104.07", "102.43", "103.60"]
}

test "no set of verdicts leaves that range" (picks: [u8; 21], shift: u8) {
  set_time_limit(120s)
  levels = levels_with(basket.ceiling(), (at, month, pair) => {
    allowed = Verdict.all.filter(verdict => month.link_if(pair.item, verdict) is not none)
    allowed[(Int(picks[pair.item]) + at * Int(shift)) % allowed.size]
  })

  for at, level in levels { expect built_in.lowest[at] <= level <= built_in.highest[at] }
}
