fn in_rank_order(tally: Tally, size: Size) -> List<Gravity> {
  List.filled_by(size, rank => tally.at_rank(rank))
}

test "gravities on either side of a bin's edge, and at the ends of the range" {
  gravities: List<Gravity> = [1.01, 1.5, 1.009999, 0.8, 1.0101, 1.010099, 1.01, 1.499999, 0.800001]
  var tally = Tally.new()
  for gravity in gravities { tally.add(gravity) }
  expect in_rank_order(tally, gravities.size) == gravities.sorted()
}

test "ranks what's left as sorting would" (kept: List<Gravity>, removed: List<Gravity>) {
  var tally = Tally.new()
  for gravity in removed + kept { tally.add(gravity) }
  for gravity in removed { tally.remove(gravity) }
  expect in_rank_order(tally, kept.size) == kept.sorted()
}
