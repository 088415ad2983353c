const goal: Wanted = ["early", "purple", "strong stem"]

expect Gaps(goal, ["purple", "fringed"]).count() == 2
expect Gaps(goal, ["purple"]).are_filled_by(Gaps(goal, ["strong stem", "early"]))
expect not Gaps(goal, ["purple", "early"]).are_filled_by(Gaps(goal, ["early", "weak stem"]))

test "the last of 64 traits counts" {
  wanted: Wanted = List.filled_by(64, at => "trait {at}")
  all_but_last = Gaps(wanted, wanted[..63])
  expect not all_but_last.are_filled_by(all_but_last)
  expect all_but_last.are_filled_by(Gaps(wanted, wanted[63..]))
}
