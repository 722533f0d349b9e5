import ../helpers { canceled, flags_of, requested }

test "blocks that a crew had no order for can't be canceled, and are flagged" {
  expect flags_of([requested(1, 5, "Ama"), canceled(2, 8, "Ama"), canceled(2, 0, "Kofi")])
    == [(canceled(2, 8, "Ama"), :no_order(3))]
}
