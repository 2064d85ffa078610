const march = Amounts { gross: 3000, deductions: Map.of_pairs([("tax", 400), ("pension", 150)]) }
const april = Amounts { gross: 3100.50, deductions: Map.of_pairs([("tax", 400), ("union", 9)]) }

expect march.net() == 2450
expect march.minus(march).is_zero()
expect march.plus(april).minus(april) == march

test "a difference has only the deductions that changed" {
  expect april.minus(march)
    == Amounts { gross: 100.50, deductions: Map.of_pairs([("union", 9), ("pension", -150)]) }
}
