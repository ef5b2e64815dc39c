import ./money { Money }

test "an amount is written as the library writes a Decimal, with commas" (amount: Money) {
  expect amount_text(amount.units) == amount.text().with_commas()
}

test "a loss keeps its minus sign, however small or large" {
  expect [-5, -100_00, -1000_00].map(cents => amount_text(cents))
    == ["-0.05", "-100.00", "-1,000.00"]
  expect amount_text(-2 * i128(Int.max_value())) == "-184,467,440,737,095,516.14"
}

test "a whole amount keeps its commas and its minus sign, and has no decimal point" {
  expect [0, -1_00, -100_00, -1000_00, 14_400_00].map(cents => amount_text(cents, :whole))
    == ["0", "-1", "-100", "-1,000", "14,400"]
}
