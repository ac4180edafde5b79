test "a figure reads as its amount does" (amount: Money) {
  expect figure(amount.units) == amount.text().with_commas()
}

test "a table ends with each column's total" {
  var sheet = Totaled.new("Client", ["A", "B"])
  sheet.start_row("Ann")
  for pennies in [0, 99_999] { sheet.add(pennies) }
  sheet.start_row("Bo")
  for pennies in [5, 2] { sheet.add(pennies) }

  expect sheet.finish() == """
    Client     A         B
    Ann     0.00    999.99
    Bo      0.05      0.02
    Total   0.05  1,000.01

    """
}
