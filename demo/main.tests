test "the demo declares the payee in each scope, and the payer once" {
  script = transfer_script()
  expect script.text.count("(declare-fun payee_5 () Int)") == 2
  expect script.text.count("(declare-fun payer_4 () Int)") == 1
  expect script.variables["opening_balances_1"].name == "opening balances"
}
