// Prints a script that asks a solver two questions about a transfer between bank accounts: can it
// overdraw an account, and can it empty one? The answers are unsat and then sat.

import smtlib { Builder, Script, Term }

// Says that no account has a negative balance.
fn none_overdrawn(edit smt: Builder, balances: Term) -> Term {
  account = smt.variable("account", :int)
  smt.forall([account], smt.at_least(smt.select(balances, account), smt.int(0)))
}

fn transfer_script() -> Script {
  var smt = Builder()
  before = smt.variable("opening balances", :array(:int, :int))
  payer = smt.variable("payer", :int)
  payee = smt.variable("payee", :int)
  amount = smt.variable("amount", :int)

  funds = smt.select(before, payer)
  debited = smt.store(before, payer, smt.subtract(funds, amount))
  after = smt.store(debited, payee, smt.add([smt.select(debited, payee), amount]))

  smt.assert(none_overdrawn(edit smt, before))
  smt.assert(smt.and([smt.greater(amount, smt.int(0)), smt.at_most(amount, funds)]))

  smt.push()
  smt.assert(smt.not(none_overdrawn(edit smt, after)))
  smt.check_sat()
  smt.pop()

  // The solver forgot the payee at the pop, so the script declares it again.
  smt.assert(smt.equal(smt.select(after, payer), smt.int(0)))
  smt.check_sat()
  smt.get_model()
  smt.script()
}

fn main() {
  script = transfer_script()
  Console.print(script.text)
  for symbol, variable in script.variables { Console.print("; {symbol} is {variable.name}") }
}
