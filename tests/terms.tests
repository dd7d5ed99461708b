import big
import smtlib { Builder }

test "a term that's built twice is one term" {
  var smt = Builder()
  x = smt.variable("x", :int)
  next = smt.add([x, smt.int(1)])
  again = smt.add([smt.variable("x", :int), smt.big_int(big.Integer.from_int(1))])
  expect next == again
  expect Set.of([next, again, smt.add([smt.int(1), x])]).size == 2
}

test "an array may hold arrays" {
  var smt = Builder()
  grid = smt.variable("grid", :array(:int, :array(:int, :bool)))
  row = smt.select(grid, smt.int(0))
  expect smt.sort_of(row) == :array(:int, :bool)
  expect smt.sort_of(smt.select(row, smt.int(1))) == :bool
  expect smt.sort_of(smt.store(grid, smt.int(1), row)) == smt.sort_of(grid)
}

test "operands of the wrong sorts are refused" {
  var smt = Builder()
  x = smt.variable("x", :int)
  p = smt.variable("p", :bool)
  expect smt.add([x, p]) fails :wrong_sorts("+", [:int, :bool])
  expect smt.and([x]) fails :wrong_sorts("and", [:int])
  expect smt.select(x, x) fails :wrong_sorts("select", [:int, :int])
}

test "a name has one sort" {
  var smt = Builder()
  _ = smt.variable("x", :int)
  expect smt.variable("x", :bool) fails :name_taken("x", :int)
}

test "a list of fewer than two operands gives the term that it means" {
  var smt = Builder()
  x = smt.variable("x", :int)
  p = smt.variable("p", :bool)
  expect smt.and([]) == smt.bool(true) and smt.or([]) == smt.bool(false)
  expect smt.add([]) == smt.int(0) and smt.multiply([]) == smt.int(1)
  expect smt.and([p]) == p and smt.or([p]) == p
  expect smt.add([x]) == x and smt.multiply([x]) == x
  expect smt.distinct([]) == smt.bool(true) and smt.distinct([x]) == smt.bool(true)
}

fn message(problem: smtlib.Problem) -> Text { "{problem}" }

test message {
  :wrong_sorts("+", [:int, :bool])     => "`+` can't be applied to Int, Bool"
  :name_taken("x", :int)               => "the variable `x` already has the sort Int"
  :foreign_term                        => "the term was made by another builder"
  :foreign_function                    => "the function was made by another builder"
  :wrong_sorts("f", [])                => "`f` can't be applied to nothing"
  :signature_taken("f", [:int], :bool) => "the function `f` already takes Int to Bool"
  :no_arguments("f")                   => "the function `f` needs at least one argument"
  :not_a_variable                      => "a quantifier can only bind variables"
  :bad_pattern(0, :empty)              => "the pattern at index 0 has no terms"
  :no_checkpoint                       => "there's no checkpoint to pop"
  :model_without_check                 => "a model can only be asked for straight after a check"
}
