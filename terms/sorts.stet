// The types of terms, which SMT-LIB calls sorts, and the rules for combining them.

// An array has the sort of its indexes, and then the sort of its elements. A declared sort has
// the user's name for it.
pub type Sort = bool | int | array(Sort, Sort) | declared(Text)

// No two sorts have the same text, whatever their names. Fingerprints rely on that.
pub Sort is Shown {
  fn text(self) -> Text {
    match self {
      :bool => "Bool"
      :int => "Int"
      :array(index, element) => "(Array {index.text()} {element.text()})"
      :declared(name) => `"` + name.replace(`"`, `""`) + `"`
    }
  }
}

// The functions of the SMT-LIB theories Core, Ints and ArraysEx.
pub table Operator | symbol: Str {
  negation         | "not"
  conjunction      | "and"
  disjunction      | "or"
  xor              | "xor"
  implies          | "=>"
  equal            | "="
  distinct         | "distinct"
  ite              | "ite"
  negate           | "-"
  add              | "+"
  subtract         | "-"
  multiply         | "*"
  div              | "div"
  mod              | "mod"
  abs              | "abs"
  less             | "<"
  at_most          | "<="
  greater          | ">"
  at_least         | ">="
  select           | "select"
  store            | "store"
}

// Returns the sort of an operator's result, or none if it doesn't take such operands.
pub fn result_sort(operator: Operator, operands: [Sort]) -> Sort? {
  claim every sort: Sort { (result == sort) == has_signature(operator, operands, sort) }

  match operator {
    :negation => only_if(operands is [:bool], :bool)
    :conjunction | :disjunction => only_if(operands.all(sort => sort is :bool), :bool)
    :xor | :implies => only_if(operands is [:bool, :bool], :bool)
    :equal => only_if(operands is [left, right] and left == right, :bool)
    :distinct => only_if(operands.all(sort => sort == operands[0]), :bool)
    :negate | :abs => only_if(operands is [:int], :int)
    :add | :multiply => only_if(operands.all(sort => sort is :int), :int)
    :subtract | :div | :mod => only_if(operands is [:int, :int], :int)
    :less | :at_most | :greater | :at_least => only_if(operands is [:int, :int], :bool)
    :ite => {
      [:bool, if_true, if_false] = operands else return none
      only_if(if_true == if_false, if_true)
    }
    :select => {
      [:array(index, element), at] = operands else return none
      only_if(at == index, element)
    }
    :store => {
      [:array(index, element), at, value] = operands else return none
      only_if(at == index and value == element, operands[0])
    }
  }
}

fn only_if(condition: Bool, sort: Sort) -> Sort? {
  if condition { sort } else { none }
}

// The signatures that the three theories declare. `and`, `or`, `distinct`, `+` and `*` also take
// fewer than two operands here, and are then stored as the simpler term that they mean.
pub spec fn has_signature(operator: Operator, operands: [Sort], sort: Sort) -> Bool {
  count = operands.size
  are_bools = every operand in operands { operand is :bool }
  are_ints = every operand in operands { operand is :int }

  match operator {
    :negation => count == 1 and are_bools and sort is :bool
    :conjunction | :disjunction => are_bools and sort is :bool
    :xor | :implies => count == 2 and are_bools and sort is :bool
    :equal => count == 2 and operands[0] == operands[1] and sort is :bool
    :distinct => sort is :bool and every a in operands {
      every b in operands { a == b }
    }
    :negate | :abs => count == 1 and are_ints and sort is :int
    :add | :multiply => are_ints and sort is :int
    :subtract | :div | :mod => count == 2 and are_ints and sort is :int
    :less | :at_most | :greater | :at_least => count == 2 and are_ints and sort is :bool
    :ite => count == 3 and operands[0] is :bool and operands[1] == sort and operands[2] == sort
    :select => count == 2 and operands[0] == :array(operands[1], sort)
    :store => count == 3 and operands[0] == sort and sort == :array(operands[1], operands[2])
  }
}
