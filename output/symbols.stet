// Chooses the symbols that a script uses.

// Returns the symbol for a variable, a sort or a function, such as `x_1`. It keeps the ASCII
// letters and digits of the user's name, so that a script can be read. The number sets it apart
// from the others, and from the words that SMT-LIB and each solver reserve, which no list here
// could keep up with.
pub fn for_name(name: Str, number: Size) -> Text {
  claim is_identifier(result)
  claim result.ends_with("_" + decimal(number))

  var symbol = if name.is_empty() or not name[0].is_letter() { "v" } else { "" }
  for at, byte in name.bytes {
    invariant symbol.is_empty() or is_identifier(symbol)
    invariant if symbol.is_empty() { at == 0 and name.size > 0 and name[0].is_letter() }

    if byte.is_letter() or byte.is_digit() { symbol.push(byte) } else { symbol.push('_') }
  }

  symbol.push('_')
  symbol.add_int(number)
  symbol
}

// A letter, and then letters, digits and underscores. That's a symbol that needs no quoting.
pub spec fn is_identifier(symbol: [u8]) -> Bool {
  symbol.size > 0
    and symbol[0] is 'a'..='z' | 'A'..='Z'
    and every byte in symbol { byte is 'a'..='z' | 'A'..='Z' | '0'..='9' | '_' }
}

// No proof calls this. It's a rule of `for_name` that takes two calls to state.
pub proof fn names_never_collide(name: Str, number: Size, other_name: Str, other_number: Size) {
  require number != other_number

  claim for_name(name, number) != for_name(other_name, other_number)
}

// Returns the symbol for a shared term, such as `$1`, which no variable can have.
pub fn for_shared_term(number: Size) -> Text {
  claim not is_identifier(result)
  claim result == "$" + decimal(number)

  "${number}"
}
