// Finds the innermost scope that binds one of a term's variables.

import ./number_set { Number, NumberSet }
import ./placement { PlacedId }

// A quantifier or a function. Its home is the next scope out that it depends on.
pub type Scope { pub readonly binds: NumberSet, pub readonly home: PlacedId?, jump: Jump }

// A shortcut from a scope, past itself and the homes around it, `length` scopes in all. The lengths
// form a skew-binary skip list, so that a search takes logarithmic time however deep it starts.
data Jump { length: Size, binds: NumberSet, target: PlacedId? }

pub type Scopes { pub readonly opened: Map<PlacedId, Scope> }
  claim every id, scope in @opened {
    (if scope.home is some(home) { home < id and @opened.has(home) })
      and if scope.jump.target is some(target) { @opened.has(target) }
  }
  // A shortcut never passes the scope that a search is looking for.
  claim every id, scope in @opened { is_shortcut(@opened, id, scope.jump) }

// The search that takes no shortcuts.
pub spec fn search(
  opened: Map<PlacedId, Scope>,
  variables: NumberSet,
  innermost: PlacedId?,
) -> PlacedId? {
  decreases if innermost is some(start) { Int(start) + 1 } else { 0 }

  claim if result is some(found) {
    opened.get(found) is some(binder) and binder.binds.meets(variables)
  }

  id = try innermost
  scope = try opened.get(id)
  if scope.binds.meets(variables) { return id }
  home = try scope.home
  if home < id { search(opened, variables, home) } else { none }
}

pub fn Scopes.new() -> Scopes { Scopes { opened: Map() } }

// Searches outward from a scope for the first that binds one of these variables. It can skip the
// quantifiers between a scope and its home, since they bind nothing that's free in that scope.
pub fn Scopes.home_of(self, variables: NumberSet, innermost: PlacedId?) -> PlacedId? {
  claim result == search(@opened, variables, innermost)

  if variables is :empty { return none }

  var id = try innermost
  loop {
    invariant search(@opened, variables, id) == search(@opened, variables, innermost)

    scope = @opened[id]
    if scope.binds.overlaps(variables) { return id }
    id = try (if scope.jump.binds.overlaps(variables) { scope.home } else { scope.jump.target })
  }
}

// Returns those of the variables that a search from this scope would find no binder for. It takes a
// step for each binder that it finds, and none for a variable that has no binder.
pub fn Scopes.unbound(self, variables: NumberSet, innermost: PlacedId?) -> NumberSet {
  claim every single: NumberSet {
    every number: Number {
      if single.is_just(number) {
        result.has(number) == (variables.has(number) and search(@opened, single, innermost) is none)
      }
    }
  }

  var rest = variables, start = innermost
  loop {
    invariant every single: NumberSet {
      every number: Number {
        if single.is_just(number) {
          (rest.has(number) and search(@opened, single, start) is none)
            == (variables.has(number) and search(@opened, single, innermost) is none)
        }
      }
    }

    prove every single: NumberSet {
      every number: Number {
        if single.is_just(number) and rest.has(number) {
          search(@opened, single, search(@opened, rest, start)) == search(@opened, single, start)
        }
      }
    } by {
      search_can_resume(self, single, rest, start)
    }

    binder = @home_of(rest, start) else return rest
    rest = rest.without(@opened[binder].binds)
    start = @opened[binder].home
  }
}

pub fn Scopes.open(edit self, id: PlacedId, binds: NumberSet, home: PlacedId?) {
  proved require not @opened.has(id)
  proved require if home is some(outer) { outer < id and @opened.has(outer) }

  claim @opened.get(id) is some(scope) and scope.binds == binds and scope.home == home
  claim every other: PlacedId {
    other == id or @opened.get(other) == (old @opened).get(other)
  }

  claim @answers_as(old self)

  var jump = Jump { length: 1, binds, target: home }
  if home is some(first)
      and @opened[first].jump.target is some(second)
      and @opened[first].jump.length == @opened[second].jump.length {
    jump = jump.then(@opened[first].jump).then(@opened[second].jump)
  }

  prove every variables: NumberSet {
    if not jump.binds.meets(variables) {
      not binds.meets(variables)
        and search(@opened, variables, home) == search(@opened, variables, jump.target)
    }
  }

  @opened[id] = Scope { binds, home, jump }

  prove every variables: NumberSet {
    every start: PlacedId {
      if (old @opened).has(start) {
        search(@opened, variables, start) == search(old @opened, variables, start)
      }
    }
  } by {
    search_ignores_later_scopes(old self, @opened, variables, start)
  }
}

// Whether a search that starts in one of the earlier scopes finds what it did then.
pub spec fn Scopes.answers_as(self, earlier: Scopes) -> Bool {
  every variables: NumberSet {
    every start: PlacedId {
      if earlier.opened.has(start) {
        search(@opened, variables, start) == search(earlier.opened, variables, start)
      }
    }
  }
}

fn Jump.then(self, next: Jump) -> Jump {
  Jump { length: @length + next.length, binds: @binds.union(next.binds), target: next.target }
}

spec fn is_shortcut(opened: Map<PlacedId, Scope>, start: PlacedId, jump: Jump) -> Bool {
  every variables: NumberSet {
    jump.binds.meets(variables)
      or search(opened, variables, start) == search(opened, variables, jump.target)
  }
}

proof fn search_ignores_later_scopes(
  earlier: Scopes,
  opened: Map<PlacedId, Scope>,
  variables: NumberSet,
  start: PlacedId,
) {
  require earlier.opened.has(start)
  require every id, scope in earlier.opened { opened.get(id) == scope }
  decreases Int(start)

  claim search(opened, variables, start) == search(earlier.opened, variables, start)

  if earlier.opened[start].home is some(home) {
    search_ignores_later_scopes(earlier, opened, variables, home)
  }
}

// A search for some of the variables can start where the search for all of them ended.
pub proof fn search_can_resume(all: Scopes, few: NumberSet, many: NumberSet, start: PlacedId?) {
  require every number: Number {
    if few.has(number) { many.has(number) }
  }

  decreases if start is some(id) { Int(id) + 1 } else { 0 }

  claim search(all.opened, few, search(all.opened, many, start)) == search(all.opened, few, start)

  if start is some(id) and all.opened.get(id) is some(scope) {
    search_can_resume(all, few, many, scope.home)
  }
}
