// Finds the innermost scope that binds one of the groups of variables that a term depends on.

import ./group_set { Group, GroupSet }
import ./placement { PlacedId }

// A quantifier or a function. Its home is the next scope out that it depends on. A quantifier binds
// all of each group in `binds`, and a function just those of its variables that its body mentions.
pub type Scope { pub readonly binds: GroupSet, pub readonly home: PlacedId?, jump: Jump }

// A shortcut from a scope, past itself and the homes around it, `length` scopes in all. The lengths
// form a skew-binary skip list, so that a search takes logarithmic time however deep it starts.
data Jump { length: Size, binds: GroupSet, target: PlacedId? }

pub type Scopes { pub readonly opened: Map<PlacedId, Scope> }
  claim every id, scope in @opened {
    (if scope.home is some(home) { home < id and @opened.has(home) })
      and if scope.jump.target is some(target) { @opened.has(target) }
  }
  // A shortcut never passes the scope that a search is looking for.
  claim every id, scope in @opened { is_shortcut(@opened, id, scope.jump) }

// The search that takes no shortcuts.
pub spec fn search(
  opened: Map<PlacedId, Scope>,
  groups: GroupSet,
  innermost: PlacedId?,
) -> PlacedId? {
  decreases if innermost is some(start) { Int(start) + 1 } else { 0 }

  claim if result is some(found) {
    opened.get(found) is some(binder) and binder.binds.meets(groups)
  }

  id = try innermost
  scope = try opened.get(id)
  if scope.binds.meets(groups) { return id }
  home = try scope.home
  if home < id { search(opened, groups, home) } else { none }
}

pub fn Scopes.new() -> Scopes { Scopes { opened: Map() } }

// Searches outward from a scope for the first that binds one of these groups. It can skip the
// quantifiers between a scope and its home, since they bind nothing that's free in that scope.
pub fn Scopes.home_of(self, groups: GroupSet, innermost: PlacedId?) -> PlacedId? {
  claim result == search(@opened, groups, innermost)

  if groups is :empty { return none }

  var id = try innermost
  loop {
    invariant search(@opened, groups, id) == search(@opened, groups, innermost)

    scope = @opened[id]
    if scope.binds.overlaps(groups) { return id }
    id = try (if scope.jump.binds.overlaps(groups) { scope.home } else { scope.jump.target })
  }
}

// Returns those of the groups that a search from this scope would find no binder for. It takes a
// step for each binder that it finds, and none for a group that has no binder.
pub fn Scopes.unbound_groups(self, groups: GroupSet, innermost: PlacedId?) -> GroupSet {
  claim every single: GroupSet {
    every group: Group {
      if single.is_just(group) {
        result.has(group) == (groups.has(group) and search(@opened, single, innermost) is none)
      }
    }
  }

  var rest = groups, start = innermost
  loop {
    invariant every single: GroupSet {
      every group: Group {
        if single.is_just(group) {
          (rest.has(group) and search(@opened, single, start) is none)
            == (groups.has(group) and search(@opened, single, innermost) is none)
        }
      }
    }

    prove every single: GroupSet {
      every group: Group {
        if single.is_just(group) and rest.has(group) {
          search(@opened, single, search(@opened, rest, start)) == search(@opened, single, start)
        }
      }
    } by {
      search_can_resume(self, single, rest, start)
    }

    binder = @home_of(rest, start) else return rest
    rest = rest.without(@opened[binder].binds)
    start = @opened[binder].home
  }
}

pub fn Scopes.open(edit self, id: PlacedId, binds: GroupSet, home: PlacedId?) {
  proved require not @opened.has(id)
  proved require if home is some(outer) { outer < id and @opened.has(outer) }

  claim @opened.get(id) is some(scope) and scope.binds == binds and scope.home == home
  claim every other: PlacedId {
    other == id or @opened.get(other) == (old @opened).get(other)
  }

  claim @answers_as(old self)

  var jump = Jump { length: 1, binds, target: home }
  if home is some(first)
      and @opened[first].jump.target is some(second)
      and @opened[first].jump.length == @opened[second].jump.length {
    jump = jump.then(@opened[first].jump).then(@opened[second].jump)
  }

  prove every groups: GroupSet {
    if not jump.binds.meets(groups) {
      not binds.meets(groups)
        and search(@opened, groups, home) == search(@opened, groups, jump.target)
    }
  }

  @opened[id] = Scope { binds, home, jump }

  prove every groups: GroupSet {
    every start: PlacedId {
      if (old @opened).has(start) {
        search(@opened, groups, start) == search(old @opened, groups, start)
      }
    }
  } by {
    search_ignores_later_scopes(old self, @opened, groups, start)
  }
}

// Whether a search that starts in one of the earlier scopes finds what it did then.
pub spec fn Scopes.answers_as(self, earlier: Scopes) -> Bool {
  every groups: GroupSet {
    every start: PlacedId {
      if earlier.opened.has(start) {
        search(@opened, groups, start) == search(earlier.opened, groups, start)
      }
    }
  }
}

fn Jump.then(self, next: Jump) -> Jump {
  Jump { length: @length + next.length, binds: @binds.union(next.binds), target: next.target }
}

spec fn is_shortcut(opened: Map<PlacedId, Scope>, start: PlacedId, jump: Jump) -> Bool {
  every groups: GroupSet {
    jump.binds.meets(groups) or search(opened, groups, start) == search(opened, groups, jump.target)
  }
}

proof fn search_ignores_later_scopes(
  earlier: Scopes,
  opened: Map<PlacedId, Scope>,
  groups: GroupSet,
  start: PlacedId,
) {
  require earlier.opened.has(start)
  require every id, scope in earlier.opened { opened.get(id) == scope }
  decreases Int(start)

  claim search(opened, groups, start) == search(earlier.opened, groups, start)

  if earlier.opened[start].home is some(home) {
    search_ignores_later_scopes(earlier, opened, groups, home)
  }
}

// A search for some of the groups can start where the search for all of them ended.
pub proof fn search_can_resume(all: Scopes, few: GroupSet, many: GroupSet, start: PlacedId?) {
  require every group: Group {
    if few.has(group) { many.has(group) }
  }

  decreases if start is some(id) { Int(id) + 1 } else { 0 }

  claim search(all.opened, few, search(all.opened, many, start)) == search(all.opened, few, start)

  if start is some(id) and all.opened.get(id) is some(scope) {
    search_can_resume(all, few, many, scope.home)
  }
}
