// Tracks what a solver has been given. A pop makes it forget the declarations and definitions since
// the matching push, so those have to be given again if they're needed later.

pub type Given<Item: Key + Copy, Note: Copy> {
  // What the solver has at this point, and what the caller noted of each. The newest come last.
  pub readonly items: Map<Item, Note>,
  // The size of `items` at each open checkpoint.
  checkpoints: List<Size>,
}
  claim every level, count in @checkpoints {
    count <= @items.size and every outer in 0..level { @checkpoints[outer] <= count }
  }

pub fn Given.new() -> Given<Item, Note> { Given { items: Map(), checkpoints: [] } }

pub fn Given.add(edit self, take item: Item, take note: Note) {
  proved require not @items.has(item)

  @items.put(item, note)
}

pub fn Given.push(edit self) { @checkpoints.push(@items.size) }

pub fn Given.pop(edit self) {
  kept = @checkpoints.pop() else panic("a Builder refuses a pop that has no push")
  forget_after(edit @items, kept)
}

fn forget_after<Item: Key + Copy, Note: Copy>(edit items: Map<Item, Note>, kept: Size) {
  proved require kept <= items.size

  claim identical(items.entry_list(), (old items).entry_list()[..kept])
  claim items.keys() == (old items).keys()[..kept]

  for at in reverse kept..items.size { items.swap_remove(items.key_at(at)) }
}

// Whether this matches a model of the solver, which has what's `known` now, and what was `saved` at
// each open checkpoint. `matches` says whether one of those has an item with this note, or lacks it
// if there's none.
pub spec fn Given.agrees<Item: Key + Copy, Note: Copy, Known: Exact>(
  self,
  known: Known,
  saved: [Known],
  matches: fn(Known, Item, Note?) -> Bool,
) -> Bool {
  @knows_first(known, @items.size, matches)
    and saved.size == @checkpoints.size
    and every level, count in @checkpoints { @knows_first(saved[level], count, matches) }
}

spec fn Given.knows_first<Item: Key + Copy, Note: Copy, Known: Exact>(
  self,
  known: Known,
  count: Int,
  matches: fn(Known, Item, Note?) -> Bool,
) -> Bool {
  every item: Item {
    if @items.position(item) is some(at) and at < count {
      matches(known, item, @items[item])
    } else {
      matches(known, item, none)
    }
  }
}
