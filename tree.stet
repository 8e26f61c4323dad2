// A big-endian Patricia tree that has at least one entry. Versions share their nodes, so an edit
// copies only the path to its key.
part proofs/tree

import ./span { Middle }

pub data Entry<V: Owned> { key: Int, value: V }

// The keys below `middle` are in `lower`, and the rest are in `upper`. Storing the size lets a
// merge keep a branch without counting its entries.
pub type Branch<V: Owned> {
  pub readonly middle: Middle,
  pub readonly size: Int,
  pub readonly lower: Tree<V>,
  pub readonly upper: Tree<V>,
}

// Both cases are behind one kind of pointer, so a lookup picks a child without a jump. That made
// lookups more than twice as fast as a pointer for each case did.
pub type Node<V: Owned> = leaf(Entry<V>) | branch(Branch<V>)
pub type Tree<V: Owned> = Frozen<Node<V>>

pub fn leaf<V: Owned>(key: Int, take value: V) -> Tree<V> {
  Frozen.of(Node.leaf(Entry { key, value }))
}

pub fn branch<V: Owned>(middle: Middle, take lower: Tree<V>, take upper: Tree<V>) -> Tree<V> {
  Frozen.of(Node.branch(Branch { middle, size: lower.size() + upper.size(), lower, upper }))
}

// Joins two trees whose spans don't overlap, in either order.
pub fn link<V: Owned>(take a: Tree<V>, take b: Tree<V>) -> Tree<V> {
  require a.high() < b.low() or b.high() < a.low()
  tested claim if (old a).is_valid() and (old b).is_valid() {
    result.is_valid()
      and result.least() == min((old a).least(), (old b).least())
      and result.greatest() == max((old a).greatest(), (old b).greatest())
      and every key: Int {
        identical(result.value_at(key), (old a).value_at(key) else (old b).value_at(key))
      }
  }

  (lower, upper) = if a.low() < b.low() { (a, b) } else { (b, a) }
  middle = span.middle_between(lower.low(), upper.low())
  proof if lower is :branch(node) { span.nested_or_apart(node.middle, middle) }
  proof if upper is :branch(node) { span.nested_or_apart(node.middle, middle) }
  branch(middle, lower, upper)
}

pub fn Node.size(self) -> Int {
  match self {
    :leaf(_) => 1
    :branch(node) => node.size
  }
}

// The first key of the node's span. A leaf's span has only its own key.
pub fn Node.low(self) -> Int {
  match self {
    :leaf(entry) => entry.key
    :branch(node) => span.low(node.middle)
  }
}

// The last key of the node's span.
pub fn Node.high(self) -> Int {
  match self {
    :leaf(entry) => entry.key
    :branch(node) => span.high(node.middle)
  }
}

// Whether all of the other node's span is in this one's.
pub fn Node.covers(self, other: Node<V>) -> Bool {
  @low() <= other.low() and other.high() <= @high()
}

// Tests the branching bit. A lookup does that only here, so that a claim can count its tests.
pub fn Branch.half_for(self, key: Int) -> read Node<V> {
  if key < @middle { @lower.value } else { @upper.value }
}

// Only the leaf's key is compared. Checking each span on the way would end a miss sooner, but slow
// down every hit.
pub fn Node.get(self, key: Int) -> read V? {
  tested claim identical(result, @value_at(key))
  tested claim Branch.half_for.calls.size <= @height()

  var at: read Node<V> = self
  loop {
    invariant Branch.half_for.calls.size + at.height() <= @height()
    decreases at.height()

    match at {
      :leaf(entry) => return if entry.key == key { entry.value } else { none }
      :branch(node) => at = node.half_for(key)
    }
  }
}

pub fn with_entry<V: Owned>(tree: Tree<V>, key: Int, take value: V) -> Tree<V> {
  tested claim if tree.is_valid() {
    result.is_valid()
      and result.least() == min(tree.least(), key)
      and result.greatest() == max(tree.greatest(), key)
  }

  tested claim if tree.is_valid() {
    every other: Int {
      identical(
        result.value_at(other),
        if other == key { some(old value) } else { tree.value_at(other) },
      )
    }
  }

  if not (tree.low() <= key <= tree.high()) { return link(tree, leaf(key, value)) }
  :branch(node) = tree else return leaf(key, value)
  if key < node.middle {
    branch(node.middle, with_entry(node.lower, key, value), node.upper)
  } else {
    branch(node.middle, node.lower, with_entry(node.upper, key, value))
  }
}

pub fn Node.first(self) -> read Entry<V> {
  tested claim identical(result, @entries()[0])

  match self {
    :leaf(entry) => entry
    :branch(node) => node.lower.first()
  }
}

pub fn Node.last(self) -> read Entry<V> {
  tested claim identical(result, @entries()[@entries().size - 1])

  match self {
    :leaf(entry) => entry
    :branch(node) => node.upper.last()
  }
}

// What an edit did to a tree. Telling `unchanged` apart lets a caller reuse its own node too, so
// the new version shares as much as it can with the old one.
pub type Outcome<V: Owned> = unchanged | emptied | replaced(Tree<V>)

// The tree that this outcome makes of `original`.
pub fn Outcome.applied_to(take self, original: Tree<V>) -> Tree<V>? {
  match take self {
    :unchanged => original
    :emptied => none
    :replaced(tree) => tree
  }
}

// The outcome for a branch, given the outcome for each of its halves. A branch that loses a half
// gives way to the other one, which keeps the shape the same as if those keys had never been there.
pub fn Branch.rebuilt(self, take lower: Outcome<V>, take upper: Outcome<V>) -> Outcome<V> {
  if lower is :unchanged and upper is :unchanged { return :unchanged }
  joined(@middle, lower.applied_to(@lower), upper.applied_to(@upper))
}

// Puts two halves together, either of which may be empty.
pub fn joined<V: Owned>(middle: Middle, take lower: Tree<V>?, take upper: Tree<V>?) -> Outcome<V> {
  match (lower, upper) {
    (some(first), some(second)) => :replaced(branch(middle, first, second))
    (some(only), none) | (none, some(only)) => :replaced(only)
    (none, none) => :emptied
  }
}

pub fn Node.without(self, key: Int) -> Outcome<V> {
  tested claim if @is_valid() { result.is_within(@least(), @greatest()) }
  tested claim if @is_valid() {
    every other: Int {
      identical(result.value_at(self, other), if other == key { none } else { @value_at(other) })
    }
  }

  match self {
    :leaf(entry) => if entry.key == key { :emptied } else { :unchanged }
    :branch(node) if key < node.middle => node.rebuilt(node.lower.without(key), :unchanged)
    :branch(node) => node.rebuilt(:unchanged, node.upper.without(key))
  }
}

pub fn Node.filter<V: Owned, E>(self, keep: fn(Int, V) -> Bool fails E) -> Outcome<V> fails E {
  tested claim if succeeds and @is_valid() { result.is_within(@least(), @greatest()) }
  tested claim if succeeds and @is_valid() {
    every key: Int {
      if @value_at(key) is some(value) {
        if keep(key, value) returns is_kept {
          identical(result.value_at(self, key), if is_kept { some(value) } else { none })
        }
      } else {
        result.value_at(self, key) is none
      }
    }
  }

  match self {
    :leaf(entry) => if keep(entry.key, entry.value) { :unchanged } else { :emptied }
    :branch(node) => node.rebuilt(node.lower.filter(keep), node.upper.filter(keep))
  }
}

pub fn Node.map_values<V: Owned, R: Owned, E>(self, f: fn(Int, V) -> R fails E) -> Tree<R> fails E {
  tested claim if succeeds and @is_valid() {
    result.is_valid()
      and result.size() == @size()
      and result.least() == @least()
      and result.greatest() == @greatest()
  }

  tested claim if succeeds and @is_valid() {
    every key: Int {
      if @value_at(key) is some(value) {
        if f(key, value) returns mapped { identical(result.value_at(key), some(mapped)) }
      } else {
        result.value_at(key) is none
      }
    }
  }

  match self {
    :leaf(entry) => leaf(entry.key, f(entry.key, entry.value))
    :branch(node) => branch(node.middle, node.lower.map_values(f), node.upper.map_values(f))
  }
}

// The claims above are written in terms of these definitions, which are never compiled.

// Every branch has its keys in the right halves of its span, and knows its size.
//
// This isn't a claim on Branch, since the functions that build one would then need a
// `proved require`, and each program that imports the package would have to prove those again.
pub spec fn Node.is_valid(self) -> Bool {
  :branch(node) = self else return true
  node.lower.is_valid()
    and node.upper.is_valid()
    and span.low(node.middle) <= node.lower.least()
    and node.lower.greatest() < node.middle <= node.upper.least()
    and node.upper.greatest() <= span.high(node.middle)
    and node.size == node.lower.size() + node.upper.size()
}

pub spec fn Node.value_at(self, key: Int) -> V? {
  match self {
    :leaf(entry) => if entry.key == key { entry.value } else { none }
    :branch(node) => if key < node.middle {
      node.lower.value_at(key)
    } else {
      node.upper.value_at(key)
    }
  }
}

// The key's value in the tree that this outcome makes of `original`.
pub spec fn Outcome.value_at(self, original: Node<V>, key: Int) -> V? {
  match self {
    :unchanged => original.value_at(key)
    :emptied => none
    :replaced(tree) => tree.value_at(key)
  }
}

// The leaves, from first to last.
pub spec fn Node.entries(self) -> [Entry<V>] {
  tested claim result.size >= 1
  tested claim if @is_valid() { result.size == @size() }

  match self {
    :leaf(entry) => [entry]
    :branch(node) => node.lower.entries() + node.upper.entries()
  }
}

// The most branches on any path down from this node.
pub spec fn Node.height(self) -> Int {
  tested claim result >= 0

  match self {
    :leaf(_) => 0
    :branch(node) => 1 + max(node.lower.height(), node.upper.height())
  }
}

pub spec fn Node.least(self) -> Int {
  match self {
    :leaf(entry) => entry.key
    :branch(node) => node.lower.least()
  }
}

pub spec fn Node.greatest(self) -> Int {
  match self {
    :leaf(entry) => entry.key
    :branch(node) => node.upper.greatest()
  }
}

// Whether any new tree is valid, and has only keys in this range.
pub spec fn Outcome.is_within(self, from: Int, to: Int) -> Bool {
  if self is :replaced(tree) {
    tree.is_valid() and from <= tree.least() and tree.greatest() <= to
  }
}
