// Lines up the same keys of several maps, without building anything. A new call should use this.
//
// A walk cuts all of its subtrees at one middle, that of the smallest span that covers them. So a
// branch that two maps share is met in both at once, before either has been cut. One step serves
// for any number of maps, and whatever their spans are.
//
// Only merge.stet and restrict.stet line trees up another way, by cases on two spans. They need to
// for the limits that they claim in work.stet, where two spans that don't overlap take just one
// visit. A cut would go on, and pair each of those trees with an empty one.
import ./fault
import ./pair { Pair }
import ./row
import ./span { Middle }
import ./strip { Strip }
import ./tree { Tree }

// What a map has in some span.
pub type Subtree<V: Owned> = empty | tree(read Tree<V>)

pub fn of<V: Owned>(root: Tree<V>?) -> Subtree<V> {
  if root is some(whole) { :tree(whole) } else { :empty }
}

pub fn Subtree.to_tree(self) -> Tree<V>? {
  if self is :tree(whole) { whole } else { none }
}

// It takes one step if they're shared, and otherwise stops at their first difference.
pub fn Subtree.is_equal<V: Owned + Equal>(self, other: Subtree<V>) -> Bool {
  claim if result {
    every key: Int { @value_at(key) == other.value_at(key) }
  }

  claim if self is :empty and other is :empty { result }

  proof if self is :tree(a) and other is :tree(b) { pair.equal_trees_have_equal_values(a, b) }
  match (self, other) {
    (:tree(a), :tree(b)) => Pair.trees(a, b).is_equal()
    (:empty, :empty) => true
    else => false
  }
}

// Where to cut two subtrees. They can't both be empty.
pub fn middle_of<V: Owned>(a: Subtree<V>, b: Subtree<V>) -> Middle {
  claim if a.is_valid() and b.is_valid() { a.can_be_cut(result) and b.can_be_cut(result) }

  proof if a is :tree(x) and b is :tree(y) and x.is_valid() {
    tree.only_branches_span_blocks(x.middle, span.around(x.middle, y.middle))
  }

  match (a, b) {
    (:tree(x), :tree(y)) => span.around(x.middle, y.middle)
    (:tree(only), :empty) | (:empty, :tree(only)) => only.middle
    (:empty, :empty) => fault.broken("two empty subtrees are equal")
  }
}

// Whether a cut here gives strips, and not halves.
pub fn is_in_a_block(middle: Middle) -> Bool { middle == tree.block_middle(middle) }

// What's below `middle`, and the rest. Its span has to cover this one, and be larger than a block.
pub fn Subtree.halves(self, middle: Middle) -> (Subtree<V>, Subtree<V>) {
  claim if @can_be_cut(middle) and tree.spans_blocks(middle) {
    result.0.is_in(span.low(middle), middle - 1)
      and result.1.is_in(middle, span.high(middle))
      and every key: Int {
        identical(
          @value_at(key),
          if key < middle { result.0.value_at(key) } else { result.1.value_at(key) },
        )
      }
  }

  :tree(node) = self else return (:empty, :empty)
  proof if node.is_valid() { tree.keys_are_in_span(node) }  // So they're on its middle's side.
  if node.middle < middle { return (self, :empty) }
  if node.middle > middle { return (:empty, self) }
  :branch(halves) = node.body else fault.broken("only a branch spans more than a block")
  (:tree(halves.lower), :tree(halves.upper))
}

// The same, for a subtree that's within one block.
pub fn Subtree.strips(self) -> (Strip<V>, Strip<V>) {
  claim every middle: Middle {
    if @can_be_cut(middle) and tree.is_block(middle) {
      result.0.is_valid(middle - row.width) and result.1.is_valid(middle) and every key: Int {
        identical(
          @value_at(key),
          if key < middle { result.0.value_at(key) } else { result.1.value_at(key) },
        )
      }
    }
  }

  :tree(node) = self else return (:empty, :empty)
  strip.of(node)
}

// The claims are written in terms of these definitions, which are never compiled.

pub spec fn Subtree.node_count(self) -> Int {
  if self is :tree(node) { node.node_count() } else { 0 }
}

pub spec fn Subtree.is_valid(self) -> Bool {
  if self is :tree(node) { node.is_valid() }
}

pub spec fn Subtree.value_at(self, key: Int) -> V? {
  if self is :tree(node) { node.value_at(key) } else { none }
}

// Whether it's valid, and has only keys in this range.
pub spec fn Subtree.is_in(self, from: Int, to: Int) -> Bool {
  if self is :tree(node) { node.is_in(from, to) }
}

// Whether it's valid, and the span around `middle` covers it and is made of whole blocks.
pub spec fn Subtree.can_be_cut(self, middle: Middle) -> Bool {
  (tree.is_block(middle) or tree.spans_blocks(middle))
    and if self is :tree(node) {
      node.is_valid()
        and (node.middle == middle
          or (tree.spans_blocks(middle) and span.is_in_a_half(node.middle, middle)))
    }
}
