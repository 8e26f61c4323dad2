// The test for a part that two maps share. Every call that skips a shared part asks here.
import ./cell { Cell }
import ./row { Row }
import ./tree { Tree }

// The same part of the left map and the right one.
pub type Pair<V: Owned> =
  | trees(read Tree<V>, read Tree<V>)
  | rows(read Frozen<Row<V>>, read Frozen<Row<V>>)
  | cells(read Cell<V>, read Cell<V>)

pub inline fn Pair.is_equal<V: Owned + Equal>(self) -> Bool {
  match self {
    :trees(a, b) => Held { part: a } == Held { part: b }
    :rows(a, b) => Held { part: a } == Held { part: b }
    :cells(a, b) => a == b
  }
}

// The same, for a merge that has no need to compare single entries.
pub inline fn Pair.is_equal_group<V: Owned + Equal>(self) -> Bool {
  self is not :cells(_, _) and @is_equal()
}

// `==` doesn't look inside a Frozen that both sides point to, but only if it's a field of what's
// being compared. So a tree or a row is put in one of these. It does look inside if the Frozen
// could hold something that isn't equal to itself, such as a float or a type with its own `equals`.
// In JavaScript and Go it always does, and Stet has no other way to tell that a part is shared.
data Held<Part: Owned> { part: read Frozen<Part> }

// The claims are written in terms of this definition, which is never compiled.

pub spec fn Pair.has_equal_parts(self) -> Bool {
  match self {
    :trees(a, b) => a == b
    :rows(a, b) => a == b
    :cells(a, b) => a == b
  }
}

// Equal values needn't be identical, as 0.0 and -0.0 aren't.
pub proof fn equal_trees_have_equal_values<V: Owned>(left: Tree<V>, right: Tree<V>) {
  claim if left == right {
    every key: Int { left.value_at(key) == right.value_at(key) }
  }

  if left.body is :branch(ours) and right.body is :branch(theirs) {
    equal_trees_have_equal_values(ours.lower, theirs.lower)
    equal_trees_have_equal_values(ours.upper, theirs.upper)
  }
}

pub proof fn equal_rows_have_equal_values<V: Owned>(left: Frozen<Row<V>>?, right: Frozen<Row<V>>?) {
  claim if left is some(a) and right is some(b) and a == b {
    every key: Int { a.value_at(key) == b.value_at(key) }
  }
}
