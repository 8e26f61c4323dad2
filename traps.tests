// Trees with traps in the parts that a walk has no need to go into.
import ./cell { Cell }
import ./row { Row }
import ./span { Middle }
import ./subtree
import ./tree { Block, Tree }

// A row that says it's full, but has no entries. So a visit to any of them panics.
fn trap_row<V: Owned>() -> Frozen<Row<V>> { row.of<V>(0xffff, [none; row.width]) }

// A branch that's only sound on the outside. A visit to any of its entries panics, and a walk that
// doesn't read them, such as `==`, has 2^40 paths to go down.
pub fn trap<V: Owned>(middle: Middle) -> Tree<V> {
  var below = tree.block(middle, Block { lower: trap_row<V>(), upper: trap_row<V>() })
  for _ in 0..40 { below = tree.branch(middle, below, below) }
  below
}

// How a tree is divided into parts, and how many keys each spans. Between them, the choices of four
// branches give spans that are the same, nested either way round, and apart.
pub table Scale | part_count: Int | width: Int {
  branches      | 4               | 1024
  rows          | 2               | row.width
}

// The first key of a part.
pub fn Scale.start(self, at: Int) -> Int { at * @width }

// Every way to give each part one of these kinds.
pub fn Scale.layouts<Kind: Owned + Copy>(self, kinds: [Kind]) -> List<List<Kind>> {
  var layouts: List<List<Kind>> = [[]]
  for _ in 0..@part_count {
    layouts = layouts.flat_map(layout => kinds.map(kind => layout + [kind]))
  }

  layouts
}

// What a tree has in one part. An `entry` is real, and is at the part's first key.
pub type Content<V: Owned> = nothing | trap | entry(V)

// A trap for each part. The trees that are built from these share them.
pub type Traps<V: Owned> = branches(List<Tree<V>>) | rows(List<Frozen<Row<V>>>)

pub fn Traps.new(scale: Scale) -> Traps<V> {
  match scale {
    :branches =>
      :branches(List.filled_by(scale.part_count, at => trap<V>(scale.start(at) + scale.width / 2)))
    :rows => :rows(List.filled_by(scale.part_count, _ => trap_row<V>()))
  }
}

// The tree that has these contents, one for each part.
pub fn Traps.tree_of<V: Owned + Copy>(self, contents: [Content<V>]) -> Tree<V>? {
  match self {
    :branches(traps) => {
      scale = Scale.branches
      parts = parts_of(scale, contents, traps, cell => tree.leaf(cell))
      lower = tree.of_halves(scale.start(1), parts[0], parts[1])
      upper = tree.of_halves(scale.start(3), parts[2], parts[3])
      tree.of_halves(scale.start(2), lower, upper)
    }
    :rows(traps) => {
      parts = parts_of(Scale.rows, contents, traps, cell => row.of_one(cell))
      tree.of_rows(Scale.rows.start(1), parts[0], parts[1])
    }
  }
}

fn parts_of<V: Owned + Copy, Built: Owned>(
  scale: Scale,
  contents: [Content<V>],
  traps: [Frozen<Built>],
  of_one: fn(Cell<V>) -> Frozen<Built>,
) -> List<Frozen<Built>?> {
  List.filled_by(scale.part_count, at => match contents[at] {
    :nothing => none
    :trap => some(traps[at])
    :entry(value) => some(of_one(Cell.new(scale.start(at), value)))
  })
}

// What two trees have in one part. A part that's `changed` has a real entry in each, and the rest
// are traps.
pub type Part = neither | left_only | right_only | shared | changed

pub const in_left: List<Part> = [:left_only, :shared, :changed]
pub const in_right: List<Part> = [:right_only, :shared, :changed]

// The tree that has just these kinds of part, with a value for its real entries.
pub fn Traps.tree_with<V: Owned + Copy>(self, parts: [Part], kinds: [Part], value: V) -> Tree<V>? {
  contents: List<Content<V>> = parts.map(part => {
    if not kinds.has(part) { :nothing } else if part is :changed { :entry(value) } else { :trap }
  })

  @tree_of(contents)
}

// If `expect` compared the trees, it might try to print a trap.
pub fn expect_same<V: Owned + Equal>(a: Tree<V>?, b: Tree<V>?) {
  is_same = subtree.of(a).is_equal(subtree.of(b))
  expect is_same
}
