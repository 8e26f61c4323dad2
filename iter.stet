// Goes through a map's entries in ascending order of key.
import ./cell { Cell, Entry }
import ./roots { Roots }
import ./row
import ./tree { Node }

// What's still to come is the rest of a row, then the other row of its block, and then the subtrees
// in `pending`, which has the next one last.
pub type Iter<V: Owned> { cells: [Cell<V>?], later_cells: [Cell<V>?], pending: List<read Node<V>> }

pub fn of<V: Owned>(trees: Roots<V>) -> Iter<V> {
  claim identical(result.remaining(), roots.entries(trees))

  var pending = List<read Node<V>>()
  for slot in reverse trees {
    if slot is some(root) { pending.push(root.value) }
  }

  Iter { cells: [], later_cells: [], pending }
}

pub Iter<V> is Iterator {
  fn next(edit self) -> read Entry<V>? {
    claim if result is some(entry) {
      identical((old self).remaining(), [entry] + @remaining())
    } else {
      (old self).remaining().size == 0
    }

    claim never panics
    claim terminates

    loop {
      invariant identical((old self).remaining(), @remaining())
      decreases (nodes_in(@pending), @later_cells.size)

      while @cells.size > 0 {
        proof row.starts_with_its_first(@cells)
        slot = @cells[0]
        @cells = @cells[1..]
        if slot is some(cell) { return cell.entry() }
      }

      if @later_cells.size > 0 {
        (@cells, @later_cells) = (@later_cells, [])
        continue
      }

      spec nodes_left = nodes_in(@pending)
      var at = try @pending.pop()
      while at.body is :branch(halves) {
        invariant identical((old self).remaining(), at.entries() + entries_in(@pending))
        invariant at.node_count() + nodes_in(@pending) <= nodes_left
        decreases at.height()

        @pending.push(halves.upper.value)
        at = halves.lower.value
      }

      if at.body is :leaf(cell) { return cell.entry() }
      if at.body is :block(rows) {
        if rows.lower is some(lower) { @cells = lower.cells }
        if rows.upper is some(upper) { @later_cells = upper.cells }
      }
    }
  }
}

// The claims are written in terms of these definitions, which are never compiled.

pub spec fn Iter.remaining(self) -> [Entry<V>] {
  row.entries_in(@cells) + row.entries_in(@later_cells) + entries_in(@pending)
}

spec fn entries_in<V: Owned>(pending: [read Node<V>]) -> [Entry<V>] {
  next = pending.last() else return []
  next.entries() + entries_in(pending[..pending.size - 1])
}

spec fn nodes_in<V: Owned>(pending: [read Node<V>]) -> Int {
  claim result >= 0

  next = pending.last() else return 0
  next.node_count() + nodes_in(pending[..pending.size - 1])
}
