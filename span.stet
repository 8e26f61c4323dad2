// The arithmetic of a branch's keys.
//
// The keys under a branch agree on all the bits above its branching bit, so they lie in a *span*:
// an aligned range whose size is a power of two. One number describes it. That's its *middle*, the
// first key of its upper half, which is the shared bits, then a 1, and then zeros. So testing the
// branching bit is just `key < middle`.
//
// The sign bit works the other way round, since keys that have it come first. Its span is all the
// Ints, and its middle is 0, so the same test gives signed order.

// The least Int has no keys below it, so it's the middle of no span.
pub type Middle = Int where it > Int.min_value()

// The first key of the span around `middle`.
pub fn low(middle: Middle) -> Int {
  claim result < middle

  if middle == 0 { Int.min_value() } else { middle & (middle - 1) }
}

// The last key of the span around `middle`.
pub fn high(middle: Middle) -> Int {
  claim result >= middle

  if middle == 0 { Int.max_value() } else { middle | (middle - 1) }
}

// Whether the span around `middle` has this key. It takes no jumps.
pub fn has(middle: Middle, key: Int) -> Bool {
  claim result == (low(middle) <= key <= high(middle)) by bits

  free = middle ^ (middle - 1)
  key | free == middle | free
}

// The middle of the span that has `lesser` in its lower half and `greater` in its upper half. It
// branches on the highest bit where they differ.
pub fn middle_between(lesser: Int, greater: Int) -> Middle {
  require lesser < greater
  claim low(result) <= lesser < result <= greater <= high(result) by bits

  bit = u64.wrap(lesser ^ greater).bit_width() - 1
  (greater >> bit) << bit
}

// The middle of the smallest span that covers both of these.
pub fn around(a: Middle, b: Middle) -> Middle {
  claim (result == a or is_in_a_half(a, result)) and (result == b or is_in_a_half(b, result))
  claim result == a or result == b or (a < result) != (b < result)

  proof nested_or_apart(a, b)  // So if neither covers the other, they don't overlap.
  if low(a) <= low(b) and high(b) <= high(a) { return a }
  if low(b) <= low(a) and high(a) <= high(b) { return b }
  middle = middle_between(min(a, b), max(a, b))
  proof nested_or_apart(a, middle)
  proof nested_or_apart(b, middle)
  middle
}

// Whether the span around `inner` is inside one half of the span around `outer`.
pub spec fn is_in_a_half(inner: Middle, outer: Middle) -> Bool {
  (low(outer) <= low(inner) and high(inner) < outer)
    or (outer <= low(inner) and high(inner) <= high(outer))
}

pub proof fn nested_or_apart(a: Middle, b: Middle) {
  claim a == b
    or is_in_a_half(a, b)
    or is_in_a_half(b, a)
    or high(a) < low(b)
    or high(b) < low(a) by bits
}

// How many of a key's bits can vary within the span.
pub spec fn free_bits(middle: Middle) -> Int {
  claim 1 <= result <= 64

  if middle == 0 { 64 } else { middle.trailing_zeros() + 1 }
}

pub proof fn a_half_has_fewer_bits(inner: Middle, outer: Middle) {
  require is_in_a_half(inner, outer)
  claim free_bits(inner) < free_bits(outer) by bits
}
