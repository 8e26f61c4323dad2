// What an edit did to a part of a map. Telling `unchanged` apart lets a caller reuse its own node
// too, so the new version shares as much as it can with the old one.
pub type Outcome<Part: Owned> = unchanged | emptied | replaced(Frozen<Part>)

// The part that this outcome makes of `original`.
pub inline fn Outcome.applied_to(take self, original: Frozen<Part>) -> Frozen<Part>? {
  match take self {
    :unchanged => original
    :emptied => none
    :replaced(part) => part
  }
}

// The same, for a part that may have been missing.
pub inline fn Outcome.applied_to_optional(take self, original: Frozen<Part>?) -> Frozen<Part>? {
  match take self {
    :unchanged => original
    :emptied => none
    :replaced(part) => part
  }
}
