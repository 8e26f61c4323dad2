// The package's only panic. It's for what's true of every well-formed map, so the public calls can
// each claim that they never come here.
pub fn broken(assumption: Str) -> never { panic("{assumption}") }
