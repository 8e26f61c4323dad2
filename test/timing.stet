// What the scripts that time the package share.

pub data Wrong { problem: Text }

pub fn check(holds: Bool, problem: Str) {
  if not holds { fail Wrong { problem } }
}

// Runs `work`, which makes `calls` calls, and prints and returns the time that each took.
pub fn timed<E>(title: Str, calls: Int, work: fn() fails E) -> Duration fails E {
  start = Clock.monotonic()
  work()
  total = Clock.monotonic() - start
  Console.print(
    "{title.pad_end(48)}{(total.micros() * 1000 / calls).with_commas().pad_start(12)} ns"
  )
  total / calls
}
