// Runs each operation on the largest sets that the default limits build, and times it.

import rangeset { RangeSet }

type TooSlow { call: Text, time: Duration }

TooSlow is Shown {
  fn text(self) -> Text { "{@call} took {@time}" }
}

fn time(call: Str, work: fn() -> RangeSet) {
  start = Clock.monotonic()
  pieces = work().ranges().size
  time = Clock.monotonic() - start
  Console.print("{call}: {pieces} pieces in {time}")
  if time > 10s { fail TooSlow { call, time } }
}

fn main() {
  a = RangeSet.at_least(600).in_steps(10)
  b = RangeSet.all().in_steps(7)
  required = RangeSet.at_least(0).in_steps(50)
  time("add", () => a.add(b))
  time("sub", () => a.sub(b))
  time("mul", () => a.mul(b))
  time("div", () => a.div(b))
  time("narrow_add", () => rangeset.narrow_add(a, b, required).left)
  time("narrow_sub", () => rangeset.narrow_sub(a, b, required).left)
  time("narrow_mul", () => rangeset.narrow_mul(a, b, required).left)
  time("narrow_div", () => rangeset.narrow_div(a, b, required).left)
}
