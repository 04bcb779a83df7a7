part of search

spec fn row_gives(kind: Kind, first: Part, seconds: [Part], n: Int) -> Bool {
  any second in seconds { parts_give(kind, first, second, n) }
}

spec fn Survey.lists(self, n: Int) -> Bool {
  holds(@inner, n) or any patch in @patches { patch.has(n) }
}

// A value is in a hull, and a number is listed just if it's a value.
spec fn Survey.is_right_about(self, n: Int, is_value: Bool) -> Bool {
  (if is_value { holds(@hulls, n) }) and @lists(n) == is_value
}

// This survey is the earlier one, with n added if it's a new value.
spec fn Survey.extends(self, earlier: Survey, n: Int, is_value: Bool) -> Bool {
  (if is_value or holds(earlier.hulls, n) { holds(@hulls, n) })
    and @lists(n) == (is_value or earlier.lists(n))
}

// The hulls are all values, so there's nothing left to search for.
spec fn Survey.is_settled(self) -> Bool { is_inside(@hulls, @inner) }

spec fn reaches(patch: Patch, low: Int, high: Int) -> Bool {
  patch.hull.low <= high and low <= patch.hull.high
}

// No patch that reaches into low..=high is missing from the indexes.
spec fn is_complete(low: Int, high: Int, patches: [Patch], indexes: [Size]) -> Bool {
  Int.min_value() <= low <= high <= Int.max_value()
    and (every at in indexes { at < patches.size })
    and every at in 0..patches.size {
      if reaches(patches[at], low, high) {
        any index in indexes { index == at }
      }
    }
}

// A gap is all open Ints that no patch has, and any other stretch is all values.
spec fn is_true(stretch: Stretch, patches: [Patch], open: [Span]) -> Bool {
  if stretch.is_gap {
    Int.min_value() <= stretch.span.low
      and stretch.span.high <= Int.max_value()
      and (any span in open {
        span.low <= stretch.span.low and stretch.span.high <= span.high
      })
      and every patch in patches { patch.avoids(stretch.span) }
  } else {
    any patch in patches { patch.fills(stretch.span) }
  }
}

spec fn is_in(stretches: [Stretch], is_gap: Bool, n: Int) -> Bool {
  any stretch in stretches { stretch.is_gap == is_gap and stretch.span.has(n) }
}
