// Facts about falling factorials and binomial coefficients, and the placings that they count.
import ../specs/placings { Layout, falling_power }

// n↓(a + b) = n↓a × (n - a)↓b.
pub proof fn falling_splits(n: Int, a: Int, b: Int) {
  require a >= 0, b >= 0
  decreases b
  claim falling_power(n, a + b) == falling_power(n, a) * falling_power(n - a, b)

  if b > 0 { falling_splits(n, a, b - 1) }
}

// Pieces can be placed if there's room for them, and not otherwise.
pub proof fn falling_sign(n: Int, k: Int) {
  require n >= 0
  decreases k
  claim if k <= n { falling_power(n, k) > 0 } else { falling_power(n, k) == 0 }

  if k > 0 { falling_sign(n, k - 1) }
}

// n choose k, by Pascal's triangle.
pub spec fn binomial(n: Int, k: Int) -> Int {
  claim if k < 0 or k > max(n, 0) { result == 0 }
  claim if k == 0 { result == 1 }

  if n <= 0 { Int(k == 0) } else { binomial(n - 1, k - 1) + binomial(n - 1, k) }
}

// Each coefficient in a row follows from the one before it.
pub proof fn binomial_ratio(n: Int, k: Int) {
  require n >= 0
  decreases n
  claim binomial(n, k) * k == binomial(n, k - 1) * (n - k + 1)

  if n > 0 {
    binomial_ratio(n - 1, k)
    binomial_ratio(n - 1, k - 1)
  }
}

pub spec fn is_sound(layout: Layout) -> Bool {
  layout.first >= 0 and layout.second >= 0 and layout.unseen >= 0
}

pub spec fn good_pieces(layout: Layout) -> Int {
  layout.first + layout.second + layout.unseen - layout.bad
}

pub spec fn with_more_bad(layout: Layout, more: Int) -> Layout {
  Layout { ..layout, bad: layout.bad + more }
}

pub proof fn ways_sign(layout: Layout, x: Int, y: Int) {
  require is_sound(layout)
  claim layout.ways(x, y) >= 0
  claim if x > layout.first or y > layout.second { layout.ways(x, y) == 0 }

  falling_sign(layout.first, x)
}

// One more bad piece can take the position of any good one, in either sample or in neither.
pub proof fn ways_of_one_more(layout: Layout, x: Int, y: Int) {
  require x >= 0, y >= 0, x + y <= layout.bad

  spec more = with_more_bad(layout, 1)
  claim more.ways(x + 1, y) + more.ways(x, y + 1) + more.ways(x, y)
    == good_pieces(layout) * layout.ways(x, y)

  prove more.ways(x + 1, y) == (layout.first - x) * layout.ways(x, y)
  prove more.ways(x, y + 1) == (layout.second - y) * layout.ways(x, y)
  prove more.ways(x, y) == (layout.unseen - (layout.bad - x - y)) * layout.ways(x, y)
}
