// Counts the placings that stay within some ceilings, one severity at a time. A whole severity's
// pieces can be sent to their samples at once by binomial coefficients, as the code does it.
import ../defects { Tally }
import ../specs/placings { Layout, falling_power }
import ./factorials { binomial, good_pieces, is_sound, with_more_bad }

// One severity's bad pieces, and the most of them allowed in the first sample and in both together.
pub spec data Group { bad: Int, first_most: Int, total_most: Int }

// The placings that keep `group` and `later` within their ceilings, once x other pieces have been
// sent to the first sample and y to the second.
pub spec fn within(layout: Layout, group: Group, later: [Group], x: Int, y: Int) -> Int {
  decreases (later.size, group.bad)

  if group.bad <= 0 {
    if group.first_most < 0 or group.total_most < 0 { return 0 }
    if later.size == 0 { return layout.ways(x, y) }
    return within(layout, later[0], later[1..], x, y)
  }

  within(layout, group.sent(1, 1, 0), later, x + 1, y)
    + within(layout, group.sent(1, 0, 1), later, x, y + 1)
    + within(layout, group.sent(1, 0, 0), later, x, y)
}

// What's left after sending `count` pieces, of which x go to the first sample and y to the second.
pub spec fn Group.sent(self, count: Int, x: Int, y: Int) -> Group {
  Group { bad: @bad - count, first_most: @first_most - x, total_most: @total_most - x - y }
}

pub spec fn all_within(layout: Layout, groups: [Group], x: Int, y: Int) -> Int {
  if groups.size == 0 { layout.ways(x, y) } else { within(layout, groups[0], groups[1..], x, y) }
}

pub spec fn groups_of(bad: Tally, first_most: Tally, total_most: Tally) -> List<Group> {
  [
    Group { bad: bad.minor, first_most: first_most.minor, total_most: total_most.minor },
    Group { bad: bad.major, first_most: first_most.major, total_most: total_most.major },
    Group { bad: bad.critical, first_most: first_most.critical, total_most: total_most.critical },
  ]
}

// Nothing counts once a sample is overfull or a ceiling has been passed.
pub proof fn none_within(layout: Layout, group: Group, later: [Group], x: Int, y: Int) {
  require is_sound(layout)
  require x > layout.first or y > layout.second or group.first_most < 0 or group.total_most < 0
  decreases (later.size, group.bad)
  claim within(layout, group, later, x, y) == 0

  if group.bad > 0 {
    none_within(layout, group.sent(1, 1, 0), later, x + 1, y)
    none_within(layout, group.sent(1, 0, 1), later, x, y + 1)
    none_within(layout, group.sent(1, 0, 0), later, x, y)
  } else if group.first_most >= 0 and group.total_most >= 0 {
    if later.size == 0 {
      factorials.ways_sign(layout, x, y)
    } else {
      none_within(layout, later[0], later[1..], x, y)
    }
  }
}

pub proof fn overfull(layout: Layout, groups: [Group], x: Int, y: Int) {
  require is_sound(layout), x > layout.first or y > layout.second
  claim all_within(layout, groups, x, y) == 0

  none_within(layout, Group { bad: 0, first_most: 0, total_most: 0 }, groups, x, y)
}

// The placings that send none of the group to the first sample, and fewer than `end` to the second.
pub spec fn by_second(
  layout: Layout,
  group: Group,
  later: [Group],
  x: Int,
  y: Int,
  end: Int,
) -> Int {
  if end <= 0 { return 0 }
  count = end - 1
  by_second(layout, group, later, x, y, count)
    + binomial(group.bad, count) * within(
      layout,
      group.sent(group.bad, 0, count),
      later,
      x,
      y + count,
    )
}

// The placings that send none of the group to the first sample.
pub spec fn none_in_first(layout: Layout, group: Group, later: [Group], x: Int, y: Int) -> Int {
  by_second(layout, group, later, x, y, group.bad + 1)
}

// The placings that send fewer than `end` of the group to the first sample.
pub spec fn by_first(
  layout: Layout,
  group: Group,
  later: [Group],
  x: Int,
  y: Int,
  end: Int,
) -> Int {
  if end <= 0 { return 0 }
  count = end - 1
  by_first(layout, group, later, x, y, count)
    + binomial(group.bad, count) * none_in_first(
      layout,
      group.sent(count, count, 0),
      later,
      x + count,
      y,
    )
}

// Pascal's rule, for each of the two sums.
proof fn by_second_step(layout: Layout, group: Group, later: [Group], x: Int, y: Int, end: Int) {
  require group.bad > 0
  decreases end
  claim by_second(layout, group, later, x, y, end)
    == by_second(layout, group.sent(1, 0, 1), later, x, y + 1, end - 1)
      + by_second(layout, group.sent(1, 0, 0), later, x, y, end)

  if end > 0 { by_second_step(layout, group, later, x, y, end - 1) }
}

proof fn by_first_step(layout: Layout, group: Group, later: [Group], x: Int, y: Int, end: Int) {
  require group.bad > 0, end <= group.bad + 1
  decreases end
  claim by_first(layout, group, later, x, y, end)
    == by_first(layout, group.sent(1, 1, 0), later, x + 1, y, end - 1)
      + by_first(layout, group.sent(1, 0, 1), later, x, y + 1, end)
      + by_first(layout, group.sent(1, 0, 0), later, x, y, end)

  if end > 0 {
    count = end - 1
    rest = group.sent(count, count, 0)
    by_first_step(layout, group, later, x, y, count)
    if count < group.bad {
      by_second_step(layout, rest, later, x + count, y, rest.bad + 1)
      prove none_in_first(layout, rest, later, x + count, y)
        == none_in_first(layout, rest.sent(1, 0, 1), later, x + count, y + 1)
          + none_in_first(layout, rest.sent(1, 0, 0), later, x + count, y)
    }
  }
}

// Sending a group's pieces one at a time comes to the same as the sum over how many go where.
pub proof fn by_binomials(layout: Layout, group: Group, later: [Group], x: Int, y: Int) {
  require group.bad >= 0
  decreases group.bad
  claim within(layout, group, later, x, y) == by_first(layout, group, later, x, y, group.bad + 1)

  if group.bad > 0 {
    by_binomials(layout, group.sent(1, 1, 0), later, x + 1, y)
    by_binomials(layout, group.sent(1, 0, 1), later, x, y + 1)
    by_binomials(layout, group.sent(1, 0, 0), later, x, y)
    by_first_step(layout, group, later, x, y, group.bad + 1)
  }
}

// The sums can stop where a ceiling or a sample's size is reached.
pub proof fn by_second_stops(
  layout: Layout,
  group: Group,
  later: [Group],
  x: Int,
  y: Int,
  stop: Int,
  end: Int,
) {
  require is_sound(layout), 0 <= stop <= end
  require stop == end
    or y + stop > layout.second
    or stop > group.total_most
    or x > layout.first
    or group.first_most < 0
  decreases end
  claim by_second(layout, group, later, x, y, end) == by_second(layout, group, later, x, y, stop)

  if end > stop {
    by_second_stops(layout, group, later, x, y, stop, end - 1)
    none_within(layout, group.sent(group.bad, 0, end - 1), later, x, y + end - 1)
  }
}

pub proof fn by_first_stops(
  layout: Layout,
  group: Group,
  later: [Group],
  x: Int,
  y: Int,
  stop: Int,
  end: Int,
) {
  require is_sound(layout), 0 <= stop <= end <= group.bad + 1
  require stop == end
    or x + stop > layout.first
    or stop > group.first_most
    or stop > group.total_most
  decreases end
  claim by_first(layout, group, later, x, y, end) == by_first(layout, group, later, x, y, stop)

  if end > stop {
    rest = group.sent(end - 1, end - 1, 0)
    by_first_stops(layout, group, later, x, y, stop, end - 1)
    by_second_stops(layout, rest, later, x + end - 1, y, 0, rest.bad + 1)
  }
}
