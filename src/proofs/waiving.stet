// A severity that can't go over its ceilings may be left out of the count.
import ../specs/placings { Layout, falling_power }
import ./factorials { good_pieces, is_sound, with_more_bad }
import ./groups { Group, all_within, within }

pub spec fn pieces_in(groups: [Group]) -> Int {
  claim result >= 0

  if groups.size == 0 { 0 } else { max(groups[0].bad, 0) + pieces_in(groups[1..]) }
}

// A bad piece that has no ceiling can take the position of any good one.
proof fn one_unlimited_piece(layout: Layout, group: Group, later: [Group], x: Int, y: Int) {
  require x >= 0, y >= 0, x + y + max(group.bad, 0) + pieces_in(later) <= layout.bad
  decreases (later.size, group.bad)

  spec more = with_more_bad(layout, 1)
  claim within(more, group, later, x + 1, y)
      + within(more, group, later, x, y + 1)
      + within(more, group, later, x, y)
    == good_pieces(layout) * within(layout, group, later, x, y)

  if group.bad > 0 {
    one_unlimited_piece(layout, group.sent(1, 1, 0), later, x + 1, y)
    one_unlimited_piece(layout, group.sent(1, 0, 1), later, x, y + 1)
    one_unlimited_piece(layout, group.sent(1, 0, 0), later, x, y)
  } else if later.size > 0 {
    one_unlimited_piece(layout, later[0], later[1..], x, y)
  } else {
    factorials.ways_of_one_more(layout, x, y)
  }
}

// The group can't go over either ceiling, in the room that x and y other pieces leave it.
pub spec fn is_waived(layout: Layout, group: Group, x: Int, y: Int) -> Bool {
  group.bad >= 0
    and group.first_most >= min(group.bad, layout.first - x)
    and group.total_most >= min(group.bad, layout.first + layout.second - x - y)
}

// Such a group multiplies the placings of the others by the ways to put it among the good pieces.
pub proof fn waived_group(layout: Layout, group: Group, later: [Group], x: Int, y: Int) {
  require is_sound(layout), is_waived(layout, group, x, y)
  require x >= 0, y >= 0, x + y + pieces_in(later) <= layout.bad
  decreases group.bad
  claim within(with_more_bad(layout, group.bad), group, later, x, y)
    == all_within(layout, later, x, y) * falling_power(good_pieces(layout), group.bad)

  if x > layout.first or y > layout.second {
    groups.none_within(with_more_bad(layout, group.bad), group, later, x, y)
  } else if group.bad > 0 {
    more = with_more_bad(layout, 1)
    waived_group(more, group.sent(1, 1, 0), later, x + 1, y)
    waived_group(more, group.sent(1, 0, 1), later, x, y + 1)
    waived_group(more, group.sent(1, 0, 0), later, x, y)
    one_unlimited_piece(layout, Group { bad: 0, first_most: 0, total_most: 0 }, later, x, y)
    prove all_within(more, later, x + 1, y)
        + all_within(more, later, x, y + 1)
        + all_within(more, later, x, y)
      == good_pieces(layout) * all_within(layout, later, x, y)
    factorials.falling_splits(good_pieces(layout), 1, group.bad - 1)
    prove falling_power(good_pieces(layout), group.bad)
      == good_pieces(layout) * falling_power(good_pieces(more), group.bad - 1)
    whole = with_more_bad(layout, group.bad)
    others = falling_power(good_pieces(more), group.bad - 1)
    prove within(whole, group, later, x, y)
      == (
        all_within(more, later, x + 1, y) + all_within(more, later, x, y + 1)
          + all_within(more, later, x, y)
      ) * others
  }
}
