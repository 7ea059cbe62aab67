test "the book has every way to give out each style's roles" {
  expect Style.all.map(style => entries([style]).size) == [4, 4, 4, 4, 12, 12, 24, 24]
}

test "every rule is in the book just once" (entry: Entry) {
  expect entries(Style.all).count(other => other.rule() == entry.rule()) == 1
}

test "a style has as many roles as its rules have habits" (style: Style, order: Order) {
  rule = Entry { style, order }.rule()
  for place, habit in [order.first, order.second, order.third] {
    changed = Entry { style, order: order.swapped(habit, order.spare) }
    expect (changed.rule() != rule) == (place < style.role_count)
  }
}
