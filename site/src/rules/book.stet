// The book of signals: the styles that a rule comes in, and every rule of each style.
import json { Json }
import ./signals { Habit, Rule, Signal }

// To the player, `following` is "Next", `alternate` is "Decoy" and `covered` is "Vetoed". These
// names stay, since theories are saved by them.
pub table Style | role_count: Int {
  plain         | 1
  following     | 1
  delayed       | 1
  alternate     | 1
  armed         | 2
  covered       | 2
  cancellable   | 3
  disguised     | 3
}

pub Style is Json

// The four habits in some order. A style gives its roles to the first few, so no habit has two.
pub data Order { first: Habit, second: Habit, third: Habit, spare: Habit }
  where first != second
    and first != third
    and first != spare
    and second != third
    and second != spare
    and third != spare

pub Order is Json

pub const usual_order = Order { first: :a, second: :b, third: :c, spare: :d }

pub fn Order.habits(self) -> [Habit; 4] { [@first, @second, @third, @spare] }

// The same order, but with these two habits in each other's places.
pub fn Order.swapped(self, one: Habit, other: Habit) -> Order {
  Order {
    first: swap(@first, one, other),
    second: swap(@second, one, other),
    third: swap(@third, one, other),
    spare: swap(@spare, one, other),
  }
}

fn swap(habit: Habit, one: Habit, other: Habit) -> Habit {
  if habit == one { other } else if habit == other { one } else { habit }
}

// One entry in the book. Both a collector's secret and the player's theory of it are entries.
pub data Entry { style: Style, order: Order }
pub Entry is Json

pub fn Entry.rule(self) -> Rule {
  Order { first, second, third, .. } = @order
  match @style {
    :plain => :plain(first)
    :following => :following(first)
    :delayed => :delayed(first)
    :alternate => :alternate(first)
    :armed => :armed(first, second)
    :covered => :covered(first, second)
    :cancellable => :cancellable(first, second, third)
    :disguised => :disguised(first, second, third)
  }
}

// The kinds of signal that a rule of each style can give.
pub spec fn has_kind(style: Style, signal: Signal) -> Bool {
  signal is :fidget | :bid or match style {
    :plain => false
    :following | :delayed => signal is :arm | :bid_and_arm
    :alternate => signal == :decoy
    :armed => signal is :arm | :decoy
    :covered => signal is :cancel | :canceled_bid
    :cancellable => signal is :arm | :decoy | :cancel | :canceled_bid
    :disguised => signal is :decoy | :mask | :unmask | :disguised_bid
  }
}

pub proof fn has_no_other_kinds(entry: Entry, gestures: [Habit]) {
  claim has_kind(entry.style, entry.rule().signal(gestures))
}

// Gives a role to this habit. If another role had it, the two trade habits.
pub fn Entry.with_role(self, role: Int, habit: Habit) -> Entry {
  require 0 <= role < @style.role_count
  claim result.style == @style and result.order.habits()[role] == habit

  Entry { style: @style, order: @order.swapped(@order.habits()[role], habit) }
}

// An entry for each rule of these styles. Orders that differ only in unused habits give one rule.
pub fn entries(styles: [Style]) -> List<Entry> {
  var found = List<Entry>()
  for style in styles {
    for order in all_orders() {
      entry = Entry { style, order }
      if not found.any(other => other.rule() == entry.rule()) { found.push(entry) }
    }
  }

  found
}

fn all_orders() -> List<Order> {
  var orders: List<Order> = [usual_order]
  for at, habit in Habit.all {
    orders =
      orders.flat_map(order => Habit.all[..at + 1].map(earlier => order.swapped(habit, earlier)))
  }

  orders
}
