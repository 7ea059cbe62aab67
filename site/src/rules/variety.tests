// A regular mustn't be able to read a secret from a lot that they've seen before.
import ./book { Style }
import ./evening { Evening }
import ./helpers { at_the_sale, finish_lot, habits, move_on }
import ./programme { Programme }
import ./signals { Habit }

// Letters the gestures in the order in which they first appear.
fn pattern(script: [Habit]) -> Text {
  in_order = Habit.all.sorted_by(habit => script.find(habit) else script.size)
  script
    .map(habit => ["A", "B", "C", "D"][in_order.find(habit) else panic("no such habit")])
    .join("")
}

expect pattern(habits("cbdabcdc")) == "ABCDBACA"

test "four armed collectors at the masked ball don't all make one pattern" {
  patterns = [u32(2), 5, 8, 9].map(seed => {
    armed = Evening(:masque, seed).bidders.first_where(bidder => bidder.secret.style == :armed)
      else panic("nobody is armed")
    pattern(armed.practice_lots[0].script)
  })

  expect patterns.count(it => it == "ABCDBACA") <= 1
}

// The first two lots with nothing asked, a third after one question each, and a lot of the sale.
fn play_four_lots(programme: Programme, seed: u32) -> Evening {
  var evening = Evening(programme, seed)
  for lot in 1..=2 {
    finish_lot(edit evening)
    if lot == 2 {
      for seat in 0..programme.seat_count { evening.play(:address(seat)) }
    }

    evening.play(:next_lot)
  }

  evening.play(:open_sale)
  evening
}

test "no style has a favorite pattern in any lot, and hardly anyone repeats their first" {
  set_time_limit(10m)
  programme = each(Programme.attic, :manor, :museum, :masque, :midnight)
  var tallies = Map<(Style, Int), Map<Text, Int>>(), repeat_count = 0
  for seed in 1..=1000 {
    for bidder in play_four_lots(programme, u32(seed)).bidders {
      lots = copy bidder.practice_lots + bidder.sale_lots
      for at, lot in lots {
        tallies
          .get_or_insert((bidder.secret.style, at), Map())
          .get_or_insert(pattern(lot.script), 0) += 1
      }

      if lots[1].script == lots[0].script { repeat_count += 1 }
    }
  }

  var favorites = List<Text>()
  for (style, at), tally in tallies {
    total = tally.values().sum()
    for shape, count in tally {
      if 10 * count > total {
        favorites.push("{style.name}, lot {at + 1}: {shape}, {count} of {total}")
      }
    }
  }

  expect tallies.size == 4 * programme.styles().size and favorites == []
  expect 20 * repeat_count <= 1000 * programme.seat_count
}

// Before lots were contests, these seeds gave each style from 1,200 to 2,600 patterns by this
// measure, and its commonest was about 1 lot in 100 at most. There are 2,795 in all.
test "a style's lots of the sale are as varied as a draw from a thousand patterns" {
  set_time_limit(10m)
  programme = each(Programme.attic, :manor, :museum, :masque, :midnight)
  var tallies = Map<Style, Map<Text, Int>>()
  for seed in 1..=1000 {
    var evening = at_the_sale(programme, u32(seed))
    while evening.stage == :sale { move_on(edit evening) }

    for bidder in evening.bidders {
      edit tally = tallies.get_or_insert(bidder.secret.style, Map())
      for lot in bidder.sale_lots { tally.get_or_insert(pattern(lot.script), 0) += 1 }
    }
  }

  for _, tally in tallies {
    total = tally.values().sum()
    expect 1000 * tally.values().sum(count => count * (count - 1)) <= total * (total - 1)
    expect tally.values().all(count => 50 * count <= total)
  }
}
