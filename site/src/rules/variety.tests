// A regular mustn't be able to read a secret from a lot that they've seen before.
import ./evening { Evening }
import ./helpers { habits }
import ./signals { Habit }

// Letters the gestures in the order in which they first appear.
fn pattern(script: [Habit]) -> Text {
  in_order = Habit.all.sorted_by(habit => script.find(habit) else script.size)
  script
    .map(habit => ["A", "B", "C", "D"][in_order.find(habit) else panic("no such habit")])
    .join("")
}

expect pattern(habits("cbdabcdc")) == "ABCDBACA"

test "four armed collectors at the masked ball don't all make one pattern" {
  patterns = [u32(2), 5, 8, 9].map(seed => {
    armed = Evening(:masque, seed).bidders.first_where(bidder => bidder.secret.style == :armed)
      else panic("nobody is armed")
    pattern(armed.practice_lots[0].script)
  })

  expect patterns.count(it => it == "ABCDBACA") <= 1
}
