// What the rules' tests share.
import ./evening { Evening }
import ./programme { Programme }
import ./signals { Habit, Rule }

// Tests write a run of gestures as letters, such as "abca".
pub fn habits(letters: Str) -> List<Habit> {
  var found = List<Habit>()
  for letter in letters.chars {
    found.push(Habit.from_name("{letter}") else panic("no such habit"))
  }

  found
}

// Marks each gesture with "!" if a bid stands on it, and otherwise with ".".
pub fn bids(rule: Rule, gestures: [Habit]) -> Text {
  List
    .filled_by(gestures.size, at => if rule.stands(gestures[..at + 1]) { "!" } else { "." })
    .join("")
}

pub fn finish_lot(edit evening: Evening) {
  while not evening.is_lot_over() { evening.play(:advance) }
}

// Takes the next turn, or goes on to the next lot if this one is over.
pub fn move_on(edit evening: Evening) {
  evening.play(if evening.is_lot_over() { :next_lot } else { :advance })
}

// This game at the start of its sale, after one practice lot with nothing asked.
pub fn at_the_sale(programme: Programme, seed: u32) -> Evening {
  var evening = Evening(programme, seed)
  finish_lot(edit evening)
  evening.play(:open_sale)
  evening
}
