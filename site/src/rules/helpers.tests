import ./signals { Habit, Rule }

// Tests write a run of gestures as letters, such as "abca".
pub fn habits(letters: Str) -> List<Habit> {
  var found = List<Habit>()
  for letter in letters.chars {
    found.push(Habit.from_name("{letter}") else panic("no such habit"))
  }

  found
}

// Marks each gesture with "!" if a bid stands on it, and otherwise with ".".
pub fn bids(rule: Rule, gestures: [Habit]) -> Text {
  List
    .filled_by(gestures.size, at => if rule.stands(gestures[..at + 1]) { "!" } else { "." })
    .join("")
}
