import ./helpers { habits }

// Plays the first gestures of a script, one for each character of `marks`, and marks those with
// "?".
fn played(letters: Str, marks: Str) -> Track {
  var track = Track(habits(letters))
  for mark in marks.chars {
    track.advance()
    if mark == '?' { track.mark() }
  }

  track
}

fn verdicts(beats: [Beat]) -> List<Verdict> { beats.map(beat => beat.verdict) }

test "practice shows only the gestures made, and the answers asked for" {
  beats = played("abacd", "??..").practice_beats(:plain(:a))
  expect beats.map(beat => beat.habit) == habits("abac")
  expect verdicts(beats) == [:bid, :no_bid, :unmarked, :unmarked]
}

test "a bid is missed when the collector moves on, or the hammer falls" {
  var track = played("ababa", "??...")
  expect verdicts(track.sale_beats(:plain(:a)))
    == [:caught, :wrong_call, :missed, :unmarked, :unmarked]
  track.close()
  expect track.sale_beats(:plain(:a))[4].verdict == :missed
  expect not track.can_mark()
}

test "nothing can be marked before the first gesture, or twice" {
  expect not played("ab", "").can_mark()
  expect played("ab", ".").can_mark()
  expect not played("ab", "?").can_mark()
}

test "a track ends with its script" { expect played("ab", "....").gestures() == habits("ab") }

test "rules agree unless a question fell where they differ" {
  expect played("abc", "..?").agrees(:plain(:a), :plain(:b))
  expect not played("abc", ".??").agrees(:plain(:a), :plain(:b))
}
