// A collector's gestures, a row for each lot, with what the player learned about them.
import ../art/symbol { Symbol }
import ../cast { Collector }
import ../rules/practice { lot_length }
import ../rules/signals { Rule, Signal }
import ../rules/track { Beat, Verdict }
import ../wording

// If there's a `reading`, each gesture has a note of what it would mean under that rule.
pub view Timeline(
  collector: Collector,
  lots: [List<Beat>],
  reading: Rule? = none,
  first_number: Int = 1,
) {
  <div class="timeline">
    for at, beats in lots key at {
      meanings = reading.map(rule => track.read_by(beats, rule)) else []
      <div class="lot">
        <span class="number" aria-hidden="true">{first_number + at}</span>
        <ol aria-label="Lot {first_number + at}">
          for place, beat in beats key place {
            <Cell collector={collector} beat={beat} signal={meanings.get(place)} reading={reading}/>
          }
          for _ in beats.size..lot_length { <li class="to-come" aria-hidden="true"></li> }
        </ol>
      </div>
    }
  </div>
}

view Cell(collector: Collector, beat: Beat, signal: Signal?, reading: Rule?) {
  live gesture = collector.gesture(beat.habit)

  <li class="beat {beat.verdict.name}" data-tip={@gesture.label}>
    <Symbol gesture={@gesture}/>
    if beat.verdict != :unmarked { <b>{tag(beat.verdict)}</b> }
    if signal is some(meaning) and reading is some(rule) {
      <i class.for-bid={meaning.is_bid} class.clash={beat.clashes_with(meaning)}>
        if beat.clashes_with(meaning) {
          if meaning.is_bid { "bid?" } else { "no?" }
        } else {
          {wording.note(meaning, rule)}
        }
      </i>
    }
  </li>
}

table tag(verdict: Verdict) -> Str {
  :unmarked   => ""
  :bid        => "bid"
  :no_bid     => "no"
  :caught     => "caught"
  :missed     => "missed"
  :wrong_call => "wrong"
}
