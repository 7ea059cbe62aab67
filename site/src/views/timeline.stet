// A collector's gestures, a row for each lot, with what the player learned about them.
import ../art/symbol { Symbol }
import ../cast { Collector }
import ../rules/practice { lot_length }
import ../rules/track { Beat, Verdict }

pub view Timeline(collector: Collector, lots: [List<Beat>]) {
  <div class="timeline">
    for at, beats in lots key at {
      <div class="lot">
        <span class="number" aria-hidden="true">{at + 1}</span>
        <ol aria-label="Lot {at + 1}">
          for place, beat in beats key place { <Cell collector={collector} beat={beat}/> }
          for _ in beats.size..lot_length { <li class="to-come" aria-hidden="true"></li> }
        </ol>
      </div>
    }
  </div>
}

view Cell(collector: Collector, beat: Beat) {
  live gesture = collector.gesture(beat.habit)

  <li class="beat {beat.verdict.name}" data-tip={@gesture.label}>
    <Symbol gesture={@gesture}/>
    if beat.verdict != :unmarked { <b>{tag(beat.verdict)}</b> }
  </li>
}

table tag(verdict: Verdict) -> Str {
  :unmarked   => ""
  :bid        => "bid"
  :no_bid     => "no"
  :caught     => "caught"
  :missed     => "missed"
  :wrong_call => "wrong"
}
