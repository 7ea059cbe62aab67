// The first screen, where the player picks an evening.
import ../art/figure { Figure }
import ../art/wall { Wall }
import ../cast { Collector, Gesture }
import ../catalog { pounds }
import ../links
import ../rules/programme { Programme }
import ../rules/signals { Habit }
import ../saves
import ../wording
import ./gavels { Gavels }

pub view Foyer(is_link_damaged: Bool = false) {
  <title>"Was That a Bid"</title>
  <main class="foyer">
    if is_link_damaged {
      <p class="damaged" role="alert">"That link is damaged, so it can't deal the same game."</p>
    }
    <header>
      <Wall/>
      <h1>"Was That a Bid?"</h1>
      <p>"You're the new auctioneer, and you've lost the book of secret bidding signals."</p>
      <Crowd/>
    </header>
    <ol class="steps">
      <li>
        <b>"Watch."</b>" Run practice lots, and stop the room to ask whether a fidget was a bid."
      </li>
      <li>
        <b>"Deduce."</b>
        " Study the timeline, and work out each collector's rule before their patience runs out."
      </li>
      <li><b>"Sell."</b>" Run the real sale, and catch every bid as it's made."</li>
    </ol>
    <ol class="evenings" aria-label="Evenings">
      for programme in Programme.all { <Ticket programme={programme}/> }
    </ol>
  </main>
}

view Crowd() {
  var mover = Collector.okoye
  var gesture: Gesture? = :nose

  task fidget {
    loop {
      await sleep(1700ms)
      others = Collector.all.filter(collector => collector != @mover)
      @mover = others[Random.below(others.size)]
      @gesture = @mover.gesture(Habit.all[Random.below(Habit.all.size)])
    }
  }

  <div class="crowd">
    for collector in Collector.all {
      <Figure collector={collector} gesture={if collector == @mover { @gesture } else { none }}/>
    }
  </div>
}

view Ticket(programme: Programme) {
  live name = wording.evening_name(programme)
  live unfinished = saves.unfinished(programme)
  live is_up_next = Programme.all.first_where(it => saves.best(it) is none) == programme

  <li class="paper ticket {programme.name}">
    <div class="stub">
      <small>"Evening {Int(programme) + 1}"</small>
      if saves.best(programme) is some(best) { <Gavels count={best}/> }
    </div>
    <h2>{@name}</h2>
    <p>{wording.evening_blurb(programme)}</p>
    if saves.best_fee(programme) is some(best) {
      <strong class="best-fee">"Best fee {pounds(best)}"</strong>
    }
    <footer>
      if @unfinished is some(seed) {
        <button class="primary" aria-label="Resume {@name}" on.click={links.open(programme, seed)}>
          "Resume"
        </button>
        <button aria-label="Restart {@name}" on.click={links.begin_afresh(programme)}>
          "Restart"
        </button>
      } else {
        <button
          class.primary={@is_up_next}
          aria-label="Begin {@name}"
          on.click={links.begin_afresh(programme)}
        >
          "Begin"
        </button>
      }
    </footer>
  </li>
}
