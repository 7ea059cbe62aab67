// The auctioneer's page of notes on one collector.
import ../rules/score
import ../session { session }
import ../wording
import ./crib { Crib }
import ./theory { TheoryEditor }
import ./timeline { Timeline }

pub view Notebook(game: session, seat: Int) {
  live collector = game.collectors[seat]
  live bidder = game.evening.bidders[seat]
  live suspect_count = @bidder.suspects().size

  <article class="paper notebook" aria-label="Notes on {@collector.title}">
    <header>
      <h3>{@collector.title}</h3>
      if game.is_sale {
        <p class="tally">{wording.tally(score.of_sale([@bidder]))}</p>
      } else {
        <p class="fitting" class.solved={@suspect_count == 1}>
          if @suspect_count == 1 { "Just 1 signal fits" } else { "{@suspect_count} signals fit" }
        </p>
      }
    </header>
    if game.is_sale {
      <SaleNotes game={game} seat={seat}/>
      <details><summary>"Practice notes"</summary><PracticeNotes game={game} seat={seat}/></details>
    } else {
      <PracticeNotes game={game} seat={seat}/>
    }
  </article>
}

view PracticeNotes(game: session, seat: Int) {
  // Each lot starts this afresh, which scrolls it to the current row.
  <div class="rows" key={game.evening.lot_number}>
    <Timeline
      collector={game.collectors[seat]}
      lots={game.evening.bidders[seat].practice_timeline()}
      reading={game.theory(seat)?.rule()}
    />
  </div>
  <TheoryEditor game={game} seat={seat}/>
}

// The theory isn't penciled in here, since applying it on the spot is the player's job.
view SaleNotes(game: session, seat: Int) {
  <div class="sale">
    <Timeline
      collector={game.collectors[seat]}
      lots={[game.evening.bidders[seat].current_beats()]}
      first_number={game.evening.lot_number}
    />
    if game.theory(seat) is some(theory) {
      <Crib entry={theory} collector={game.collectors[seat]}/>
    } else {
      <p class="no-theory">"You have no theory. Trust your eye!"</p>
    }
  </div>
}
