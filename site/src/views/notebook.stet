// The auctioneer's page of notes on one collector.
import ../session { session }
import ./theory { TheoryEditor }
import ./timeline { Timeline }

pub view Notebook(game: session, seat: Int) {
  live collector = game.collectors[seat]
  live bidder = game.evening.bidders[seat]
  live suspect_count = @bidder.suspects().size

  <article class="paper notebook" aria-label="Notes on {@collector.title}">
    <header>
      <h3>{@collector.title}</h3>
      <p class="fitting" class.solved={@suspect_count == 1}>
        if @suspect_count == 1 { "Just 1 signal fits" } else { "{@suspect_count} signals fit" }
      </p>
    </header>
    <Timeline
      collector={@collector}
      lots={@bidder.practice_timeline()}
      reading={game.theories[seat]?.rule()}
    />
    <TheoryEditor game={game} seat={seat}/>
  </article>
}
