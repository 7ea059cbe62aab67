// What's held up in front of the room during the sale: the lot before it starts, and how it ends.
import ../art/antique { Antique }
import ../catalog { Lot, pounds }
import ../session { session }
import ../wording

pub view Placard(game: session, lot: Lot) {
  match game.evening.scene() {
    :waiting => <Card lot={lot}>
      "Opening at {pounds(lot.auction.opening)}. Press Play, and click a collector whenever they bid."
    </Card>
    :going_once => <p class="call">"Going once…"</p>
    :going_twice => <p class="call">"Going twice…"</p>
    :sold => <Card lot={lot}><strong>{wording.outcome(lot.auction, game.collectors)}</strong></Card>
    :gesture(_) => {}
  }
}

// A curtain comes down between lots, and the card hangs in front of it.
view Card(lot: Lot, children: view()) {
  <div class="curtain"></div>
  <div class="paper placard">
    <Antique item={lot.item}/>
    <div>
      <small>"Lot {lot.number}"</small>
      <h2>{lot.item.title}</h2>
      <p>children()</p>
    </div>
  </div>
}
