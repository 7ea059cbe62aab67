// How the fee adds up: what each lot fetched and paid, and what each collector tipped.
import fields
import extra/data_table
import ../catalog { Lot, pounds }
import ../rules/fee
import ../session { session }

data Line { item: Text, buyer: Text, price: Text, commission: Text }
Line is fields.Fields

const columns = [
  data_table.column("item", "Item", sortable: false),
  data_table.column("buyer", "Buyer", sortable: false),
  data_table.column("price", "Price", sortable: false, numeric: true),
  data_table.column("commission", "Commission", sortable: false, numeric: true),
]

pub view Ledger(game: session) {
  live lines = game.sale_lots.map(lot => line(game, lot))
  live table = data_table.table(@lines, it => it.item, columns)

  <section class="ledger" aria-label="Your fee">
    <data_table.Table table={@table} label="The lots" cards={false}/>
    <ul aria-label="Tips">
      for seat, collector in game.collectors key seat {
        tip = fee.tip(game.evening.bidders[seat])
        <li>
          "{collector.title}: "
          <b>
            if tip == 0 { "no tip" } else { "{pounds(tip)} tip" }
          </b>
        </li>
      }
    </ul>
  </section>
}

fn line(game: session, lot: Lot) -> Line {
  price = pounds(lot.auction.price)
  (buyer, ending): (Text, Text) = match lot.auction.outcome() {
    :sold(seat) => (game.collectors[seat].title, price)
    :passed => ("Nobody", "Passed at {price}")
    :unsold => ("Nobody", "Unsold")
  }

  commission = pounds(game.commissions[lot.number - 1])
  Line { item: lot.item.title, buyer, price: ending, commission }
}
