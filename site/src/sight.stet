// What the player has had of a game at one moment. A save keeps a digest of this for each move, so
// the page notices any edit that would make those moves play out differently.
import fnv
import json { Json }
import ./cast { Collector, Gesture }
import ./catalog { Item }
import ./rules/auction { Auction }
import ./rules/evening { Evening, Scene, Stage }
import ./rules/fee
import ./rules/signals { Rule }
import ./rules/track { Beat }

// Gestures that are still to come are left out, so a change to those alone spoils no save. So is
// a field that's none, which lets the sale gain one without spoiling saves in practice.
pub data Sight is Json {
  stage: Stage,
  lot_number: Int,
  scene: Scene,
  item: Item?,
  auction: Auction?,
  commission: Int?,
  seats: List<SeatSight>,
}

pub data SeatSight is Json {
  collector: Collector,
  gestures: [Gesture; 4],
  secret: Rule,
  patience: Int,
  beats: List<Beat>,
  // This is never false, which would spoil the saves from before anyone could be excused.
  is_excused: Bool?,
}

pub fn Sight.new(evening: Evening, seed: u32, nonstop_lots: [Int] = []) -> Sight {
  is_nonstop = nonstop_lots.has(evening.lot_number)
  collectors = cast.invite(evening.programme, seed)
  items = catalog.choose(evening.programme, seed)
  Sight {
    stage: evening.stage,
    lot_number: evening.lot_number,
    scene: evening.scene(),
    item: if evening.stage == :sale { items[evening.lot_number - 1] } else { none },
    auction: evening.auctions.last(),
    commission: evening.auctions.last().map(auction => fee.commission(auction, is_nonstop)),
    seats: List.filled_by(evening.bidders.size, seat => {
      (collector, bidder) = (collectors[seat], evening.bidders[seat])
      SeatSight {
        collector,
        gestures: collector.gestures,
        secret: bidder.secret.rule(),
        patience: bidder.patience,
        beats: bidder.current_beats(),
        is_excused: if bidder.is_excused { true } else { none },
      }
    }),
  }
}

pub fn Sight.digest(self) -> u32 { fnv.hash_32(json.encode(self).bytes) }
