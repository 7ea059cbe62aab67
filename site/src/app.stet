import ./rules/programme { Programme }
import ./views/saleroom { Saleroom }

// The address names the evening and its seed, so a link gives a friend the very same puzzle.
view Page(evening: Programme = :attic, seed: u32 = 1) at "/" {
  <Saleroom programme={evening} seed={seed} key="{evening.name} {seed}"/>
}
