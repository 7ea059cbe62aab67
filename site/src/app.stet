import ./rules/programme { Programme }
import ./views/foyer { Foyer }
import ./views/saleroom { Saleroom }

view Page(evening: Programme? = none, seed: u32 = 1) at "/" {
  if evening is some(programme) {
    <Saleroom programme={programme} seed={seed} key="{programme.name} {seed}"/>
  } else {
    <Foyer/>
  }
}

view Elsewhere() at else { <Foyer/> }
