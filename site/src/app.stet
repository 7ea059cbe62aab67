import ./art/figure { Figure }
import ./cast { Collector }

view Page() {
  <main class="gallery">
    for collector in Collector.all {
      <Figure collector={collector} gesture={none}/>
      for gesture in collector.gestures { <Figure collector={collector} gesture={gesture}/> }
    }
  </main>
}
