import icons { Icon }

pub view Gavels(count: Int) {
  <span class="gavels" role="img" aria-label="{count} of 3 gavels">
    for place in 0..3 {
      <span class.won={place < count}><Icon name={icons.gavel}/></span>
    }
  </span>
}
