import icons { Icon }
import ../rules/evening { Stage }
import ../session { session }
import ../wording

pub view TopBar(game: session) {
  <header class="top-bar">
    <a href="/" aria-label="All evenings">
      <Icon name={icons.chevron_left}/><span class="wide-only">"Was That a Bid?"</span>
    </a>
    <h1>
      {wording.evening_name(game.evening.programme)}" "
      <small>{stage_name(game.evening.stage)}</small>
    </h1>
    <div class="tools"></div>
  </header>
}

table stage_name(stage: Stage) -> Str {
  :practice => "Practice"
  :sale     => "The sale"
  :over     => "Results"
}
