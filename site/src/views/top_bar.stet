import icons { Icon }
import ../rules/evening { Stage }
import ../saves
import ../session { session }
import ../wording

pub view TopBar(game: session) {
  <header id="top-bar" class="top-bar">
    <a href="/" aria-label="All evenings">
      <Icon name={icons.chevron_left}/><span class="wide-only">"Was That a Bid?"</span>
    </a>
    <h1>
      {wording.evening_name(game.evening.programme)}" "
      <small>{stage_name(game.evening.stage)}</small>
    </h1>
    <div class="tools">
      <button
        class="ghost icon"
        aria-label="Sound"
        aria-pressed={not saves.is_muted}
        on.click={saves.toggle_sound()}
      >
        <Icon name={if saves.is_muted { icons.volume_x } else { icons.volume_2 }}/>
      </button>
      <button class="ghost" aria-label="How to play" on.click={game.open_help()}>
        <Icon name={icons.book_open}/><span class="wide-only">"How to play"</span>
      </button>
    </div>
  </header>
}

table stage_name(stage: Stage) -> Str {
  :practice => "Practice"
  :sale     => "The sale"
  :over     => "Results"
}
