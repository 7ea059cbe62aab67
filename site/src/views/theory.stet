// Where the player puts together a theory of one collector's signal.
import icons { Icon }
import ../art/symbol { Symbol }
import ../cast { Collector }
import ../rules/book { Entry, Style }
import ../rules/signals { Habit }
import ../session { session }
import ../wording

pub view TheoryEditor(game: session, seat: Int) {
  live collector = game.collectors[seat]
  live bidder = game.evening.bidders[seat]
  live suspects = @bidder.suspects()
  live theory = game.theory(seat)

  // Choosing the same style again rubs the theory out. Another style keeps its habits.
  fn choose_style(style: Style) {
    if @theory?.style == style { return game.set_theory(seat, none) }
    game.set_theory(seat, Entry { style, order: @theory?.order else book.usual_order })
  }

  <div class="theory">
    <div class="styles" role="group" aria-label="Style of signal">
      for style in game.evening.programme.styles() {
        count = @suspects.count(suspect => suspect.style == style)
        <button
          class.ruled-out={count == 0}
          aria-pressed={@theory?.style == style}
          on.click={choose_style(style)}
        >
          <span>{wording.style_name(style)}</span>" "<small>{count}</small>
        </button>
      }
    </div>
    if @theory is some(theory) {
      <Roles collector={@collector} theory={theory} on.change={game.set_theory(seat, value)}/>
      <p class="sentence">{wording.sentence(theory.rule(), @collector)}</p>
      <Judgment clash_count={@bidder.clash_count(theory.rule())} suspect_count={@suspects.size}/>
    } else {
      <p class="hint">
        "The numbers say how many signals of each style still fit. Pick one to pencil in a theory."
      </p>
    }
  </div>
}

view Roles(collector: Collector, theory: Entry, on.change: Entry) {
  <div class="roles">
    for role, name in wording.role_names(theory.style) key role {
      <div class="role" role="group" aria-label={name}>
        <span>{name}</span>
        for habit in Habit.all {
          <button
            aria-label="{name}: {collector.gesture(habit).label}"
            aria-pressed={theory.order.habits()[role] == habit}
            data-tip={collector.gesture(habit).label}
            on.click={on.change(theory.with_role(role, habit))}
          >
            <Symbol gesture={collector.gesture(habit)}/>
          </button>
        }
      </div>
    }
  </div>
}

view Judgment(clash_count: Int, suspect_count: Int) {
  <p
    class="judgment"
    role="status"
    class.clashing={clash_count > 0}
    class.proved={clash_count == 0 and suspect_count == 1}
  >
    if clash_count > 0 {
      <Icon name={icons.x}/>"Clashes with {clash_count.with_noun("answer", "answers")}."
    } else if suspect_count == 1 {
      <Icon name={icons.badge_check}/>"That's it. Nothing else fits."
    } else {
      <Icon name={icons.check}/>
      "Fits so far, along with {(suspect_count - 1).with_noun("other", "others")}."
    }
  </p>
}
