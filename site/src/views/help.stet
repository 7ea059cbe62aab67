// How to play, with a worked example of each style of signal that tonight's collectors might use.
import widgets/dialog
import widgets/shortcuts
import ../art/symbol { Symbol }
import ../cast { Collector, Gesture }
import ../commands
import ../rules/book { Entry, Style }
import ../rules/signals { Habit }
import ../rules/track { Beat }
import ../session { session }
import ../wording
import ./timeline { Timeline }

// The examples use this collector's gestures, whoever is in the room.
const model = Collector.marsh

pub view Help(game: session) {
  <dialog.Dialog class="help" aria-label="How to play" on.close={game.close_help()}>
    <header>
      <h2>"How to play"</h2>
      <button on.click={game.close_help()}>"Close"</button>
    </header>
    <ul>
      <li>
        "Each collector has one secret signal. Only their own gestures count, and every lot starts afresh."
      </li>
      <li>"A bid stands until that collector's next gesture, or until the hammer falls."</li>
      <li>
        "In practice, a question costs 1 patience, or 2 if you asked about their previous gesture too."
      </li>
      if game.evening.programme.has_clerk {
        <li>
          "The clerk counts how many of the signals that still fit would make a gesture a bid. The nearer that is to half, the more a question will tell you."
        </li>
      }
      <li>
        "Excuse sends a collector away for the rest of practice, once they've finished the first lot. It's free, and can't be undone. Their turns take no time and they can't be asked, but you can still edit their theory. Everyone is back for the sale."
      </li>
      <li>
        "In the sale, click a collector while their bid stands. A wrong call cancels out a catch, and three gavels take a perfect sale."
      </li>
    </ul>
    <h3>"The sale and your fee"</h3>
    <ul class="terms">
      <li>
        "Each lot has four or five bids with two collectors, and six or seven with three. Everyone bids, and nobody bids twice running."
      </li>
      <li>"The lots open at £100, £200 and £300, and a raise is half the opening price."</li>
      <li>
        "Calls count in the order that you make them. Your first catch takes the lead at the opening price. Each later catch takes the lead and adds a raise, unless that collector already leads."
      </li>
      <li>
        "A wrong call takes off a raise, but never goes below the opening price. The lead stays."
      </li>
      <li>
        "The reserve is one raise above the opening price with two collectors, and three with three. At the hammer, a lot that has reached it goes to the leader, and any other fetches nothing."
      </li>
      <li>
        "Your commission is a tenth of a sold lot's price, or a fifth if it ran nonstop: by Play, at any pace, from its first gesture to the hammer. Step ends that for the lot. So does stopping partway, by Pause, opening this help, hiding the tab, leaving or reloading."
      </li>
      <li>
        "Each collector tips £10 for each patience left from practice, unless you miss a bid of theirs or call them wrongly."
      </li>
      <li>"Your fee is commission plus tips. The foyer keeps your best for each evening."</li>
    </ul>
    <h3>"Gestures"</h3>
    <ul class="legend">
      for gesture in Gesture.all {
        <li><Symbol gesture={gesture}/><span aria-hidden="true">{gesture.label}</span></li>
      }
    </ul>
    <h3>"Penciled words"</h3>
    <p>"Once you pick a theory, these say what each gesture would mean under it."</p>
    <dl class="key">
      for (word, meaning) in wording.note_key key word {
        <div><dt>{word}</dt><dd>{meaning}</dd></div>
      }
    </dl>
    <h3>"Tonight's styles of signal"</h3>
    <p>"These are only examples. Any of a collector's gestures can play any part."</p>
    <div class="examples">
      for style in game.evening.programme.styles() { <Example style={style}/> }
    </div>
    <h3>"Keys"</h3>
    <shortcuts.Sheet commands={commands.available(game)}/>
  </dialog.Dialog>
}

view Example(style: Style) {
  live rule = Entry { style, order: book.usual_order }.rule()
  live beats = example(style).map(habit => Beat { habit, verdict: :unmarked })

  <section class="paper">
    <p><b>"{wording.style_name(style)}. "</b>{wording.sentence(@rule, model)}</p>
    <Timeline collector={model} lots={[copy @beats]} reading={@rule}/>
  </section>
}

table example(style: Style) -> [Habit; 8] {
  :plain or :following or :delayed => [:b, :a, :c, :d, :b, :a, :d, :c]
  :alternate                       => [:a, :b, :a, :c, :a, :d, :b, :a]
  :armed                           => [:b, :a, :c, :b, :b, :d, :a, :b]
  :covered                         => [:a, :c, :b, :a, :d, :b, :c, :a]
  :cancellable                     => [:a, :d, :b, :a, :c, :b, :a, :b]
  :disguised                       => [:a, :c, :b, :a, :c, :b, :c, :a]
}
