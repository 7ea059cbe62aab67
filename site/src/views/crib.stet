// A rule in words, with the symbols of its gestures so that it can be read at a glance.
import ../art/symbol { Symbol }
import ../cast { Collector }
import ../rules/book { Entry }
import ../wording

pub view Crib(entry: Entry, collector: Collector) {
  <div class="crib">
    <ul aria-hidden="true">
      for role, name in wording.role_names(entry.style) key role {
        <li><Symbol gesture={collector.gesture(entry.order.habits()[role])}/>{name}</li>
      }
    </ul>
    <p>{wording.sentence(entry.rule(), collector)}</p>
  </div>
}
