// The small round sign for a gesture, as it appears in the timeline.
import icons { Icon }
import ../cast { Gesture }

pub view Symbol(gesture: Gesture) {
  <span class="symbol {gesture.name}" role="img" aria-label={gesture.label}>
    match gesture {
      :ear => <Icon name={icons.ear}/>
      :cough => <Icon name={icons.wind}/>
      :glasses => <Icon name={icons.glasses}/>
      :watch => <Icon name={icons.clock_4}/>
      :nose => <Outline path="M14 3c-1 6-9 10-9 14 0 2.5 3 3 5 3l2 2M12 17c1-1 3-1 4 0s4 0 2-4"/>
      :hat => <Outline path="M2 17c2 3 18 3 20 0M7 18 6 5c3-1 9-1 12 0l-1 13M7 14h10"/>
      :tie => <Outline path="M10 10 3 6q-2 6 0 12l7-4M14 10l7-4q2 6 0 12l-7-4M10 9.5h4v5h-4z"/>
      :yawn => <Outline path="M3 11h9l-9 9h9M15 4h6l-6 7h6"/>
    }
  </span>
}

// An icon that Lucide doesn't have, drawn in its manner.
view Outline(path: Str) {
  <svg
    viewBox="0 0 24 24"
    fill="none"
    stroke="currentColor"
    stroke-width="2"
    stroke-linecap="round"
    stroke-linejoin="round"
    aria-hidden="true"
  >
    <path d={path}/>
  </svg>
}
