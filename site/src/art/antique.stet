// A picture of each thing in the catalog.
import ../catalog { Item }

pub view Antique(item: Item) {
  <svg class="antique" viewBox="0 0 100 100" aria-hidden="true">
    match item {
      :pike => <Pike/>
      :vase => <Vase/>
      :clock => <MantelClock/>
      :portrait => <Portrait/>
      :globe => <Globe/>
      :gramophone => <Gramophone/>
    }
  </svg>
}

view Pike() {
  <rect
    x="2"
    y="22"
    width="96"
    height="56"
    rx="20"
    fill="#7a4a24"
    stroke="#4d2c12"
    stroke-width="3"
  />
  <path d="M56 42l12-11 4 14M42 58l8 11 4-11" fill="#b7793a"/>
  <path d="M8 46q36-14 68 1l16-12-4 16 4 15-16-11q-36 14-68 1l16-5z" fill="#93b56a"/>
  <path d="M10 47l3 4 2-3 3 4 2-2" fill="#fff"/>
  <circle cx="28" cy="47" r="3.4" fill="#fff"/>
  <circle cx="27" cy="47.5" r="1.7" fill="#222"/>
  <path
    d="M23 45l9-4M37 44q5 7 0 14M48 49h4m5 4h4m2-5h4"
    fill="none"
    stroke="#3f5527"
    stroke-width="2"
    stroke-linecap="round"
  />
}

view Vase() {
  <path
    d="M36 6h28q-9 12-3 22q22 10 16 34q-4 16-14 26v6h-26v-6q-10-10-14-26q-6-24 16-34q6-10-3-22z"
    fill="#fff"
    stroke="#2f56a6"
    stroke-width="2.5"
  />
  <path
    d="M39 27h22M31 78h38M26 54q8-16 16 0t16 0t16 0"
    fill="none"
    stroke="#2f56a6"
    stroke-width="3"
  />
  for (x, y) in [(34, 60), (50, 47), (66, 60)] key x {
    <circle cx={x} cy={y} r="4" fill="#2f56a6"/>
  }
  <path d="M55 6l-5 8 5 4-4 7" fill="none" stroke="#444"/>
}

view MantelClock() {
  <path
    d="M6 86V74q14 0 16-26a28 30 0 0 1 56 0q2 26 16 26v12h-8v5h-8v-5h-56v5h-8v-5z"
    fill="#8a4a22"
  />
  <circle cx="50" cy="49" r="21" fill="#fffaf0" stroke="#d9a441" stroke-width="4"/>
  <circle
    cx="50"
    cy="49"
    r="15.5"
    fill="none"
    stroke="#33201a"
    stroke-width="3"
    stroke-dasharray="1.1 7"
  />
  <path d="M43 44l7 5 10-8" fill="none" stroke="#33201a" stroke-width="2.5" stroke-linecap="round"/>
}

view Portrait() {
  <rect x="16" y="6" width="68" height="88" fill="#35504a" stroke="#d9a441" stroke-width="8"/>
  <path d="M26 90q0-26 24-26t24 26z" fill="#1d1a24"/>
  <circle cx="50" cy="24" r="8" fill="#cfcad6"/>
  <circle cx="50" cy="43" r="16" fill="#cfcad6"/>
  <ellipse cx="50" cy="49" rx="13" ry="15" fill="#f0cdb0"/>
  <path
    d="M41 43l6 2m12-2l-6 2M45 48v1m10-1v1M45 58q5-4 10 0"
    fill="none"
    stroke="#33201a"
    stroke-width="2"
    stroke-linecap="round"
  />
  <circle cx="50" cy="70" r="3.5" fill="#d9483b"/>
}

view Globe() {
  <circle cx="48" cy="42" r="30" fill="#79b8cf"/>
  <path
    d="M28 26q12-10 18-2t-4 14q8 10-2 22q-8-8-7-18q-10-4-5-16zM56 20q12 2 17 14q-8 0-6 10t-8 14q-2-12-7-16q8-8 4-22z"
    fill="#e3cd8a"
  />
  <path
    d="M62 8a37 37 0 0 1-28 68M48 79v10M32 92h32"
    fill="none"
    stroke="#b98f43"
    stroke-width="5"
    stroke-linecap="round"
  />
}

view Gramophone() {
  <path d="M74 68V54q0-8-12-16" fill="none" stroke="#b98f43" stroke-width="6"/>
  <path d="M68 40Q50 30 44 6L16 48q26-8 48-2z" fill="#d9a441"/>
  <ellipse
    cx="30"
    cy="27"
    rx="9"
    ry="25"
    transform="rotate(34 30 27)"
    fill="#8a5f1c"
    stroke="#f0c75e"
    stroke-width="2.5"
  />
  <rect x="22" y="70" width="60" height="23" rx="2" fill="#8a4a22"/>
  <ellipse cx="48" cy="68" rx="22" ry="4" fill="#1d1a24"/>
  <path d="M82 82h9v-8" fill="none" stroke="#b98f43" stroke-width="3" stroke-linecap="round"/>
}
