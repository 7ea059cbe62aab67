// The hair, hats and collars that tell one collector from another. They're drawn on a Figure.
import ../cast { Collector }

pub view BackHair(collector: Collector) {
  <g fill="var(--hair)">
    match collector {
      :marsh => for x in [94, 166] { <circle cx={x} cy="84" r="16"/> }
      :okoye => <ellipse cx="130" cy="74" rx="53" ry="50"/>
      :zhou => <path d="M84 132V96q0-46 46-46t46 46v36q-46 12-92 0z"/>
      :bagshot | :rao => <rect x="87" y="74" width="86" height="30" rx="12"/>
      :pym => <ellipse cx="130" cy="82" rx="41" ry="33"/>
    }
  </g>
}

pub view FrontHair(collector: Collector) {
  <g fill="var(--hair)">
    match collector {
      :marsh => <path d="M92 92q0-36 38-36t38 36q-14-8-18-20q-20 8-40 0q-4 12-18 20z"/>
      :bagshot => <path d="M130 113q-14-5-22 5q-7 6-15 0q4 16 21 11q11-2 16-8q5 6 16 8q17 5 21-11q-8 6-15 0q-8-10-22-5z"/>
      :okoye => {
        <path d="M92 90q2-36 38-36t38 36q-12-22-38-22t-38 22z"/>
        <path
          d="M91 111a6 7 0 1 0 .1 0M169 111a6 7 0 1 0 .1 0"
          fill="none"
          stroke="#f0c75e"
          stroke-width="2.5"
        />
      }
      :pym => <path d="M92 92q-4-40 30-42q10-12 26-8q-6 3-6 9q28 8 26 41q-8-10-10-22q-30 8-50-2q-8 10-16 24z"/>
      :zhou => <path d="M90 96q-2-42 40-42t40 42l-9-19h-62z"/>
      :rao => <path d="M92 104q-2 54 38 58q40-4 38-58q-6 16-20 14q-18-6-36 0q-14 2-20-14z"/>
    }
  </g>
}

pub view Hat(collector: Collector) {
  match collector {
    :marsh => {
      <path d="M148 52q4-34 44-34q-4 30-44 34z" fill="#f2c9d8"/>
      <path d="M100 64q0-32 30-32t30 32z" fill="#8d3f7c"/>
      <ellipse cx="130" cy="65" rx="64" ry="11" fill="#6f2d62"/>
      <path d="M101 54q29 8 58 0l1 8q-30 8-60 0z" fill="#f0c75e"/>
    }
    :bagshot => {
      <path d="M94 70q0-42 36-42t36 42z" fill="#e3d2a4"/>
      <circle cx="130" cy="28" r="5" fill="#c9b580"/>
      <path d="M95 58h70l1 10h-72z" fill="#8a6a3c"/>
      <path d="M76 78q8-13 20-13h68q12 0 20 13q-54-8-108 0z" fill="#d3c08c"/>
    }
    :zhou => {
      <path d="M90 66q-4-26 40-28q54 2 54 28q-2 10-18 6q-36-12-76-6z" fill="#d9483b"/>
      <path d="M134 39l3-9" stroke="#d9483b" stroke-width="4" stroke-linecap="round"/>
    }
    else => {}
  }
}

pub view Collar(collector: Collector) {
  match collector {
    :marsh => {
      <path d="M106 159q24 44 48 0z" fill="var(--skin)"/>
      <path
        d="M110 160q20 38 40 0M106 164q24 66 48 0"
        fill="none"
        stroke="#fffaf0"
        stroke-width="6"
        stroke-linecap="round"
        stroke-dasharray="0 7"
      />
    }
    :bagshot => {
      <path d="M112 150h36v18q-18 8-36 0z" fill="#23283b"/>
      for y in [186, 204, 222] { <circle cx="130" cy={y} r="3.5" fill="#f0c75e"/> }
      <path d="M146 186h12v10h-12zm6 10a5 5 0 1 0 .1 0" fill="#f0c75e"/>
    }
    :zhou => <path
      d="M108 152q22 12 44 0l4 14q-10 8-20 8l8 40h-18l-2-40q-12-2-20-8z"
      fill="#f6e7c1"
    />
    else => {
      <path d="M110 157l20 6 20-6-20 62z" fill="#fbf5e6"/>
      <path d="M110 157l-10 22 10 4-4 8 24 28 24-28-4-8 10-4-10-22-20 62z" fill="#0003"/>
    }
  }
}
