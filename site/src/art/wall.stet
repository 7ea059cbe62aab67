// The back wall of the saleroom. It's wider than any window, and is cropped at the sides.
pub view Wall() {
  <svg class="wall" viewBox="0 0 2400 280" preserveAspectRatio="xMidYMax slice" aria-hidden="true">
    <defs>
      <pattern id="damask" width="56" height="72" patternUnits="userSpaceOnUse">
        <path
          d="M28 8q14 14 0 34q-14-20 0-34M28 42q-14-2-16-14q12 2 16 14q4-12 16-14q-2 12-16 14M0 54l5 8-5 8zM56 54l-5 8 5 8z"
          fill="#ffffff0b"
        />
      </pattern>
    </defs>
    <rect width="2400" height="280" fill="var(--wall)"/>
    <rect width="2400" height="280" fill="url(#damask)"/>
    <rect y="196" width="2400" height="84" fill="#35200f"/>
    <rect y="192" width="2400" height="8" fill="#553519"/>
    for panel in 0..20 {
      <rect
        x={panel * 120 + 12}
        y="214"
        width="96"
        height="80"
        fill="none"
        stroke="#24140a"
        stroke-width="3"
      />
    }
  </svg>
}

pub view Sconce() {
  <svg class="sconce" viewBox="-22 -18 44 74" aria-hidden="true">
    <path
      d="M0 12v40m-12-22q12 18 24 0"
      fill="none"
      stroke="#b98f43"
      stroke-width="4"
      stroke-linecap="round"
    />
    <path d="M-11-16h22l9 30h-40z" fill="#ffe6ad"/>
  </svg>
}
