// A collector in their chair. The colors and all the movement are in figure.css.
import ../cast { Collector, Gesture }
import ./pose { Pose }
import ./wardrobe

pub type Mood = calm | pleased | cross

pub view Figure(collector: Collector, gesture: Gesture?, mood: Mood = :calm) {
  <svg
    viewBox="0 0 260 250"
    class="figure {collector.name} {mood.name} doing-{gesture?.name else "nothing"}"
    aria-hidden="true"
  >
    <Chair/>
    <g class="body">
      <rect class="neck" x="117" y="128" width="26" height="40" rx="8"/>
      <path class="coat" d="M78 256V190q0-24 28-31l24 14 24-14q28 7 28 31v66z"/>
      <wardrobe.Collar collector={collector}/>
      if collector.gestures.has(:tie) {
        <path class="bow" d="M130 165l-20-10q-4 10 0 20zl20 10q4-10 0-20zm-5-5v10h10v-10z"/>
      }
      <Head collector={collector}/>
      <g transform="translate(260 0) scale(-1 1)"><Arm arm={pose.of_left_arm(gesture)}/></g>
      <Arm arm={pose.of_right_arm(gesture)}/>
      <Watch/>
      <g class="puffs">
        <circle cx="98" cy="130" r="7"/>
        <circle cx="82" cy="138" r="10"/>
        <circle cx="62" cy="132" r="7"/>
      </g>
    </g>
  </svg>
}

view Chair() {
  <path class="chair" d="M58 256V150q0-26 24-32q48-30 96 0q24 6 24 32v106z"/>
  for x in [72, 188] {
    for y in [150, 178, 206] { <circle class="stud" cx={x} cy={y} r="2.2"/> }
  }
}

view Head(collector: Collector) {
  <g class="head">
    <wardrobe.BackHair collector={collector}/>
    <ellipse class="skin" cx="92" cy="103" rx="7" ry="10"/>
    <ellipse class="skin ear" cx="168" cy="103" rx="7" ry="10"/>
    <ellipse class="skin" cx="130" cy="100" rx="38" ry="43"/>
    <circle class="cheek" cx="107" cy="114" r="8"/>
    <circle class="cheek" cx="153" cy="114" r="8"/>
    <wardrobe.FrontHair collector={collector}/>
    <Face/>
    if collector.gestures.has(:hat) { <g class="hat"><wardrobe.Hat collector={collector}/></g> }
    if collector.gestures.has(:glasses) {
      <g class="glasses">
        <circle cx="114" cy="97" r="12"/>
        <circle cx="146" cy="97" r="12"/>
        <path d="M126 96q4-3 8 0M102 95l-9-2M158 95l9-2"/>
      </g>
    }
  </g>
}

view Face() {
  <g class="eyes">
    for x in [114, 146] {
      <ellipse class="white" cx={x} cy="97" rx="7" ry="6"/>
      <circle class="pupil" cx={x} cy="97" r="3.4"/>
    }
  </g>
  <path class="line lids" d="M107 97q7 5 14 0M139 97q7 5 14 0"/>
  <path class="line brow left" d="M106 84q8-4 16-1"/>
  <path class="line brow right" d="M138 83q8-3 16 1"/>
  <path class="line lips" d="M120 127q10 5 20 0"/>
  <ellipse class="gape" cx="130" cy="129" rx="8" ry="10"/>
  <path class="nose" d="M128 99q-9 15 2 16q11-1 2-16z"/>
}

view Arm(arm: Pose) {
  <g class="arm" transform="translate({pose.shoulder.x} {pose.shoulder.y})">
    <g style.rotate="{arm.upper.degrees}deg">
      <Sleeve length={arm.upper.length}/>
      <g style.translate="{arm.upper.length}px" style.rotate="{arm.lower.degrees}deg">
        <Sleeve length={arm.lower.length - 12.0}/>
        <g style.translate="{arm.lower.length}px">
          <rect class="cuff" x="-16" y="-11.5" width="8" height="23" rx="2"/>
          <g class="hand">
            <rect class="skin finger" y="-7" width="24" height="8" rx="4"/>
            <circle class="skin" r="11"/>
          </g>
        </g>
      </g>
    </g>
  </g>
}

view Sleeve(length: F64) {
  <circle class="sleeve" r="12"/>
  <rect class="sleeve" y="-12" width="50" height="24" style.scale="{length / 50.0} 1"/>
}

view Watch() {
  <g class="watch">
    <path class="chain" d="M206 156q-14 66-62 58"/>
    <circle class="case" cx="208" cy="142" r="15"/>
    <path class="line" d="M208 133v9l6 4"/>
  </g>
}
