// The village behind the queue. The style sheet colors it for each season.
import ../rules/calendar { Season }

// These are the positions of the cottages and the trees, and their sizes in percent.
const cottages = [(10, 95), (232, 80), (468, 100), (905, 85), (1140, 100), (1380, 85)]

const trees = [
  (70, 80), (182, 105), (290, 70), (410, 75), (535, 90), (760, 100), (850, 70), (975, 95),
  (1205, 80), (1320, 105),
]

const flake_count = 36

pub view Scenery(season: Season) {
  <svg
    class="in-{season.name}"
    viewBox="0 0 1400 150"
    preserveAspectRatio="xMidYMax slice"
    aria-hidden="true"
  >
    <rect class="sky" width="1400" height="150"/>
    <circle class="sun" cx="1060" cy="36" r="30" opacity=".35"/>
    <circle class="sun" cx="1060" cy="36" r="18"/>
    for x in [120, 560, 880, 1240] {
      <path class="cloud" d="M{x} {24 + x % 17}h64m-46-9h24"/>
    }
    <path class="far-hills" d="M0 78Q140 28 330 70T680 62 1050 72 1400 52V150H0z"/>
    <path class="hills" d="M0 98Q220 66 470 94T930 90 1400 88V150H0z"/>
    <Church/>
    for (x, percent) in trees key x {
      <g transform="translate({x} 120) scale({F64(percent) / 100.0})"><Tree/></g>
    }
    for (x, percent) in cottages key x {
      <g transform="translate({x} 120) scale({F64(percent) / 100.0})"><Cottage/></g>
    }
    <path class="ground" d="M0 119Q350 114 700 119T1400 117V150H0z"/>
    for flake in 0..flake_count {
      <ellipse
        class="flake"
        cx={flake * 397 % 1400}
        rx={2 + flake % 2}
        ry="2"
        style.animation-delay="{-flake * 730}ms"
        style.animation-duration="{7 + flake % 5}s"
      />
    }
  </svg>
}

view Tree() {
  <path class="trunk" d="M0 0v-50m0 26-12-14m12 6 11-13"/>
  <g class="leaves">
    <circle cx="-13" cy="-38" r="14"/>
    <circle cx="13" cy="-41" r="15"/>
    <circle cy="-55" r="16"/>
  </g>
}

view Cottage() {
  <path d="M16-62h8v22h-8z" fill="#9b8574"/>
  <path d="M-34 0v-32h68V0z" fill="#f1e6d0"/>
  <path d="M-34 0v-32M34 0v-32M-2 0v-32m0 32-10-32" stroke="#9b8574" stroke-width="2"/>
  <path class="roof" d="M-41-29l13-26h56l13 26z"/>
  <path d="M-27 0v-16q6-8 12 0V0z" fill="#8d7058"/>
  <path class="window" d="M8-22h7v11H8zm9 0h7v11h-7z"/>
}

view Church() {
  <path d="M686 120V56h26v64z" fill="#d6ccbc"/>
  <path class="roof" d="M682 57l17-40 17 40z"/>
  <path class="window" d="M695 82V70q4-7 8 0v12z"/>
}
