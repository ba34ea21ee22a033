// A villager, wearing the very squares that they've rented.
import ../rules/cloth { Square }
import ../rules/patterns { Pattern }
import ../rules/village { Villager }
import ./fabric { Sewn }
import ./paths { unit }

type Hairdo = short | long | bun | plaits | beard

// The colors of the skin and the hair, and how the hair is worn.
table looks(villager: Villager) -> (Literal, Literal, Hairdo) {
  :maud   => ("#eab890", "#8a4420", :plaits)
  :osric  => ("#f2c9a6", "#c9a066", :beard)
  :hilda  => ("#a66b45", "#241812", :bun)
  :anselm => ("#efcdb2", "#b9b6b0", :beard)
  :petra  => ("#cf9a6c", "#2e1d16", :long)
  :tobias => ("#8d5a3b", "#1f1713", :short)
  :agnes  => ("#f0c4a8", "#d5d0c8", :bun)
  :rowan  => ("#e8b48e", "#a8481d", :beard)
  :pip    => ("#f4cfae", "#d9a83c", :short)
  :wren   => ("#c48a5e", "#33211a", :plaits)
  :ned    => ("#f0c2a0", "#b5501f", :short)
  :tilly  => ("#96623f", "#1f1713", :bun)
  :bess   => ("#f2caa9", "#6b4424", :long)
}

// Where the top of a garment goes on the figure, and how wide it's drawn.
table drape(pattern: Pattern) -> (Int, Int) {
  :bolt                  => (50, 68)
  :cloak or :child_cloak => (48, 70)
  :shawl or :child_shawl => (50, 56)
  :vest or :child_vest   => (49, 38)
  :cap or :child_cap     => (6, 38)
  :patch                 => (84, 22)
}

pub view Person(villager: Villager, wearing: Pattern? = none, cloth: [Square] = []) {
  live skin = looks(villager).0
  live hair = looks(villager).1
  live hairdo = looks(villager).2

  <svg viewBox="-45 -4 90 138" aria-hidden="true">
    <ellipse cy="129" rx="26" ry="4" fill="#000" opacity=".16"/>
    <g class="build-{villager.build.name}">
      <g class.pleased={wearing is not none}>
        if @hairdo == :long { <path d="M-17 30q-5 22-2 30h38q3-8-2-30z" fill={@hair}/> }
        <Body skin={@skin}/>
        if wearing is some(pattern) and not is_headwear(pattern) {
          <Worn pattern={pattern} cloth={cloth}/>
        }
        if @hairdo == :bun { <circle cy="15" r="7" fill={@hair}/> }
        <Head skin={@skin} hair={@hair} hairdo={@hairdo} is_smiling={wearing is not none}/>
        if wearing is some(pattern) and is_headwear(pattern) {
          <Worn pattern={pattern} cloth={cloth}/>
        }
      </g>
    </g>
  </svg>
}

fn is_headwear(pattern: Pattern) -> Bool { pattern is :cap | :child_cap }

view Worn(pattern: Pattern, cloth: [Square]) {
  (top, width) = drape(pattern)
  scale = F64(width) / F64(pattern.shape().width * unit)

  <g transform="translate({-width / 2} {top}) scale({scale})">
    <Sewn pattern={pattern} cloth={cloth}/>
  </g>
}

view Body(skin: Literal) {
  <path d="M-8 100v24M8 100v24" stroke="#5b4636" stroke-width="9"/>
  <path d="M-8 126h-6M8 126h6" stroke="#2f2219" stroke-width="7" stroke-linecap="round"/>
  <path d="M-16 56q-8 12-8 28M16 56q8 12 8 28" class="sleeves"/>
  <circle cx="-24" cy="89" r="4" fill={skin}/>
  <circle cx="24" cy="89" r="4" fill={skin}/>
  <path d="M-17 55q0-6 9-6h16q9 0 9 6l4 50q-21 5-42 0z" fill="#e9dcc0" stroke="#a8946f"/>
  <path d="M-18.5 80h37" stroke="#7a5a3a" stroke-width="3"/>
}

view Head(skin: Literal, hair: Literal, hairdo: Hairdo, is_smiling: Bool) {
  if hairdo == :plaits {
    <path class="plaits" d="M-15 34q-4 10-2 24M15 34q4 10 2 24" stroke={hair}/>
  }
  <circle cy="35" r="15.5" fill={skin}/>
  if hairdo == :beard {
    <path d="M-15.5 35Q-15 56 0 57Q15 56 15.5 35Q11 43 0 41Q-11 43-15.5 35z" fill={hair}/>
  }
  <path d="M-16.5 36q-2-19 16.5-19t16.5 19q-3-8-10-10-12 6-20 3z" fill={hair}/>
  <path d="M-5.5 35v1.5M5.5 35v1.5" class="feature" stroke-width="2.8"/>
  <circle cx="-9.5" cy="40" r="2.6" fill="#e2574c" opacity=".3"/>
  <circle cx="9.5" cy="40" r="2.6" fill="#e2574c" opacity=".3"/>
  <path
    d={if is_smiling { "M-4.5 43q4.5 5 9 0" } else { "M-2.5 44.5h5" }}
    class="feature"
    stroke-width="1.4"
  />
}
