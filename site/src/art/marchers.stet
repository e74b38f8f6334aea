// Creatures dressed for the parade.
import /site/src/rules/animals { Creature }
import ./figures { Figure }

const colors: List<Literal> = ["#d9483b", "#ffc93c", "#2c83c4", "#57a865", "#a583c7"]

// `place` is its place in the line, which decides what it carries.
pub view Marcher(creature: Creature, place: Size) {
  color = colors[place % colors.size]

  <svg class="awake marching" viewBox="-62 -118 150 200" aria-hidden="true">
    <ellipse class="shadow" cy="73" rx="36" ry="7"/>
    <g class="bounce">
      match place % 3 {
        0 => <Flag color={color}/>
        1 => <Balloon color={color}/>
        else => {}
      }
      <Figure creature={creature}/>
      if place % 3 == 2 { <Drum color={color}/> }
    </g>
  </svg>
}

view Flag(color: Literal) {
  <g class="prop">
    <path class="pole" d="M37 42L52-108"/>
    <path fill={color} d="M52-108Q68-108 86-90Q66-84 49-74Z"/>
  </g>
}

view Balloon(color: Literal) {
  <g class="prop">
    <path class="line" d="M38 24Q60-20 60-68"/>
    <path fill={color} d="M60-70C34-84 40-114 60-114S86-84 60-70L64-65H56Z"/>
    <ellipse class="glint" cx="52" cy="-101" rx="3" ry="5"/>
  </g>
}

view Drum(color: Literal) {
  <g class="prop">
    <path fill={color} d="M-21 30V50Q0 62 21 50V30Z"/>
    <path class="laces" d="M-19 36L-10 52 0 39 10 52 19 36"/>
    <ellipse fill="#fff8e8" cy="30" rx="21" ry="7"/>
  </g>
}

pub view Bunting() {
  <svg class="bunting" aria-hidden="true">
    <pattern id="pennants" width="200" height="56" patternUnits="userSpaceOnUse">
      <path class="line" stroke="#3d2b2e" d="M0 2Q100 34 200 2"/>
      for at, drop in [8, 15, 18, 15, 8] key at {
        <path
          fill={colors[at]}
          transform="translate({20 + at * 40} {drop}) rotate({(2 - at) * 7})"
          d="M-15 0H15L0 32Z"
        />
      }
    </pattern>
    <rect width="100%" height="56" fill="url(#pennants)"/>
  </svg>
}
