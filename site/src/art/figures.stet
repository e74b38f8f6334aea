// Whole creatures, standing upright.
import /site/src/rules/animals { Creature }
import ./bodies { Body }
import ./heads { Head }
import ./parts { Handkerchief }

pub view Figure(creature: Creature) {
  <Body animal={creature.body}/>
  <Head animal={creature.head}/>
  <Handkerchief/>
}

// It always has words beside it, so it's hidden from screen readers.
pub view Portrait(creature: Creature, is_awake: Bool = true) {
  <svg class="portrait" class.awake={is_awake} viewBox="-54 -79 108 158" aria-hidden="true">
    <Figure creature={creature}/>
  </svg>
}
