// The field guide, which fills up as creatures go by in parades.
import /site/src/art/figures { Portrait }
import /site/src/lore { entry, every_creature }
import /site/src/rules/animals { Creature }
import /site/src/saving
import ./panel { Panel }

pub view FieldGuide(on.close) {
  everyone = every_creature()
  seen = everyone.filter(creature => saving.progress.sightings.has(creature))
  unseen = everyone.filter(creature => not seen.has(creature))
  subtitle =
    "{seen.size} of {everyone.size} spotted. A creature is written up once it's been in a parade."

  <Panel title="Field guide" subtitle={subtitle} on.close={on.close()}>
    <ul class="guide">
      for creature in seen + unseen key creature {
        <Plate creature={creature} is_seen={seen.has(creature)}/>
      }
    </ul>
  </Panel>
}

view Plate(creature: Creature, is_seen: Bool) {
  <li class.unseen={not is_seen} style.--pace={(Int(creature.head) + 2 * Int(creature.body)) % 7}>
    <Portrait creature={creature} is_awake={is_seen}/>
    <b>
      if is_seen { {entry(creature).name} } else { "Not yet seen" }
    </b>
    <small>{creature.label()}</small>
    if is_seen { <p>{entry(creature).note}</p> }
  </li>
}
