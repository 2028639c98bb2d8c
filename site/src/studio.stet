// Where the alphabet is made: a rack of signs, and the sheet for the one that's chosen.
import icons { Icon }
import widgets/tabs
import ./board { Board }
import ./desk
import ./glyph { Glyph }
import ./journey
import ./sign_store
import ./things { Thing }

pub view Studio(things: [Thing]) {
  <section class="studio" aria-label="Your signs">
    <tabs.Tabs
      id="signs"
      class="rack"
      aria-label="Signs"
      is_vertical
      items={things}
      selected={desk.thing}
      on.select={desk.choose(value)}
    >
      view label(thing) { <Tile thing={thing}/> }
    </tabs.Tabs>
    <tabs.Panel id="signs" class="easel"><Board/></tabs.Panel>
  </section>
}

view Tile(thing: Thing) {
  if sign_store.alphabet.signs.get(thing) is some(sign) {
    <Glyph stroke={sign}/>
  } else {
    <Glyph stroke={thing.picture()} class="undrawn"/>
  }
  <span class="tile-title">{thing.title}</span>
  if journey.outcome_for(thing) is some(outcome) {
    <span class="mark {outcome.name}" role="img" aria-label={outcome.name}>
      match outcome {
        :correct => <Icon name={icons.check}/>
        :misread => <Icon name={icons.x}/>
        :unreadable => <Icon name={icons.equal}/>
      }
    </span>
  }
}
