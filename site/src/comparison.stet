// Why the reader chose as they did: one worn sign, laid over each of the originals.
import widgets/tabs
import ./desk
import ./glyph { svg_points }
import ./journey
import ./stroke { Stroke }
import ./trial { Lineage }

pub view Comparison(lineages: [Lineage]) {
  // Until the player chooses, it shows the first sign that went wrong.
  live lineage = lineages.first_where(it => it.thing == journey.compared)
    else lineages.first_where(it => it.outcome() != :correct)
    else lineages[0]

  <section id="comparison" class="panel comparison" tabindex="-1">
    <h2>"How the reader decided"</h2>
    <tabs.Tabs
      id="compared"
      aria-label="Worn signs"
      items={lineages.map(it => it.thing)}
      selected={@lineage.thing}
      on.select={journey.compare(value)}
    >
      view label(thing) { "Worn {thing.name}" }
    </tabs.Tabs>
    <tabs.Panel id="compared" class="evidence">
      <ul>
        for i, original in lineages {
          <li class.closest={@lineage.reading.is_closest(i)} class={@lineage.outcome().name}>
            <svg class="papyrus" viewBox="-10 -10 120 120" aria-hidden="true">
              <g class="original"><Fitted stroke={original.original()}/></g>
              <g class="worn"><Fitted stroke={@lineage.worn()}/></g>
            </svg>
            <span>"{original.thing.title} " <b>"{@lineage.reading.likenesses[i]}%"</b></span>
          </li>
        }
      </ul>
      <div class="finding">
        <p class="reason">{reason(@lineage, lineages)}</p>
        <p class="muted">
          "The worn sign is in black, over each original in blue. The reader ignores size and position, but never turns the page."
        </p>
        <button on.click={desk.turn_to(@lineage.thing)}>"Redraw the {@lineage.thing.name}"</button>
      </div>
    </tabs.Panel>
  </section>
}

// A sign centered and enlarged to fill the frame, as the reader sees it.
view Fitted(stroke: Stroke) {
  live bounds = stroke.bounds()
  live scale = 100.0 / F64(max(1, max(@bounds.width, @bounds.height)))
  live middle_x = F64(@bounds.left) + F64(@bounds.width) / 2.0
  live middle_y = F64(@bounds.top) + F64(@bounds.height) / 2.0

  <polyline
    points={svg_points(stroke.points)}
    transform="translate(50 50) scale({@scale}) translate({-@middle_x} {-@middle_y})"
  />
}

fn reason(lineage: Lineage, all: [Lineage]) -> Text {
  closest = List.filled_by(all.size, i => i).filter(i => lineage.reading.is_closest(i))
  names = closest.map(i => "your {all[i].thing.name}").join(" and ")
  subject = "The worn {lineage.thing.name} is"
  match lineage.outcome() {
    :correct => "{subject} still most like {names}, so it's read correctly."
    :misread => "{subject} most like {names}, so it's misread."
    :unreadable => "{subject} equally like {names}. That's a tie, so it's unreadable."
  }
}
