// What comes back once the alphabet has been sent.
import icons { Icon }
import ./ancestry { Ancestry }
import ./chapters { chapters }
import ./chart { Chart }
import ./comparison { Comparison }
import ./journey
import ./letter { Letter }
import ./timeline { Finale, Onward }
import ./trial { Lineage }

pub view Results() {
  <div id="results" class="results" tabindex="-1">
    if journey.lineages is some(lineages) {
      <section class="panel">
        <h2>"The descent of your signs"</h2>
        <Chart lineages={lineages}/>
      </section>
      <Reader lineages={lineages}/>
      if journey.score is not none { <Comparison lineages={lineages}/> }
    }
  </div>
}

view Reader(lineages: [Lineage]) {
  <section class="panel">
    <h2>"What the reader made of it"</h2>
    <div role="status">
      if journey.score is some(score) {
        <p class="score" class.perfect={journey.is_perfect}>
          <b>"{score} of {journey.chapter.full_marks()}"</b> " signs read correctly"
        </p>
      }
    </div>
    if journey.score is none {
      <div class="waiting">
        <Icon name={icons.feather}/>
        <p>"The scribes are still copying…"</p>
        <button class="small" on.click={journey.send.stop()}>"Hurry them"</button>
      </div>
    } else {
      <Letter lineages={lineages}/>
      if not journey.is_perfect {
        <p class="hint"><b>"An old scribe's advice. "</b> {journey.chapter.hint}</p>
      } else if journey.stage == chapters.size - 1 {
        <Finale/>
      } else {
        <div><Onward/></div>
      }
      if journey.is_perfect {
        <h3>"What really became of them"</h3>
        <div class="history">
          for lineage in lineages { <Ancestry thing={lineage.thing}/> }
        </div>
      }
    }
  </section>
}
