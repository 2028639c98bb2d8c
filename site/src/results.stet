// What comes back once the alphabet has been sent.
import ./chart { Chart }
import ./journey

pub view Results() {
  <div id="results" class="results" tabindex="-1">
    if journey.lineages is some(lineages) {
      <section class="panel">
        <h2>"The descent of your signs"</h2>
        <Chart lineages={lineages}/>
      </section>
    }
  </div>
}
