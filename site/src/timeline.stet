// The row of chapters, and what follows a perfect score.
import icons { Icon }
import widgets/tabs
import ./chapters { Chapter, chapters }
import ./journey
import ./progress
import ./sign_store

pub view Timeline() {
  <tabs.Tabs
    id="chapters"
    class="timeline"
    aria-label="Chapters"
    items={List.filled_by(journey.workshop_stage + 1, i => i)}
    selected={journey.stage}
    on.select={journey.go_to(value)}
  >
    view label(stage) {
      if chapters.get(stage) is some(chapter) {
        <Stop chapter={chapter} stage={stage}/>
      } else {
        <span class="seal"><Icon name={icons.feather}/></span>
        <span class="stop"><b>"Workshop"</b><small>"Your own scribes"</small></span>
      }
    }
  </tabs.Tabs>
}

view Stop(chapter: Chapter, stage: Int) {
  <span class="seal" class.won={progress.is_won(stage)} aria-hidden="true">
    if progress.is_won(stage) { <Icon name={icons.check}/> } else { "{stage + 1}" }
  </span>
  <span class="stop">
    <b>{chapter.place}</b>
    <small>
      if progress.best(stage) is some(best) {
        "Best {best} of {chapter.full_marks()}"
      } else {
        {chapter.date}
      }
    </small>
  </span>
}

pub view Onward() {
  next = chapters.get(journey.stage + 1) else return

  <button class="primary" on.click={journey.go_on()}>
    "On to {next.place}"<Icon name={icons.arrow_right}/>
  </button>
}

// A chapter may have been won with signs that were later redrawn, which leaves one more challenge.
pub view Finale() {
  live failed = chapters.filter(chapter => not chapter.is_won_by(sign_store.alphabet))

  <p class="finale">
    if @failed.is_empty() {
      <b>"This one alphabet survives all five chapters."</b>
      " That's two thousand years of bad handwriting, and not a sign lost."
    } else {
      <b>"Your signs have reached Rome."</b>
      " As they stand, they'd still fail in {@failed.map(it => it.place).join(", ")}. One alphabet can survive every chapter."
    }
  </p>
}
