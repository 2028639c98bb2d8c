// The chapter's scribes, each beside their copy of the sign that's on the sheet.
import icons { Icon }
import ./chapters { Scribe }
import ./desk
import ./glyph { Glyph }
import ./hiring { Hiring }
import ./journey
import ./reshaping
import ./scribes { descend }
import ./stroke { Stroke }
import ./timeline { Onward }

live copies =
  descend(reshaping.shape else desk.sign else desk.thing.picture(), journey.chapter.habits())

pub view Scriptorium() {
  <section class="scriptorium" aria-label="The scribes">
    <hgroup>
      <h2>{journey.chapter.place} <span class="date">", {journey.chapter.date}"</span></h2>
      <p>{journey.chapter.story}</p>
    </hgroup>
    <h3>
      if desk.sign is none {
        "What they'd do to the old picture of the {desk.thing.name}"
      } else {
        "What they do to your {desk.thing.name}"
      }
    </h3>
    if journey.is_in_workshop {
      <Hiring copies={@copies}/>
    } else {
      <ol class="line-of-scribes">
        for i, scribe in journey.chapter.scribes {
          <ScribeAtWork scribe={scribe} given={@copies[i]} made={@copies[i + 1]}/>
        }
      </ol>
    }
    <Dispatch/>
  </section>
}

view ScribeAtWork(scribe: Scribe, given: Stroke, made: Stroke) {
  <li>
    <Glyph stroke={made} model={given}/>
    <div>
      <strong>{scribe.name}</strong>
      <p class="habit">{scribe.habit.description()}</p>
    </div>
    <small class="tally">
      "{given.corners().size} → {made.corners().size.with_noun("corner")}"
    </small>
  </li>
}

view Dispatch() {
  <div class="dispatch">
    <h3>"The message"</h3>
    <blockquote>
      for i, phrase in journey.chapter.message.phrases key i {
        {phrase.words} <b>{phrase.thing.name}</b>
      }
      {journey.chapter.message.ending}
    </blockquote>
    <div class="row">
      <button
        class="send"
        class.primary={journey.missing.is_empty() and not journey.is_perfect}
        disabled={not journey.missing.is_empty()}
        on.click={journey.send()}
      >
        <Icon name={icons.scroll_text}/>"Send it to the reader"
      </button>
      <NextStep/>
    </div>
  </div>
}

view NextStep() {
  live next = journey.missing.first()

  if journey.score is some(score) {
    <a class="so-far" href="#results">"{score} of {journey.chapter.full_marks()} read correctly"</a>
    if journey.is_perfect { <Onward/> }
  } else if @next is some(thing) and desk.sign is not none {
    <button class="primary" on.click={desk.turn_to(thing)}>"Draw the {thing.name} next"</button>
  } else if @next is not none {
    <span class="muted">"Still to draw: {journey.missing.map(it => it.name).join(", ")}"</span>
  }
}
