// The chapter that's being played, and how far the alphabet has got down its line of scribes.
import ./chapters { chapters }
import ./desk
import ./hiring
import ./progress
import ./sign_store
import ./things { Thing }
import ./trial { Outcome, hand_down }
import ./workshop { own_chapter }

const copying_time = 800ms

// The stages are the chapters, and then the player's own workshop.
pub const workshop_stage = chapters.size

pub var stage = progress.first_to_win() else 0
pub live is_in_workshop = @stage == workshop_stage
pub live chapter = chapters.get(@stage) else own_chapter(hiring.line, sign_store.alphabet)
pub live rack = if @is_in_workshop { Thing.all.list() } else { @chapter.things() }
pub live missing = sign_store.alphabet.missing(@chapter.things())

// Once the alphabet has been sent, the results follow every change to it.
var is_sent = false

pub live lineages = if @is_sent {
  hand_down(sign_store.alphabet, @chapter.things(), @chapter.habits())
} else {
  none
}

// The reader only starts once the last scribe has finished.
pub live score = if @lineages is some(all) and not send.running {
  trial.score(all, @chapter.message.signs())
} else {
  none
}

pub live is_perfect = @score == @chapter.full_marks()

task keep_best_score {
  restart on @score, @stage

  if @score is some(earned) and not @is_in_workshop { progress.record(@stage, earned) }
}

pub fn go_to(next: Int) {
  if next == @stage { return }
  send.stop()
  desk.end_gesture()
  (@stage, @is_sent) = (next, false)
  desk.choose(@missing.first() else if @rack.has(desk.thing) { desk.thing } else { :ox })
}

pub fn go_on() {
  go_to(@stage + 1)
  Window.scroll_to("top")
}

pub fn outcome_for(thing: Thing) -> Outcome? {
  if @score is none { return none }
  @lineages?.first_where(it => it.thing == thing)?.outcome()
}

var scribes_begun = 0

// Whether a generation's copies are on show yet. The originals are generation 0.
pub fn has_reached(generation: Int) -> Bool { not send.running or generation <= @scribes_begun }

pub action send() {
  restart if running

  desk.end_gesture()
  (@is_sent, @scribes_begun) = (true, 0)
  Window.scroll_to("results")
  if Window.matches_media("(prefers-reduced-motion: reduce)") { return }

  for generation in 0..=@chapter.scribes.size {
    @scribes_begun = generation
    await sleep(copying_time)
  }
}

// The worn sign that the player has asked to see beside the originals.
pub var compared: Thing? = none

pub fn compare(thing: Thing) { @compared = thing }

task forget_compared {
  run while @score is none

  @compared = none
}

// Sends the alphabet without the wait, and shows how the reader decided on one sign.
pub fn look_into(next: Int, thing: Thing) {
  go_to(next)
  send.stop()
  desk.choose(thing)
  (@is_sent, @compared) = (true, thing)
  Window.scroll_into_view("comparison")
  Window.focus("comparison")
}
