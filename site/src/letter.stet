// The message in the worn signs, with what the reader makes of each, and the score.
import ./glyph { Glyph }
import ./journey
import ./trial { Lineage }

pub view Letter(lineages: [Lineage]) {
  live message = journey.chapter.message

  <p class="letter papyrus">
    for i, phrase in @message.phrases key i {
      lineage = lineages.first_where(it => it.thing == phrase.thing) else continue
      <span class="words">{phrase.words}</span>
      <Word lineage={lineage} position={i}/>
    }
    <span class="words">{@message.ending}</span>
  </p>
}

view Word(lineage: Lineage, position: Int) {
  <span class="word {lineage.outcome().name}" style.--position={position}>
    <Glyph stroke={lineage.worn()}/>
    <b>{lineage.read_as?.name else "unreadable"}</b>
    if lineage.outcome() != :correct { <small>"meant {lineage.thing.name}"</small> }
  </span>
}
