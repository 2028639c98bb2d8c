// How an alphabet fares in one chapter, which makes one column of the standings.
import ./forecast { Forecast }
import ./things { Thing }
import ./trial { Lineage, Outcome, hand_down, score }

pub data Verdict { thing: Thing, margin: Int, read_as: Thing? }

pub fn Verdict.outcome(self) -> Outcome { Outcome.of(@thing, @read_as) }

pub type Scorecard = not_sent | lacks(List<Thing>) | scores(Int, List<Verdict>)

pub fn scorecard_for(forecast: Forecast, stage: Int) -> Scorecard {
  require 0 <= stage < forecast.chapters.size
  spec played = forecast.chapters[stage]
  spec sent = hand_down(forecast.alphabet, played.things(), played.habits())
  claim if sent is some(all) {
    result is :scores(earned, verdicts)
      and earned == score(all, played.message.signs())
      and verdicts.size == all.size
      and every i, verdict in verdicts { verdict == verdict_on(all[i], i) }
  }

  claim if sent is none {
    result is :lacks(missing) and not missing.is_empty() and every thing: Thing {
      missing.has(thing) == (played.things().has(thing) and not forecast.alphabet.signs.has(thing))
    }
  }

  chapter = forecast.chapters[stage]
  lineages =
    forecast.lineages(stage) else return :lacks(forecast.alphabet.missing(chapter.things()))
  :scores(
    score(lineages, chapter.message.signs()),
    List.filled_by(lineages.size, i => verdict_on(lineages[i], i)),
  )
}

// `position` is where the sign's own original comes among the reader's figures.
fn verdict_on(lineage: Lineage, position: Int) -> Verdict {
  claim result.thing == lineage.thing and result.read_as == lineage.read_as
  claim result.outcome() == lineage.outcome()
    and result.margin == lineage.reading.margin_of(position)

  Verdict {
    thing: lineage.thing,
    margin: lineage.reading.margin_of(position),
    read_as: lineage.read_as,
  }
}

pub fn Scorecard.verdict_for(self, thing: Thing) -> Verdict? {
  :scores(_, verdicts) = self else return none
  verdicts.first_where(it => it.thing == thing)
}
