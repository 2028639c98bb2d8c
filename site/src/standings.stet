// The standings, which have a row for each sign and a column for each chapter.
import fields
import icons { Icon }
import extra/data_table { Column }
import ./chapters { chapters }
import ./desk
import ./forecast { Forecast }
import ./journey
import ./progress
import ./reshaping
import ./scorecard { Scorecard, Verdict, scorecard_for }
import ./sign_store
import ./things { Thing, names_of }

// Each forecast starts from the one before, so a change costs only its own sign's trials. That
// matters for a link's signs, which can have thousands of corners.
var earlier = Forecast(chapters)
live saved_forecast = @earlier.updated(sign_store.alphabet)

live forecast = if reshaping.shape is some(shape) {
  @saved_forecast.with_sign(desk.thing, shape)
} else {
  @saved_forecast
}

task remember_forecast {
  run while chapters.size.any_below(stage => progress.best(stage) is not none)
  restart on sign_store.alphabet

  @earlier = @saved_forecast
}

live scorecards = List.filled_by(chapters.size, stage => {
  if progress.best(stage) is none { Scorecard.not_sent } else { scorecard_for(@forecast, stage) }
})

// While a held shape isn't allowed, the figures are the saved sign's. The screen calls that "kept".
live shows_saved = reshaping.shape is some(shape) and not desk.thing.allows(shape)
live survives = not chapters.size.any_below(stage => not is_full(stage))

fn is_full(stage: Int) -> Bool {
  @scorecards[stage] is :scores(score, _) and score == chapters[stage].full_marks()
}

// The last row has no thing, and gives the scores.
data StandingsRow { title: Text }
StandingsRow is fields.Fields

pub view Standings() {
  live rows =
    Thing.all.map(thing => StandingsRow { title: thing.title }) + [StandingsRow { title: "Score" }]
  live columns = [data_table.column("title", "Sign", sortable: false)] + List.filled_by(
    chapters.size,
    stage => data_table.column("{stage}", chapters[stage].place, has_data: false),
  )
  live table = data_table.table(@rows, row => row.title, @columns)

  <section class="standings" class.saved={@shows_saved} aria-label="The standings">
    <header>
      <h3>"Standings"</h3>
      <p class="remark" class.survives={@survives and not @shows_saved} role="status">{remark()}</p>
    </header>
    <data_table.Table table={@table} label="Standings" cards={false} class="margins">
      view header(_, column) { <Heading column={column}/> }
      view row(index, row) {
        <Row title={row.record.title} thing={Thing.all.get(index)}/>
      }
    </data_table.Table>
  </section>
}

fn remark() -> Text {
  match (@shows_saved, @survives) {
    (false, false) => "How far each worn sign leads its closest rival"
    (false, true) => "This one alphabet survives every chapter."
    (true, false) => "Not allowed, so these are the kept {desk.thing.name}'s figures."
    (true, true) => "Kept {desk.thing.name}: this one alphabet survives every chapter."
  }
}

view Heading(column: Column) {
  <th scope="col" class.current={column.field == "{journey.stage}"}>{column.label}</th>
}

view Row(title: Str, thing: Thing?) {
  <tr class.current={thing == desk.thing} class.totals={thing is none}>
    <th scope="row">{title}</th>
    for stage, scorecard in @scorecards key stage {
      if thing is some(sign) {
        <td class.used={chapters[stage].things().has(sign)}>
          if scorecard.verdict_for(sign) is some(verdict) {
            <Margin verdict={verdict} stage={stage}/>
          }
        </td>
      } else {
        <td class.full={is_full(stage)}>
          match scorecard {
            :not_sent => <small>"Not sent yet"</small>
            :lacks(missing) => <small>"Lacks the {names_of(missing)}"</small>
            :scores(score, _) => <b>"{score} of {chapters[stage].full_marks()}"</b>
          }
        </td>
      }
    }
  </tr>
}

view Margin(verdict: Verdict, stage: Int) {
  <button
    class="plain margin {verdict.outcome().name}"
    aria-label="{verdict.thing.title} in {chapters[stage].place}: {signed(verdict.margin)}, {in_words(verdict)}"
    on.click={journey.look_into(stage, verdict.thing)}
  >
    <b>{signed(verdict.margin)}</b>
    " "
    <small>
      match verdict.outcome() {
        :correct => <Icon name={icons.check}/> "correct"
        :misread => <Icon name={icons.x}/> {taken_for(verdict)}
        :unreadable => "unreadable"
      }
    </small>
  </button>
}

fn in_words(verdict: Verdict) -> Text {
  match verdict.outcome() {
    :correct => "read correctly"
    :misread => "misread {taken_for(verdict)}"
    :unreadable => "unreadable"
  }
}

fn taken_for(verdict: Verdict) -> Text { "as {verdict.read_as?.name else ""}" }

fn signed(margin: Int) -> Text {
  if margin > 0 { "+{margin}" } else if margin < 0 { "−{-margin}" } else { "0" }
}
