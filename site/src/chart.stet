// The chart of descent, which has a row for each sign and a column for each generation.
import fields
import extra/data_table { Column }
import ./glyph { Glyph }
import ./journey
import ./trial { Lineage }

data ChartRow { position: Int, title: Text }
ChartRow is fields.Fields

// A generation's column has its number for a name.
fn generation_column(generation: Int, name: Str) -> Column {
  data_table.column("{generation}", name, has_data: false)
}

pub view Chart(lineages: [Lineage]) {
  live rows =
    List.filled_by(lineages.size, i => ChartRow { position: i, title: lineages[i].thing.title })
  live columns = [data_table.column("title", "Sign", sortable: false), generation_column(0, "You")]
    + List.filled_by(
      journey.chapter.scribes.size,
      i => generation_column(i + 1, journey.chapter.scribes[i].name),
    )
  live table = data_table.table(@rows, row => row.title, @columns)

  <data_table.Table table={@table} label="Chart of descent" cards={false} class="chart">
    view header(_, column) { <Heading column={column}/> }
    view cell(row, field) {
      if field.to_int() is some(generation) {
        <Generation lineage={lineages[row.position]} generation={generation}/>
      } else {
        <strong>{row.title}</strong>
      }
    }
  </data_table.Table>
}

view Heading(column: Column) {
  <th scope="col">
    if column.field.to_int() is some(generation) {
      <div class="heading">
        <span class="name">{column.label}</span>
        <small>{journey.chapter.scribes.get(generation - 1)?.habit.summary() else "draw"}</small>
      </div>
    } else {
      {column.label}
    }
  </th>
}

view Generation(lineage: Lineage, generation: Int) {
  copy_made = lineage.copies.get(generation) else return
  lines = journey.chapter.scribes.get(generation - 1)?.habit.lines()

  <div
    class="generation"
    id="copy-{lineage.thing.name}-{generation}"
    class.fresh={journey.send.running}
  >
    if journey.has_reached(generation) {
      <Glyph stroke={copy_made} model={lineage.copies.get(generation - 1)} lines={lines}/>
      <small>{copy_made.corners().size.with_noun("corner")}</small>
    } else {
      <div class="blank papyrus"></div>
      <small aria-hidden="true">"…"</small>
    }
  </div>
}
