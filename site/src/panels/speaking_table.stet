// Who spoke and for how long, with a bar for each speaker's share.
import fields
import extra/data_table
import ../rules/timing { Speech }
import ../state/findings

data Row { speaker: Text, speeches: Int, minutes: Int }
Row is fields.Fields

pub view SpeakingTable(speeches: [Speech], ...div) {
  live rows = timing.speaking_times(speeches).map(time => Row {
    speaker: findings.roll.name(time.speaker),
    speeches: time.speeches,
    minutes: time.minutes,
  })
  live longest = max(@rows.map(row => row.minutes).max() else 0, 1)
  live columns = [
    data_table.column("speaker", "Speaker"),
    data_table.column("speeches", "Speeches", numeric: true),
    data_table.column("minutes", "Minutes", numeric: true),
  ]
  live table =
    data_table.table(@rows, row => row.speaker, @columns, default_sort: "-minutes", is_paged: false)

  <div class="speaking" ...>
    <data_table.Table
      table={@table}
      label="Speaking times"
      empty="No speeches were noted."
      cards={false}
    >
      view cell(row, field) {
        if field == "minutes" {
          <span class="share"><i style.width="{100 * row.minutes / @longest}%"></i></span>
          <span class="share-figure">
            if row.minutes == 0 { "<1" } else { {row.minutes} }
          </span>
        } else {
          "{@table.cell_text(row, field)}"
        }
      }
    </data_table.Table>
  </div>
}
