// The voting record, which ends the minutes.
import fields
import icons { Icon }
import extra/data_table
import ../report/voting_record { VotingRecord, voting_record }
import ../state/files
import ../state/findings

// As many as fit across a sheet of paper, beside the names.
const votes_a_sheet = 6

data Row { member: Int, name: Text }
Row is fields.Fields

pub view VotingRecordSection() {
  live record = voting_record(findings.record, findings.recorded_votes)
  count = @record.headings.size

  <section class="voting-record">
    <header>
      <h3>"Voting record"</h3>
      <button
        class="ghost small"
        on.click={files.download_csv(@record.csv_text(), "voting record")}
      >
        <Icon name={icons.download}/>"Download as CSV"
      </button>
    </header>
    if count > 1 {
      <p class="hint">"There are {count} votes. Scroll sideways for any that don’t fit."</p>
    }
    <VotingTable record={@record} from={0} to={count} class="on-screen"/>
    // Paper can't scroll sideways, so there the table is cut into several.
    for from in 0..count by votes_a_sheet {
      <VotingTable
        record={@record}
        from={from}
        to={min(from + votes_a_sheet, count)}
        class="on-paper"
      />
    }
  </section>
}

// It has the columns of the votes from `from`, up to but not including `to`.
view VotingTable(record: VotingRecord, from: Int, to: Int, ...div) {
  live rows =
    List.filled_by(record.rows.size, member => Row { member, name: record.rows[member].name })
  live votes = List.filled_by(to - from, place => from + place)
  live columns = [data_table.column("name", "", sortable: false)]
    + @votes.map(vote => data_table.column("{vote}", record.headings[vote], has_data: false))

  // A table with no pages draws only the rows in view, so all of these go on one page.
  live query = data_table.Query { page_size: max(@rows.size, 1) }
  live table = data_table.table(@rows, row => row.name, @columns, query: @query)

  <div ...>
    <data_table.Table
      table={@table}
      label="Voting record"
      empty="There are no members."
      cards={false}
      class="pin-first"
    >
      view cell(row, field) {
        if field.to_int() is some(vote) {
          cell = record.rows[row.member].cells[vote]
          <span class.flag={cell.is_unentitled}>{cell.text}</span>
        } else {
          {row.name}
        }
      }
    </data_table.Table>
  </div>
}
