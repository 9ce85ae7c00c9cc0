// Every test of the run, whether or not it counted.
import fields { Fields }
import extra/data_table
import ../rules/calendar
import ../rules/desk { TestRecord }
import ../rules/fluids { Mix }
import ../rules/news
import ../session

data Row {
  number: Int,
  ended: Size,
  well: Text,
  valve: Int,
  oil: Size?,
  gas: Size?,
  water: Size?,
  outcome: Text,
}

Row is Fields

fn row_for(number: Int, record: TestRecord) -> Row {
  (found, outcome): (Mix?, Text) = match record.outcome {
    :counted(rates, expected) => (rates, "Counted: {news.surprise(rates, expected)}")
    :spoiled => (none, "Spoiled: the valve moved")
    :stopped => (none, "Stopped early")
  }

  Row {
    number,
    ended: record.ended,
    well: record.test.well.label,
    valve: record.test.opening,
    oil: found?.oil,
    gas: found?.gas,
    water: found?.water,
    outcome,
  }
}

pub view TestTable() {
  live rows = List.filled_by(session.desk.tests.size, i => row_for(i + 1, session.desk.tests[i]))
  live columns = [
    data_table.column("number", "Ended"),
    data_table.column("well", "Well"),
    data_table.column("valve", "Valve, %"),
    data_table.column("oil", "Oil, bbl/h"),
    data_table.column("gas", "Gas, Mscf/h"),
    data_table.column("water", "Water, bbl/h"),
    data_table.column("outcome", "Outcome"),
  ]
  live table = data_table.table(@rows, row => "{row.number}", @columns, default_sort: "-number")

  <div class="with-notes single" id="tests">
    <div class="notes">
      <p>
        "A test counts only if its well's valve stays still for the whole settling time. The rates are scaled up to a fully open valve."
      </p>
    </div>
    <data_table.Table table={@table} label="Tests" empty="No test has ended yet.">
      view cell(row, field) {
        match field {
          "number" => "{calendar.stamp(row.ended)}"
          "oil" => "{figure(row.oil)}"
          "gas" => "{figure(row.gas)}"
          "water" => "{figure(row.water)}"
          else => "{@table.cell_text(row, field)}"
        }
      }
    </data_table.Table>
    <data_table.Footer table={@table}/>
  </div>
}

fn figure(rate: Size?) -> Text { rate?.with_commas() else "" }
