// Who made what: the metered totals, attributed to the wells.
import fields { Fields }
import extra/data_table
import ../rules/allocation { Allocation }
import ../rules/fluids { Fluid, Mix }
import ../rules/wells { Well }
import ../session

table Period | label: Str {
  hour       | "Last hour"
  run        | "Run so far"
}

// `water_cut` is the part of the liquid that's water, in percent.
data Row { well: Text, oil: Size, gas: Size, water: Size, water_cut: Int? }
Row is Fields

fn row_for(well: Well, share: Mix) -> Row {
  liquid = share.oil + share.water
  water_cut = if liquid == 0 { none } else { some((share.water * 100 + liquid / 2) / liquid) }
  Row { well: well.label, oil: share.oil, gas: share.gas, water: share.water, water_cut }
}

pub view AllocationTable() {
  var period = Period.hour
  live shown: Allocation = if @period == :hour { session.desk.meters } else { session.desk.ledger }
  live rows = Well.all.map(well => row_for(well, @shown.shares[Int(well)]))
  live columns = [
    data_table.column("well", "Well"),
    data_table.column("oil", "Oil, bbl"),
    data_table.column("gas", "Gas, Mscf"),
    data_table.column("water", "Water, bbl"),
    data_table.column("water_cut", "Water cut, %"),
  ]
  live table = data_table.table(@rows, row => row.well, @columns, default_sort: "well")

  <div class="with-notes" id="allocation">
    <div class="notes">
      <div class="segmented" role="group" aria-label="Period">
        for choice in Period.all {
          <button aria-pressed={@period == choice} on.click={@period = choice}>
            {choice.label}
          </button>
        }
      </div>
      <p>
        "The wells' shares are estimates, but each column adds up to exactly what the meters measured:"
      </p>
      <dl class="totals">
        for fluid in Fluid.all {
          <div class={fluid.name}>
            <dt>{fluid.label}</dt>
            <dd>"{@shown.measured.amount(fluid).with_commas()} {fluid.unit}"</dd>
          </div>
        }
      </dl>
    </div>
    <data_table.Table table={@table} label="Attributed to each well" cards={false}/>
  </div>
}
