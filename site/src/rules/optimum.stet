// Finds the valve settings that give the most oil within a gas limit and a water limit. That's a
// small linear program, which the simplex method solves. Nothing here is proved, so its answer is
// only a proposal until plan.stet has checked it.
import ./fluids { Fluid, Mix }

// What the platform can handle in an hour.
pub data Limits { gas: Size, water: Size }

// The platform can export all the oil that it makes.
pub fn Limits.for_fluid(self, fluid: Fluid) -> Size? {
  match fluid {
    :oil => none
    :gas => @gas
    :water => @water
  }
}

// How many barrels of oil one more unit of each limit would be worth.
pub data Prices { gas: F64, water: F64 }

// `fractions` says how far to open each well, from 0 to 1.
pub data Optimum { fractions: List<F64>, oil: F64, prices: Prices }

// A well's oil, less the oil that others could make with the handling that it uses. The best
// settings open every well whose margin is positive, and shut every one whose margin is negative.
pub fn Prices.margin(self, potential: Mix) -> F64 {
  F64(potential.oil) - @gas * F64(potential.gas) - @water * F64(potential.water)
}

const tolerance = 1e-9

// There's a row for gas, one for water and one for each valve's travel. The columns are the wells,
// then each row's slack, and last the row's bound. `basis` names the column that each row solves.
type Tableau { rows: List<List<F64>>, costs: List<F64>, basis: List<Int> }

pub fn solve(potentials: [Mix], limits: Limits) -> Optimum {
  count = potentials.size
  var tableau = first_tableau(potentials, limits)

  // Taking the first column that improves, and breaking ties by column, is Bland's rule. It keeps
  // identical wells from sending the search round in circles.
  loop {
    column = tableau.costs.find_where(cost => cost < -tolerance) else break
    tableau.pivot(tableau.tightest_row(column), column)
  }

  Optimum {
    fractions: List.filled_by(count, well => tableau.value(well)),
    oil: bound(tableau.costs),
    prices: Prices { gas: tableau.costs[count], water: tableau.costs[count + 1] },
  }
}

fn first_tableau(potentials: [Mix], limits: Limits) -> Tableau {
  count = potentials.size
  row_count = count + 2
  var rows = List<List<F64>>()
  rows.push(potentials.map(it => F64(it.gas)) + unit_row(row_count, 0) + [F64(limits.gas)])
  rows.push(potentials.map(it => F64(it.water)) + unit_row(row_count, 1) + [F64(limits.water)])
  for well in 0..count {
    rows.push(unit_row(count, well) + unit_row(row_count, well + 2) + [1.0])
  }

  Tableau {
    rows,
    costs: potentials.map(it => -F64(it.oil)) + List.filled(row_count + 1, 0.0),
    basis: List.filled_by(row_count, row => count + row),
  }
}

fn unit_row(size: Size, one_at: Int) -> List<F64> {
  List.filled_by(size, i => if i == one_at { 1.0 } else { 0.0 })
}

fn bound(row: [F64]) -> F64 { row[row.size - 1] }

// The row whose bound is reached first as this column grows.
fn Tableau.tightest_row(self, column: Int) -> Int {
  var tightest: Int? = none, least = F64.infinity()
  for i, row in @rows {
    if row[column] <= tolerance { continue }
    room = max(bound(row), 0.0) / row[column]
    wins_tie = tightest is some(other) and room == least and @basis[i] < @basis[other]
    if room < least or wins_tie { (tightest, least) = (some(i), room) }
  }

  tightest else panic("a valve's travel bounds every column")
}

fn Tableau.pivot(edit self, row: Int, column: Int) {
  scale = @rows[row][column]
  leading = @rows[row].map(it => it / scale)
  for edit other in @rows { eliminate(edit other, leading, column) }
  eliminate(edit @costs, leading, column)
  @rows[row] = leading
  @basis[row] = column
}

fn eliminate(edit row: List<F64>, leading: [F64], column: Int) {
  factor = row[column]
  if factor == 0.0 { return }
  for i, entry in leading { row[i] -= factor * entry }
}

fn Tableau.value(self, column: Int) -> F64 {
  row = @basis.find(column) else return 0.0
  bound(@rows[row])
}
