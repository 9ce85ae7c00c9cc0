// Attributes what the meters measured to the wells, in whole units, with nothing lost or invented.
import ./fluids { Fluid, Mix, Stream }

// The amounts attributed to the wells always add up to the measured totals. Only this file can make
// or change an Allocation, so that holds for every one that the page shows.
pub type Allocation { pub readonly measured: Mix, pub readonly shares: List<Mix> }
  claim @shares.sum(it => it.oil) == @measured.oil
  claim @shares.sum(it => it.gas) == @measured.gas
  claim @shares.sum(it => it.water) == @measured.water

pub fn Allocation.empty(well_count: Size) -> Allocation {
  claim result.measured == Mix {} and result.shares.size == well_count

  Allocation { measured: Mix {}, shares: List.filled(well_count, Mix {}) }
}

// Shares out a meter reading in proportion to what each well is believed to be flowing.
pub fn allocate(measured: Mix, believed: [Stream]) -> Allocation {
  require believed.size > 0
  claim result.measured == measured and result.shares.size == believed.size

  // A shut well is never credited with what an open one made.
  claim if measured == (Mix {}) {
    every share in result.shares { share == Mix {} }
  }

  claim if believed.any(it => it.opening > 0) {
    every i in 0..believed.size {
      if believed[i].opening == 0 { result.shares[i] == Mix {} }
    }
  }

  oil = apportion(measured.oil, weights(believed, :oil))
  gas = apportion(measured.gas, weights(believed, :gas))
  water = apportion(measured.water, weights(believed, :water))

  var shares = List<Mix>()
  for i in 0..believed.size {
    shares.push(Mix { oil: oil[i], gas: gas[i], water: water[i] })
  }

  Allocation { measured, shares }
}

// Adds another period to this one, well by well.
pub fn Allocation.plus(self, other: Allocation) -> Allocation {
  require @shares.size == other.shares.size
  claim result.measured == @measured.plus(other.measured) and result.shares.size == @shares.size
  claim every i in 0..@shares.size { result.shares[i] == @shares[i].plus(other.shares[i]) }

  var shares = List<Mix>()
  for i, share in @shares { shares.push(share.plus(other.shares[i])) }
  Allocation { measured: @measured.plus(other.measured), shares }
}

// An open well has some weight even if it's believed to be dry, since a reading has to go
// somewhere. If every well is shut, they all weigh the same.
fn weights(believed: [Stream], fluid: Fluid) -> List<Size> {
  if believed.all(it => it.opening == 0) { return List.filled(believed.size, 1) }
  believed.map(it => if it.opening == 0 { 0 } else { max(it.hundredths(fluid), 1) })
}

// Splits a total into whole parts. What's rounded off one part is carried on to the next.
fn apportion(total: Size, parts: [Size]) -> List<Size> {
  require parts.sum() > 0
  claim result.size == parts.size and result.sum() == total

  // Each share is less than one unit away from its exact proportion.
  claim every i in 0..parts.size {
    -parts.sum() < result[i] * parts.sum() - total * parts[i] < parts.sum()
  }

  whole = parts.sum()
  var shares = List<Size>(), carry = 0
  for at, part in parts {
    invariant 0 <= carry < whole and shares.sum() * whole + carry == total * parts[..at].sum()

    due = total * part + carry
    shares.push(due / whole)
    carry = due % whole
  }

  shares
}
