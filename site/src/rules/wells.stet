// The platform's wells. One with a longer flowline takes longer to settle in the test tank.

pub table Well | label: Str | settling_hours: Size {
  auk          | "Auk"      | 10
  brant        | "Brant"    | 14
  curlew       | "Curlew"   | 8
  dunlin       | "Dunlin"   | 12
  eider        | "Eider"    | 18
  fulmar       | "Fulmar"   | 10
  gannet       | "Gannet"   | 16
  heron        | "Heron"    | 12
}

// A list with an item for each well is in the order of this table.
pub const well_count = 8

expect Well.all.size == well_count
