// What follows from the claims at the top of `stake`.

part of staking

// A crew that reads a row's station off the list is sent to that row's distance.
pub proof fn printed_row_converts(
  road: Road,
  interval: Feet,
  from: Label?,
  to: Label?,
  points: [NamedPoint],
  row: Row,
) {
  require stake(road, interval, from, to, points).has(row)

  claim Label.read("{row.label}") is some(copied) and road.to_distance(copied) == row.distance

  stations.label_reads_back(row.label)
}

// No step is negative, and they add up to the last run, which is the true length of the stretch.
pub proof fn steps_add_up(
  road: Road,
  interval: Feet,
  from: Label?,
  to: Label?,
  points: [NamedPoint],
  rows: [Row],
) {
  require stake(road, interval, from, to, points) == rows

  spec from_at = if from is some(label) { road.to_distance(label).units } else { 0 }
  spec to_at = if to is some(label) { road.to_distance(label).units } else { road.length.units }
  claim every row in rows { row.step >= 0 and row.run >= 0 }
  claim rows.sum(row => row.step.units) == rows[rows.size - 1].run.units
  claim rows[rows.size - 1].run.units == (to_at - from_at).abs()

  run_is_sum_of_steps(rows, rows.size)
}
