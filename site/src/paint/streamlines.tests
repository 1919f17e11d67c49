import ../rules/weather { Weather }

test "every line runs with the wind, at the wind's speed" {
  air = each(Weather.all).forecast().wind
  lines = streamlines(air)
  expect lines.size >= 8
  for line in lines {
    for i in 1..line.size {
      expect air.carry(line[i - 1], ticks_per_point).distance_to(line[i]) < 0.01
    }
  }
}

test "still air has no lines" { expect streamlines(Wind { currents: [] }).is_empty() }
