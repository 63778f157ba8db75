import ./samples { pump, run_with }

test "an acceptable choice isn't shown past limits that were converted from inches and Fahrenheit" {
  var job = pump()
  job.bearing.shaft_ra_um = 0.4064
  job.bearing.sleeve_ra_um = 0.8128
  job.limits.max_temperature_c = 71.11
  runs = [run_with(4.878, 71.105), run_with(4.889, 71.01)]
  lines = verdict(job, Candidate { oil: 0, clearance_um: 100, runs }).lines().map(line => copy line)
  expect lines[..2] == [
    "VG 32 with a clearance of 100 um is acceptable.",
    "Every duty needs a film of at least 4.8768 um, and oil of at most 71.11 C.",
  ]

  expect lines.has("thinnest film (um)        4.8768       4.88")
  expect lines.has("oil temperature (C)        71.11       71.1")
}
