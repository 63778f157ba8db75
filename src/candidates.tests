import ./samples { coarse, pump, run_with }

test "a run at a limit passes, and one just past it doesn't" {
  needed = needed_film_um(pump())
  expect needed.is_near(4.8, 1e-12)
  expect faults(pump(), run_with(needed, 75.0)).is_empty()
  expect faults(pump(), run_with(4.799, 75.0)) == [:too_thin]
  expect faults(pump(), run_with(needed, 75.001)) == [:too_hot]
  expect faults(pump(), run_with(F64.nan(), F64.nan())) == [:too_thin, :too_hot]
}

test "one bad duty rejects a candidate, wherever it comes" {
  var runs = List.filled(3, run_with(20.0, 60.0))
  expect Candidate { oil: 0, clearance_um: 100, runs }.is_acceptable(pump())
  runs[each(0..3)] = each(run_with(4.0, 60.0), run_with(20.0, 80.0), Run.troubled(:above_table))
  expect not Candidate { oil: 0, clearance_um: 100, runs }.is_acceptable(pump())
}

test "each duty is run with the candidate's own oil and clearance" {
  job = pump()
  for at, run in assess(job, 2, 170, coarse).runs {
    :steady(figures) = run else panic("it runs steadily")
    expect job.oils[2].cst_at(figures.temperature_c) == figures.viscosity_cst
    expect figures.film_um.is_near(85.0 * (1.0 - figures.eccentricity), 1e-9)
    expect (figures.friction_w / figures.torque_nm).is_near(
      job.duties[at].speed_rpm * 0.10472,
      0.01,
    )
  }
}
