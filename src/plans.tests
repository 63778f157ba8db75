import ./samples { pump, shop_with }

fn plan_for(sweep: Sweep, shop: Shop, diameter_mm: Millimeters = 100.0) -> Plan {
  var job = Job { ..pump(), clearances_um: sweep }
  job.bearing.diameter_mm = diameter_mm
  Plan(job, shop)
}

fn usual_key_clearances(shop: Shop) -> List<Clearance> {
  plan = plan_for(Sweep { from: 100, to: 280, step: 40 }, shop)
  plan.key_clearances(plan.usual)
}

test "the sweep is tried, and so is each fit's loosest new and worn clearance" {
  expect usual_key_clearances(shop_with(30, 100))
    == [100, 130, 140, 170, 180, 220, 230, 260, 270, 280]
  expect usual_key_clearances(shop_with(40, 0)) == [100, 140, 180, 220, 260, 280]
}

test "the maker's fit is tried at its start, loosest new and worn clearance, with all the rest" {
  expect usual_key_clearances(shop_with(30, 100, 145))
    == [100, 130, 140, 145, 170, 175, 180, 220, 230, 260, 270, 275, 280]
}

// The only fit spans the whole sweep, so all else is a fine step.
fn checkpoints_for(diameter_mm: Millimeters) -> List<Clearance> {
  plan = plan_for(Sweep { from: 7, to: 13, step: 100 }, shop_with(6, 0), diameter_mm)
  plan.checkpoints(plan.usual[0])
}

test "a fine step is the diameter over 20, rounded down, and at least 1" {
  expect checkpoints_for(each(0.01, 19.9, 39.99)) == [7, 8, 9, 10, 11, 12, 13]
  expect checkpoints_for(each(40.0, 59.99)) == [7, 8, 10, 12, 13]
  expect checkpoints_for(63.4873) == [7, 9, 12, 13]
  expect checkpoints_for(100_000.0) == [7, 13]
}
