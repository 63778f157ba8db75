import ./bearings
import ./fits { Fit }
import ./jobs { Sweep }
import ./running { Run }
import ./samples { pump, run_with }

test "an acceptable choice isn't shown past limits that were converted from inches and Fahrenheit" {
  var job = pump()
  job.bearing.shaft_ra_um = 0.4064
  job.bearing.sleeve_ra_um = 0.8128
  job.limits.max_temperature_c = 71.11
  runs = [run_with(4.878, 71.105), run_with(4.889, 71.01)]
  lines = verdict(job, Candidate { oil: 0, clearance_um: 100, runs }).lines().map(line => copy line)
  expect lines[..2] == [
    "VG 32 with a clearance of 100 um is acceptable.",
    "Every duty needs a film of at least 4.8768 um, and oil of at most 71.11 C.",
  ]

  expect lines.has("thinnest film (um)        4.8768       4.88")
  expect lines.has("oil temperature (C)        71.11       71.1")
}

// The cells of a table's line, which are at least two spaces apart.
fn cells_of(line: Str) -> List<Text> {
  line.split_text("  ").filter(cell => not cell.is_blank()).map(cell => "{cell.trim()}")
}

// How a candidate does in the pump's two duties, and what the survey should say of it.
table Fate      | said: Str {
  fine          | "acceptable"
  at_the_limits | "acceptable"
  roomy         | "acceptable"
  thin_first    | "the film is too thin (slow roll)"
  thin_second   | "the film is too thin (full load)"
  thin_and_hot  | "the film is too thin (slow roll, full load); the oil is too hot (full load)"
  turbulent     | "the film would be turbulent (full load)"
}

fn Fate.runs(self, film_um: F64) -> List<Run> {
  good = run_with(film_um, 60.0)
  match self {
    :fine => [good, good]
    :at_the_limits => [good, run_with(4.800_001, 75.0)]
    :roomy => [good, run_with(90.0, 46.0)]
    :thin_first => [run_with(4.799, 60.0), good]
    :thin_second => [good, run_with(4.799, 60.0)]
    :thin_and_hot => [run_with(1.0, 60.0), run_with(1.0, 75.001)]
    :turbulent => [good, :troubled(:turbulent)]
  }
}

const oil_names: List<Text> = ["VG 32", "VG 46", "VG 68"]
const swept: List<Int> = [100, 120, 140, 150]

// Each candidate has a film of its own, so that the figures show which one they're for.
fn surveyed(fates: [Fate; 12], best: Size?) -> Text {
  tried = List.filled_by(12, at => Candidate {
    oil: at / 4,
    clearance_um: swept[at % 4],
    runs: fates[at].runs(F64(10 + at)),
  })

  job = Job { ..pump(), clearances_um: Sweep { from: 100, to: 150, step: 20 } }
  recommendation(job, Choice { tried, best })
}

test "the survey gives each oil and clearance its own verdict, once and in order" (
  fates: [Fate; 12],
) {
  report = surveyed(fates, fates.find_where(fate => fate.said == "acceptable"))
  var read_back = List<(Text, Int, Text)>()
  for line in report.lines().filter(line => line.starts_with("VG")) {
    [oil, clearances, said] = cells_of(line) else panic("a row has three cells")
    ends = clearances.split_text(" to ").map(end => end.to_int() else panic("it's a number"))
    for clearance_um in swept {
      if ends[0] <= clearance_um <= ends[ends.size - 1] {
        read_back.push((oil, clearance_um, said))
      }
    }
  }

  expect read_back
    == List.filled_by(12, at => (oil_names[at / 4], swept[at % 4], "{fates[at].said}"))
}

test "a recommendation has the chosen one's figures, and says which ends of the sweep it reaches" (
  fates: [Fate; 12],
) {
  for best, fate in fates {
    if fate.said != "acceptable" { continue }
    report = surveyed(fates, best)
    same_oil = fates[best / 4 * 4..][..4]
    expect report.contains("Nothing tighter was tried.")
      == same_oil[..best % 4].all(other => other.said == "acceptable")
    expect report.contains("Nothing looser was tried.")
      == same_oil[best % 4..].all(other => other.said == "acceptable")
    expect shown(report, "thinnest film (um)")[0] == F64(10 + best)
  }
}

// The numbers in a row of the figures, one for each duty.
fn shown(report: Str, label: Str) -> List<F64> {
  line =
    report.lines().first_where(line => line.starts_with(label)) else panic("there's such a row")
  cells_of(line)[1..].map(cell => cell.to_float() else panic("it's a number"))
}

test "the printed film and temperature never flatter, and agree with the verdict" (
  ra: u16,
  allowed_rise: u16,
  film_past: i8,
  heat_past: i8,
) {
  var job = pump()
  job.bearing.shaft_ra_um = F64(Int(ra) + 1000) / 1e4
  job.limits.max_temperature_c = F64(Int(allowed_rise) + 45_001) / 1e3
  film_um = 4.0 * (job.bearing.shaft_ra_um + 0.8) + (F64(film_past) + 0.5) / 1e4
  temperature_c = job.limits.max_temperature_c + F64(heat_past) / 1e3
  runs = [run_with(film_um, 45.0), run_with(99.0, temperature_c)]
  report = verdict(job, Candidate { oil: 0, clearance_um: 100, runs })
  limit_line =
    report.lines().first_where(line => line.starts_with("Every")) else panic("it's there")
  [least, most] = limit_line.words().filter_map(word => word.to_float()) else panic("two limits")
  film = shown(report, "thinnest film (um)")[0]
  heat = shown(report, "oil temperature (C)")[1]

  expect least.is_near(4.0 * (job.bearing.shaft_ra_um + 0.8), 1e-9)
  expect most == job.limits.max_temperature_c
  expect film_um - 0.0101 < film <= film_um and temperature_c <= heat < temperature_c + 0.101
  expect (film < least) == (film_past < 0) and (heat > most) == (heat_past > 0)
  expect report.contains("In slow roll, the film is too thin.") == (film_past < 0)
  expect report.contains("In full load, the oil is too hot.") == (heat_past > 0)
}

test "the printed lowest pressure is never below the stated cavitation pressure" (
  cavitation_kpa: bearings.CavitationPressure,
) {
  var job = pump()
  job.supply.cavitation_kpa = cavitation_kpa
  :steady(figures) = run_with(10.0, 60.0) else panic("it's steady")
  runs = [0.0, 0.3].map(above_pa => {
    Run.steady(Figures { ..figures, lowest_pa: cavitation_kpa * 1000.0 + above_pa })
  })

  for kpa in shown(verdict(job, Candidate { oil: 0, clearance_um: 100, runs }), "lowest pressure") {
    expect cavitation_kpa <= kpa < cavitation_kpa + 0.001
  }
}

test three_digits {
  0.0        => "0"
  0.00123456 => "0.00123"
  -0.0307    => "-0.0307"
  12.345     => "12.3"
  1805.4     => "1805"
}

// Offers the second oil from 110 to 140 um. Every other candidate has the worst figures that pass.
fn order_for(job: Job, in_fit: [[Run; 2]; 3], looser: Run) -> Text {
  poor = run_with(candidates.needed_film_um(job), job.limits.max_temperature_c)
  var tried = List.filled_by(10, at => Candidate {
    oil: at / 5,
    clearance_um: [100, 110, 125, 140, 150][at % 5],
    runs: [poor, poor],
  })

  for at, runs in in_fit { tried[6 + at].runs = copy runs[..] }
  tried[9].runs[1] = looser
  shop = Shop {
    temperature_c: 18.5,
    shaft_growth_um_m_k: 0.0,
    sleeve_growth_um_m_k: 0.0,
    tolerance_um: 15,
    wear_um: 15,
  }

  best = Offer { oil: 1, fit: Fit { start_um: 110, loosest_new_um: 125, worn_um: 140 } }
  survey = Survey(Job { ..job, clearances_um: Sweep { from: 100, to: 150, step: 10 } }, tried)
  bore_order(shop, Boring { survey, best })
}

test "an order has the fit's own worst figures, in whichever duty and clearance they are" {
  var job = pump(), in_fit = [[run_with(20.0, 50.0); 2]; 3]
  job.bearing.diameter_mm = 99.9374
  thin = each(0..6)
  hot = (thin + each(1..6)) % 6
  in_fit[thin / 2][thin % 2] = run_with(7.09, 50.0)
  in_fit[hot / 2][hot % 2] = run_with(20.0, 60.01)
  expect order_for(job, in_fit, :troubled(:turbulent)) == """
    Bore to between 100.048 and 100.062 mm at 18.5 C, and use VG 46.
    That is a cold clearance of 110 to 125 um.
    From new to 140 um, the film is at least 7.0 um and the oil at most 61 C.
    Renew the bearing before it wears past 140 um.

    """
}

test "an order isn't shown past limits that it meets, and says when it reaches the sweep's end" {
  var job = pump()
  job.bearing.shaft_ra_um = 0.4064
  job.bearing.sleeve_ra_um = 0.8128
  job.limits.max_temperature_c = 71.11
  run = run_with(4.89, 71.05)
  expect order_for(job, [[run; 2]; 3], run).lines()[2..] == [
    "From new to 140 um, the film is at least 4.8768 um and the oil at most 71.11 C.",
    "Renew the bearing before it wears past 150 um.",
    "Nothing looser was tried.",
  ]
}

test "each oil's reason for passing over the maker's fit takes one line, whatever the names hold" {
  var job = pump()
  job.oils[0].name = "VG\n32"
  job.duties[1].name = "full\nload"
  fates: List<Fate> = [
    :thin_first,
    :fine,
    :thin_and_hot,
    :turbulent,
    :fine,
    :turbulent,
    :fine,
    :fine,
    :fine,
    :fine,
    :thin_first,
    :fine,
  ]

  tried = List.filled_by(12, at => Candidate {
    oil: at / 4,
    clearance_um: swept[at % 4],
    runs: fates[at].runs(9.0),
  })

  best = Offer { oil: 1, fit: Fit { start_um: 140, loosest_new_um: 150, worn_um: 150 } }
  expect makers_lines(Survey(job, tried), 120, best).lines() == [
    "The maker's clearance is 120 um, but no listed oil is acceptable over its fit.",
    "  VG\u{fffd}32 at 140 um: the film is too thin (slow roll, full\u{fffd}load); the oil is too hot (full\u{fffd}load)",
    "  VG 46 at 120 um: the film would be turbulent (full\u{fffd}load)",
    "  VG 68 at 140 um: the film is too thin (slow roll)",
  ]
}
