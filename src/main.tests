// These tests run the real main on a simulated machine.
import json
import server/scenarios { CommandResult, run_command }
import ./bearings { Duty, Shop }
import ./jobs { Limits, Sweep }
import ./oils { Oil, Reading }
import ./samples { bronze, pump, shop_growing, small, stainless }

// Runs the scene with the job in the file job.json.
fn with_job(job: Job, scene: fn()) {
  scenarios.run(main, autostart: false, files: [("job.json", json.encode(job))], scene)
}

fn pump_between(from: Clearance, to: Clearance, step: Clearance, shop: Shop? = none) -> Job {
  Job { ..pump(), clearances_um: Sweep { from, to, step }, shop }
}

fn with_only(oil: Size, job: Job) -> Job { Job { ..job, oils: [job.oils[oil]] } }

fn stainless_in_iron(tolerance_um: Int, wear_um: Int = 0, maker_um: Clearance? = none) -> Shop {
  Shop { ..shop_growing(17.0, 10.5), tolerance_um, wear_um, maker_um }
}

fn with_maker(maker_um: Clearance, job: Job) -> Job {
  shop = job.shop else panic("the job has a shop")
  Job { ..job, shop: Shop { ..shop, maker_um } }
}

fn refusal(message: Str) -> CommandResult {
  CommandResult { exit_code: 2, stderr: "oilfilm: {message}\n" }
}

test "solve shows each duty's figures" with scenarios {
  with_job(pump(), () => {
    expect run_command("solve job.json --oil 'VG 46' --clearance 140") == CommandResult {
      stdout: """
        VG 46 with a clearance of 140 um is acceptable.
        Every duty needs a film of at least 4.80 um, and oil of at most 75 C.

                               slow roll  full load
        thinnest film (um)          7.60      24.76
          found at (deg)              25         58
        eccentricity ratio         0.891      0.646
        oil temperature (C)         48.2       70.5
        viscosity (cSt)             32.3       14.6
        friction (W)                15.6       1441
        friction torque (N m)      0.994       4.59
        oil flow (L/min)           0.172       1.95
        peak pressure (kPa)         6194       6576
        lowest pressure (kPa)          0          0

        """,
    }
  })
}

test "solve says why it rejects a choice, and shows no figures beyond the table" with scenarios {
  var rough = pump()
  rough.bearing.sleeve_ra_um = 1.6
  with_job(pump(), () => {
    answer = run_command("solve - --oil 'VG 32' --clearance 40", input: json.encode(rough))
    expect answer.exit_code == 1
    expect answer.stdout.lines()[..3] == [
      "VG 32 with a clearance of 40 um is rejected.",
      "  In slow roll, the film is too thin.",
      "  In full load, the oil would run hotter than its table goes.",
    ]

    expect answer.stdout.contains("thinnest film (um)          6.76          -\n")
  })
}

test "solve reads standard input, and keeps its angles for a duty in reverse" with scenarios {
  var job = small()
  job.bearing.grooves[0].center_deg = 135.0
  job.supply.cavitation_kpa = -30.0
  job.duties = [
    Duty { name: "ahead", load_n: 4000.0, speed_rpm: 1450.0, load_deg: 10.0 },
    Duty { name: "astern", load_n: 4000.0, speed_rpm: -1450.0, load_deg: 10.0 },
  ]

  with_job(pump(), () => {
    answer = run_command("solve - --oil 'VG 68' --clearance 80", input: json.encode(job))
    expect answer == CommandResult {
      stdout: """
        VG 68 with a clearance of 80 um is acceptable.
        Every duty needs a film of at least 4.80 um, and oil of at most 70 C.

                               ahead  astern
        thinnest film (um)     13.13   14.27
          found at (deg)          53     322
        eccentricity ratio     0.672   0.643
        oil temperature (C)     60.7    57.2
        viscosity (cSt)         28.0    31.9
        friction (W)            76.8    85.5
        friction torque (N m)  0.506   0.563
        oil flow (L/min)       0.130   0.173
        peak pressure (kPa)     5369    5180
        lowest pressure (kPa)    -30     -30

        """,
    }
  })
}

test "solve rejects oil that runs colder than its table, and a turbulent film" with scenarios {
  var job = small()
  job.duties = [
    Duty { name: "creep", load_n: 100.0, speed_rpm: 200.0 },
    Duty { name: "race", load_n: 500.0, speed_rpm: 30_000.0 },
  ]

  viscosity: List<Reading> = [
    Reading { temperature_c: 45.0, cst: 8.5 },
    Reading { temperature_c: 100.0, cst: 2.6 },
  ]
  job.oils = [Oil { name: "Spindle 10", viscosity }]
  with_job(job, () => {
    expect run_command("solve job.json --oil 'Spindle 10' --clearance 250") == CommandResult {
      exit_code: 1,
      stdout: """
        Spindle 10 with a clearance of 250 um is rejected.
          In creep, the oil would run colder than its table goes.
          In race, the film would be turbulent.
        Every duty needs a film of at least 4.80 um, and oil of at most 70 C.

                               creep  race
        thinnest film (um)         -     -
          found at (deg)           -     -
        eccentricity ratio         -     -
        oil temperature (C)        -     -
        viscosity (cSt)            -     -
        friction (W)               -     -
        friction torque (N m)      -     -
        oil flow (L/min)           -     -
        peak pressure (kPa)        -     -
        lowest pressure (kPa)      -     -

        """,
    }
  })
}

test "solve rejects a film that collapses, and gives both faults of another duty" with scenarios {
  var job = small()
  job.limits = Limits { max_temperature_c: 50.0, roughness_factor: 6.0 }
  job.duties = [
    Duty { name: "stall", load_n: 200_000.0, speed_rpm: 1.0 },
    Duty { name: "overload", load_n: 20_000.0, speed_rpm: 2900.0 },
  ]

  with_job(job, () => {
    expect run_command("solve job.json --oil 'VG 32' --clearance 80") == CommandResult {
      exit_code: 1,
      stdout: """
        VG 32 with a clearance of 80 um is rejected.
          In stall, the film can't carry the load.
          In overload, the film is too thin.
          In overload, the oil is too hot.
        Every duty needs a film of at least 7.20 um, and oil of at most 50 C.

                               stall  overload
        thinnest film (um)         -      4.68
          found at (deg)           -        28
        eccentricity ratio         -     0.883
        oil temperature (C)        -      58.2
        viscosity (cSt)            -      16.1
        friction (W)               -       315
        friction torque (N m)      -      1.04
        oil flow (L/min)           -     0.605
        peak pressure (kPa)        -     39996
        lowest pressure (kPa)      -         0

        """,
    }
  })
}

test "a refusal names the oil, the field or the part that's at fault" with scenarios {
  misspelled = json.encode(small()).replace("roughness_factor", "roughnes_factor")
  with_job(small(), () => {
    expect run_command("solve job.json --oil 'VG 46' --clearance 80")
      == refusal("the job has no oil named VG 46. It has VG 32, VG 68")
    expect run_command("choose -", input: misspelled) == refusal(
      `"limits": line 1: roughnes_factor isn't allowed here. Did you mean roughness_factor?`
    )

    expect run_command("bore job.json") == refusal("bore needs a job that has a `shop`")
  })
}

test "a mistake in the command or the job exits with 2" with scenarios {
  with_job(pump(), () => {
    expect run_command("solve job.json --oil castor --clearance 100")
      == refusal("the job has no oil named castor. It has VG 32, VG 46, VG 68")
    expect run_command("solve job.json --oil 'VG 32' --clearance 2001")
      == refusal("a clearance of 2001 um is over 2% of the diameter, too wide for a thin film")
    expect run_command("solve gone --oil a --clearance 1")
      == refusal("\"gone\": no such file or folder")
    expect run_command("solve job.json --oil 'VG 32' --clearance 0").exit_code == 2
    expect run_command("solve - --oil a --clearance 1", input: "[").exit_code == 2
  })
}

test "choose gives the best, its range, and a verdict on the rest" with scenarios {
  set_time_limit(120s)
  with_job(pump_between(70, 230, 80), () => {
    answer = run_command("choose job.json")
    lines = answer.stdout.lines()
    expect answer.exit_code == 0
    expect lines[..3] == [
      "Choose VG 68 with a clearance of 230 um.",
      "Acceptable clearances with that oil: 150 to 230 um.",
      "Nothing looser was tried.",
    ]

    expect lines.has("thinnest film (um)          8.08      31.64")
    expect lines.last_items(7) == [
      "VG 32  70              the oil is too hot (full load)",
      "VG 32  150             acceptable",
      "VG 32  230             the film is too thin (slow roll)",
      "VG 46  70              the oil is too hot (full load)",
      "VG 46  150 to 230      acceptable",
      "VG 68  70              the oil would run hotter than its table goes (full load)",
      "VG 68  150 to 230      acceptable",
    ]
  })
}

test "choose offers nothing when every film is too thin" with scenarios {
  set_time_limit(120s)
  var rough = pump_between(200, 200, 1)
  rough.bearing.sleeve_ra_um = 6.3
  with_job(rough, () => {
    expect run_command("choose job.json") == CommandResult {
      exit_code: 1,
      stdout: """
        No listed oil is acceptable at any clearance that was tried.
        Every duty needs a film of at least 26.80 um, and oil of at most 75 C.

        oil    clearance (um)  verdict
        VG 32  200             the film is too thin (slow roll, full load)
        VG 46  200             the film is too thin (slow roll)
        VG 68  200             the film is too thin (slow roll)

        """,
    }
  })
}

test "choose refuses a sweep that's too wide for a thin film" with scenarios {
  with_job(pump_between(100, 5000, 100), () => {
    expect run_command("choose job.json")
      == refusal("a clearance of 5000 um is over 2% of the diameter, too wide for a thin film")
  })
}

test "the lowest pressure isn't shown below a cavitation pressure that has many places"
    with scenarios {
  var job = pump()
  job.supply.cavitation_kpa = -13.7896
  with_job(job, () => {
    expect run_command("solve job.json --oil 'VG 46' --clearance 140").stdout
      .ends_with("lowest pressure (kPa)   -13.7896   -13.7896\n")
  })
}

test "solve says that clearances are cold, and shows the warm ones" with scenarios {
  with_job(Job { ..pump(), shop: shop_growing(11.5, 11.5) }, () => {
    expect run_command("solve job.json --oil 'VG 68' --clearance 230") == CommandResult {
      stdout: """
        VG 68 with a clearance of 230 um is acceptable.
        Every duty needs a film of at least 4.80 um, and oil of at most 75 C.
        Clearances are cold, as measured at 20 C.

                               slow roll  full load
        warm clearance (um)        230.0      230.0
        thinnest film (um)          8.08      31.64
          found at (deg)              21         53
        eccentricity ratio         0.930      0.725
        oil temperature (C)         46.5       62.4
        viscosity (cSt)             50.1       26.3
        friction (W)                19.1       1805
        friction torque (N m)       1.22       5.74
        oil flow (L/min)           0.455       3.57
        peak pressure (kPa)         7258       7250
        lowest pressure (kPa)          0          0

        """,
    }
  })
}

test "a clearance that's acceptable warm runs at 89 C when it's cut cold" with scenarios {
  with_job(stainless(), () => {
    lines = run_command("solve job.json --oil 'VG 68' --clearance 140").stdout
      .lines()
      .map(line => copy line)
    expect lines[1] == "  In full load, the oil is too hot."
    expect lines.has("warm clearance (um)        119.8       95.1")
    expect lines.has("oil temperature (C)         51.1       89.2")
  })
}

test "solve rejects a shaft that would seize, as it warms or in cold oil" with scenarios {
  (shop, supply_c, clearance) =
    each((shop_growing(17.0, 10.5), 45.0, 40), (shop_growing(11.5, 23.0), -10.0, 35))
  var job = Job { ..pump(), shop, duties: [pump().duties[1]] }
  job.supply.temperature_c = supply_c
  with_job(job, () => {
    expect run_command("solve job.json --oil 'VG 68' --clearance {clearance}") == CommandResult {
      exit_code: 1,
      stdout: """
        VG 68 with a clearance of {clearance} um is rejected.
          In full load, the shaft would seize.
        Every duty needs a film of at least 4.80 um, and oil of at most 75 C.
        Clearances are cold, as measured at 20 C.

                               full load
        warm clearance (um)            -
        thinnest film (um)             -
          found at (deg)               -
        eccentricity ratio             -
        oil temperature (C)            -
        viscosity (cSt)                -
        friction (W)                   -
        friction torque (N m)          -
        oil flow (L/min)               -
        peak pressure (kPa)            -
        lowest pressure (kPa)          -

        """,
    }
  })
}

test "choose judges cold clearances" with scenarios {
  set_time_limit(120s)
  with_job(with_only(2, pump_between(140, 160, 10, stainless_in_iron(10))), () => {
    expect run_command("choose job.json") == CommandResult {
      exit_code: 1,
      stdout: """
        No listed oil is acceptable at any clearance that was tried.
        Every duty needs a film of at least 4.80 um, and oil of at most 75 C.
        Clearances are cold, as measured at 20 C.

        oil    clearance (um)  verdict
        VG 68  140 to 160      the oil is too hot (full load)

        """,
    }
  })
}

// The whole reports of `bore` are in test/bore_*.sh, where the solver runs on every core.
test "bore exits with 0 if it gives a fit, and 1 if it doesn't" with scenarios {
  set_time_limit(120s)
  (from, exit_code, opening) = each((180, 0, "Bore to between"), (240, 1, "No listed oil"))
  with_job(with_only(0, pump_between(from, from + 5, 5, stainless_in_iron(5, 0, from))), () => {
    answer = run_command("bore job.json")
    expect answer.exit_code == exit_code and answer.stdout.starts_with(opening)
  })
}

test "bore refuses a job with no shop, no room for a fit, or too wide a sweep" with scenarios {
  shop = stainless_in_iron(30, 31)
  with_job(pump(), () => {
    expect run_command("bore job.json") == refusal("bore needs a job that has a `shop`")
    expect run_command("bore -", input: json.encode(pump_between(200, 260, 20, shop)))
      == refusal("shop.tolerance_um of 30 and wear_um of 31 leave no fit between 200 and 260 um")
    expect run_command("bore -", input: json.encode(pump_between(200, 2001, 20, shop)))
      == refusal("a clearance of 2001 um is over 2% of the diameter, too wide for a thin film")
  })
}

test "every command refuses a bad maker's clearance by name" with scenarios {
  command = each("solve - --oil 'VG 46' --clearance 180", "choose -", "bore -")
  with_job(pump(), () => {
    job = json.encode(with_maker(165, stainless())).replace(`"maker_um":165`, `"maker_um":0`)
    answer = run_command(command, input: job)
    expect answer.exit_code == 2 and answer.stdout == "" and answer.stderr.contains("shop.maker_um")
  })
}

test "solve doesn't use the maker's clearance, even if it's beyond the sweep" with scenarios {
  with_job(with_maker(500, stainless()), () => {
    expect run_command("solve job.json --oil 'VG 46' --clearance 180") == CommandResult {
      stdout: """
        VG 46 with a clearance of 180 um is acceptable.
        Every duty needs a film of at least 4.80 um, and oil of at most 75 C.
        Clearances are cold, as measured at 20 C.

                               slow roll  full load
        warm clearance (um)        162.3      148.2
        thinnest film (um)          7.21      25.20
          found at (deg)              23         57
        eccentricity ratio         0.911      0.660
        oil temperature (C)         47.2       68.9
        viscosity (cSt)             33.6       15.4
        friction (W)                15.8       1458
        friction torque (N m)       1.00       4.64
        oil flow (L/min)           0.247       2.11
        peak pressure (kPa)         6664       6682
        lowest pressure (kPa)          0          0

        """,
    }
  })
}

test "choose doesn't use the maker's clearance" with scenarios {
  set_time_limit(120s)
  job = with_only(1, pump_between(180, 200, 20, stainless_in_iron(10)))
  maker_um = each(185, 5000)
  with_job(job, () => {
    answer = run_command("choose -", input: json.encode(with_maker(maker_um, job)))
    expect answer.exit_code == 0 and answer == run_command("choose job.json")
  })
}

test "bore refuses a maker's fit that starts below the sweep or ends beyond it" with scenarios {
  with_job(with_maker(69, bronze()), () => {
    expect run_command("bore job.json")
      == refusal("shop.maker_um of 69 starts a fit of 45 um that doesn't lie between 70 and 310 um")
    for maker_um in [211, 220, 300, 2001] {
      expect run_command("bore -", input: json.encode(with_maker(maker_um, stainless())))
        == refusal(
          "shop.maker_um of {maker_um} starts a fit of 90 um that doesn't lie between 120 and 300 um"
        )
    }
  })
}

test "bore's other refusals come before that of the maker's fit" with scenarios {
  shop = stainless_in_iron(30, 31, 100)
  with_job(pump(), () => {
    expect run_command("bore -", input: json.encode(pump_between(200, 260, 20, shop)))
      == refusal("shop.tolerance_um of 30 and wear_um of 31 leave no fit between 200 and 260 um")
    expect run_command("bore -", input: json.encode(pump_between(200, 2001, 20, shop)))
      == refusal("a clearance of 2001 um is over 2% of the diameter, too wide for a thin film")
  })
}
