// These tests run the real main on a simulated machine.
import server/scenarios { CommandResult, run_command }
import ./samples { pump_json }

fn pump_text() -> Text { pump_json.utf8() else panic("it's text") }

fn with_job(job: Str, scene: fn()) {
  scenarios.run(main, autostart: false, files: [("job.json", job)], scene)
}

fn refusal(message: Str) -> CommandResult {
  CommandResult { exit_code: 2, stderr: "oilfilm: {message}\n" }
}

test "solve shows each duty's figures" with scenarios {
  with_job(pump_text(), () => {
    expect run_command("solve job.json --oil 'VG 46' --clearance 140") == CommandResult {
      stdout: """
        VG 46 with a clearance of 140 um is acceptable.
        Every duty needs a film of at least 4.80 um, and oil of at most 75 C.

                               slow roll  full load
        thinnest film (um)          7.60      24.76
          found at (deg)              25         58
        eccentricity ratio         0.891      0.646
        oil temperature (C)         48.2       70.5
        viscosity (cSt)             32.3       14.6
        friction (W)                15.6       1441
        friction torque (N m)      0.994       4.59
        oil flow (L/min)           0.172       1.95
        peak pressure (kPa)         6195       6576
        lowest pressure (kPa)          0          0

        """,
    }
  })
}

test "solve says why it rejects a choice, and shows no figures beyond the table" with scenarios {
  rough = pump_text().replace(`"sleeve_ra_um": 0.8`, `"sleeve_ra_um": 1.6`)
  with_job("", () => {
    answer = run_command("solve - --oil 'VG 32' --clearance 40", input: rough)
    expect answer.exit_code == 1
    expect answer.stdout.lines()[..3] == [
      "VG 32 with a clearance of 40 um is rejected.",
      "  In slow roll, the film is too thin.",
      "  In full load, the oil would run hotter than its table goes.",
    ]

    expect answer.stdout.contains("thinnest film (um)          6.76          -\n")
  })
}

test "a mistake in the command or the job exits with 2" with scenarios {
  with_job(pump_text(), () => {
    expect run_command("solve job.json --oil castor --clearance 100")
      == refusal("the job has no oil named castor. It has VG 32, VG 46, VG 68")
    expect run_command("solve job.json --oil 'VG 32' --clearance 2001")
      == refusal("a clearance of 2001 um is over 2% of the diameter, too wide for a thin film")
    expect run_command("solve gone --oil a --clearance 1")
      == refusal("\"gone\": no such file or folder")
    expect run_command("solve job.json --oil 'VG 32' --clearance 0").exit_code == 2
    expect run_command("solve - --oil a --clearance 1", input: "[").exit_code == 2
  })
}
