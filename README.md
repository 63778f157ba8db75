# oilfilm

Finds where a spinning shaft floats in its plain bearing, and chooses the clearance and oil that keep
the film thick and cool. For each duty it solves the Reynolds equation, moves the shaft until the
pressure carries the load, and warms the oil until its flow carries off the friction's heat.

    stet build -o tmp/oilfilm
    tmp/oilfilm choose examples/pump.json
    tmp/oilfilm solve examples/pump.json --oil 'VG 46' --clearance 140

`solve` judges one oil and clearance. `choose` tries them all, which takes about 3 seconds on four
cores for this example. Its report begins like this, and ends with a verdict on everything it tried.

    Choose VG 68 with a clearance of 230 um.
    Acceptable clearances with that oil: 140 to 300 um.
    Nothing looser was tried.
    Every duty needs a film of at least 4.80 um, and oil of at most 75 C.

                           slow roll  full load
    thinnest film (um)          8.08      31.64
      found at (deg)              21         53
    eccentricity ratio         0.930      0.725
    oil temperature (C)         46.5       62.4
    viscosity (cSt)             50.1       26.3
    friction (W)                19.1       1805
    friction torque (N m)       1.22       5.74
    oil flow (L/min)           0.455       3.57

The exit code is 0 for an acceptable answer, 1 for none, 2 for a mistake in the command or the job,
and 3 if the report couldn't be written.

## The job file
Start from [examples/pump.json](examples/pump.json). **A clearance is the bore less the shaft's
diameter, when warm.** Angles start at the bottom and grow the way that the shaft turns. Pressures
are above the air's.

| Part | Fields |
|-|-|
| `bearing` | `diameter_mm`, `length_mm`, the roughnesses `shaft_ra_um` and `sleeve_ra_um`, and `grooves` |
| each groove | `center_deg`, `arc_deg` and `length_mm` (along the shaft). It's halfway along the bearing, and fed with oil. An arc of 360 goes all around, and a hole is a small groove |
| `supply` | `pressure_kpa`, `temperature_c`, and `cavitation_kpa`, at which the oil breaks up. That's usually 0, and may be as low as -101.325 |
| `limits` | `max_temperature_c`, and `roughness_factor` (default 4). The film must be at least that factor times the two roughnesses together |
| `clearances_um` | `from`, `to` and `step`. The default is about 0.5 to 3 thousandths of the diameter |
| each of `duties` | `name`, `load_n`, `speed_rpm` (negative for reverse), and `load_deg` (default 0, straight down) |
| each of `oils` | `name`, `viscosity` (rows of `temperature_c` and `cst`, from cold to hot), `density_kg_m3` (default 860) and `specific_heat_j_kg_k` (default 2000) |

## What it leaves out
The shaft is rigid and straight in its sleeve, the load is steady, and the film has one temperature,
so its hottest spot will be hotter than reported. Heat leaves only in the oil. It doesn't check for
oil whirl, which can shake a fast shaft with a light load, or that the lining can bear the peak
pressure. Starting and stopping rub whatever the clearance.

## What's proved, and what isn't
Proved:
- No pressure in a solved film, nor the lowest in a duty's figures, is below the cavitation pressure.
  The solver rounds up to it, and it's only tested that this hides no real suction.
- The choice is a listed oil that was run in every duty, and in each its computed film meets the
  roughness limit and its temperature the heat limit. The same holds for every clearance that was
  tried in its acceptable range, and the range stops only at a rejected one or the sweep's end.
- There's a choice whenever anything that was tried is acceptable.
- Looking up a viscosity gives nothing outside the oil's table, and no duty has figures at a
  temperature outside it.

Checked on every run: the film's force matches the load to about 0.1%, and the heat balances about as
closely. If not, the duty is rejected.

Only tested:
- That the figures are right. Load, friction and flow are within 3% of Raimondi and Boyd's handbook
  table, and force and flow within 4% of a separate plain solver. As much oil leaves as is fed. The
  flow from a small hole comes out a few percent low, and more with the shaft almost touching.
- Viscosity between a table's rows, that the whole sweep is tried in order, that the choice is the one with
  the most room to spare, reading the job, and the report's wording.
