# oilfilm

Finds where a spinning shaft floats in its plain bearing, and chooses the clearance and oil that keep
the film thick and cool. For each duty it solves the Reynolds equation, moves the shaft until the
pressure carries the load, and warms the oil until its flow carries off the friction's heat.

    stet build -o tmp/oilfilm
    tmp/oilfilm choose examples/pump.json
    tmp/oilfilm solve examples/pump.json --oil 'VG 46' --clearance 140
    tmp/oilfilm bore examples/stainless.json

`solve` judges one oil and clearance. `choose` tries them all, which takes about 5 seconds on four
cores for this example. Its report begins like this, and ends with a verdict on everything it tried.

    Choose VG 68 with a clearance of 230 um.
    Acceptable clearances with that oil: 140 to 300 um.
    Nothing looser was tried.
    Every duty needs a film of at least 4.80 um, and oil of at most 75 C.

                           slow roll  full load
    thinnest film (um)          8.08      31.64
      found at (deg)              21         53
    eccentricity ratio         0.930      0.725
    oil temperature (C)         46.5       62.4
    viscosity (cSt)             50.1       26.3
    friction (W)                19.1       1805
    friction torque (N m)       1.22       5.74
    oil flow (L/min)           0.455       3.57

`bore` gives the size to cut in a cold shop, and the oil, allowing for the shop's tolerance and for wear.

    Bore to between 100.200 and 100.230 mm at 20 C, and use VG 68.
    That is a cold clearance of 200 to 230 um.
    From new to 290 um, the film is at least 7.3 um and the oil at most 70 C.
    Renew the bearing before it wears past 300 um.
    Nothing looser was tried.

If the machine's manual gives a clearance, put it in the shop as `maker_um`, as in
[examples/bronze.json](examples/bronze.json). The fit then starts there, so long as an oil is acceptable over it.

    Bore to between 63.565 and 63.584 mm at 18 C, and use VG 68.
    That is a cold clearance of 77 to 97 um.
    The maker's clearance is 77 um.
    From new to 122 um, the film is at least 6.9 um and the oil at most 63 C.
    Renew the bearing before it wears past 231 um.

The exit code is 0 for an acceptable answer, 1 for none, 2 for a mistake in the command or the job,
and 3 if the report couldn't be written.

## The job file
Start from [examples/pump.json](examples/pump.json). **A clearance is the bore less the shaft's
diameter. It's warm, unless the job has a `shop`.** Angles start at the bottom and grow the way that
the shaft turns at a positive speed. They stay the same for a duty in reverse. Pressures are above
the air's.

| Part | Fields |
|-|-|
| `bearing` | `diameter_mm`, `length_mm`, the roughnesses `shaft_ra_um` and `sleeve_ra_um`, and `grooves` |
| each groove | `center_deg`, `arc_deg` and `length_mm` (along the shaft). It's halfway along the bearing, and fed with oil. An arc of 360 goes all around, and a hole is a small groove |
| `supply` | `pressure_kpa`, `temperature_c`, and `cavitation_kpa`, at which the oil breaks up. That's usually 0, and may be as low as -101.325 |
| `limits` | `max_temperature_c`, and `roughness_factor` (default 4). The film must be at least that factor times the two roughnesses together |
| `clearances_um` | `from`, `to` and `step`. The default is about 0.5 to 3 thousandths of the diameter |
| each of `duties` | `name`, `load_n`, `speed_rpm` (negative for reverse), and `load_deg` (default 0, straight down) |
| each of `oils` | `name`, `viscosity` (rows of `temperature_c` and `cst`, from cold to hot), `density_kg_m3` (default 860) and `specific_heat_j_kg_k` (default 2000) |
| `shop` (optional) | `temperature_c`, at which sizes are measured (default 20), `shaft_growth_um_m_k` and `sleeve_growth_um_m_k` (0 to 100), and the whole numbers `tolerance_um` (at least 1), `wear_um` (default 0) and `maker_um` (optional, the maker's cold clearance, which only `bore` uses) |

With a `shop`, as in [examples/stainless.json](examples/stainless.json), the diameter and the
clearances that you give and read are cold, in every command and for the 2% limit. Each duty runs at
its own warm clearance, which is the first row of its figures:

    warm = cold + diameter in meters x (sleeve growth - shaft growth) x (oil temperature - shop temperature)

A *fit* starts at a clearance of the sweep, may be cut looser by the tolerance, and then wears. It may
not end beyond the sweep. `bore` judges it at the sweep's clearances, at each fit's loosest new and worn
clearance, and at every multiple of a *fine step*. That's the diameter in millimeters over 20, rounded
down, in micrometers, and at least 1. **Nothing between fine steps is checked.** A fit is acceptable if
all of those are, from its start to its worn end, and the choice is the one with the most room to spare
at its worst clearance. The renewal limit is the loosest of them that's reached from there without
meeting a rejected one. Fine steps are tried only where they could change the answer, so when no fit is
acceptable, the table may leave most of them out.

With `maker_um`, a fit also starts at that clearance, which is tried too, and `bore` refuses the job if
that fit starts below the sweep or ends beyond it. It's preferred to all the others, with the oil that
has the most room over it. If no oil is acceptable over it, the best other fit is given, with each
oil's tightest rejected clearance in the maker's:

    The maker's clearance is 150 um, but no listed oil is acceptable over its fit.
      VG 32 at 230 um: the film is too thin (slow roll)
      VG 46 at 150 um: the oil is too hot (full load)
      VG 68 at 150 um: the oil is too hot (full load)

Those are the *usual* fits. Only if none of them is acceptable, a *fallback* may start at a usual fit's
loosest new or worn clearance, so long as it ends inside the sweep.

If the sleeve grows more than the shaft, and the fit's start would be under 1 um at -40 C, a last line
gives the lowest whole degree at which it's at least 1 um. That doesn't change the choice, and **a cold
start isn't otherwise judged.**

    Below 17 C the shaft may seize.

## What it leaves out
The shaft is rigid and straight in its sleeve, the load is steady, and the film has one temperature,
so its hottest spot will be hotter than reported. Heat comes only from friction, and leaves only in
the oil. It doesn't check for oil whirl, which can shake a lightly loaded shaft at any speed
though its film is thick and acceptable, or that the lining can bear the peak pressure. Starting and stopping rub whatever the clearance. With a `shop`, the
shaft and the sleeve both take the oil's temperature and grow freely, so a shaft that warms faster than
its housing will be tighter for a while than is shown.

A duty is judged at the first temperature at which its warming oil sheds its heat. With a light load
near the only groove, slightly hotter oil may let the shaft be caught on the groove and run far hotter.
How near that is isn't judged, so **the choice itself can be a bearing that only just settles.** For
[examples/belt.json](examples/belt.json), `choose` picks 280 um. That runs at 46.4 C, but at 82 C if the
supply is half a degree warmer.

A job whose gap closes as it warms can take minutes, with no sign of progress.

With the load on the only groove, "no steady balance was found" can cover most of a sweep.

## What's proved, and what isn't
The proofs are about the computed figures, in runs that finish. They don't show that the figures
match a real bearing, that every duty which could run gets figures, or that the program never crashes.

**They cover only the clearances that were tried.** Between two of those, the film can be thinner than
is said, or too thin, as it sometimes is with the load near a groove. That's between fine steps for
`bore`, and between the sweep's steps for `choose`. A smaller `step` narrows the gaps.

Below, *acceptable* means that every duty has figures, with a film that meets the roughness limit and
a temperature that meets the heat limit.

Proved of `choose`:
- It runs every listed oil at every clearance of the sweep, once and in every duty, and nothing else.
- If anything that was tried is acceptable, there's a choice. The choice is acceptable, and so is its
  range, which stops only at a rejected clearance or the sweep's end.
- Nothing acceptable has more room to spare than the choice. A tie goes to the first oil, then the
  tightest clearance.

Proved of `bore`:
- It considers just the usual fits and the fallbacks. It runs every listed oil in every duty, at the
  sweep's clearances and at each usual fit's start, loosest new and worn clearance. All else that it runs
  is a fine step, or a fallback's own clearance once every usual fit is rejected.
- It refuses a job whose maker's fit isn't inside the sweep.
- A fit is given unless each one, with each oil, has a clearance that was run and rejected. A rejected
  fit is never given, and a fallback is given only if every usual fit is rejected.
- If any oil is acceptable over the maker's fit, that fit is given, with the acceptable oil that has
  the most room to spare over it. Otherwise, or without `maker_um`, no acceptable fit of the same kind has
  more room than the one given, going by what was tried. A tie goes to the first oil, then the tightest fit.
- If the maker's fit is passed over, every oil was rejected somewhere in it, and was run at each of its
  fine steps before that.
- Every bore between the two sizes lies in the given fit, and no other size in whole micrometers does.
- The given oil was run at every fine step from the fit's start to the renewal limit. It's acceptable at
  those, and at all else that was tried there. The next looser fine step or tried clearance in the sweep,
  if there is one, is rejected.
- The fit's worst film and temperature are the worst that were found with that oil in that fit, in any duty.

Proved of each duty:
- No pressure in its film, nor the lowest in its figures, is below the cavitation pressure. The solver
  raises a lower one to it, and it's only tested that this hides no real suction.
- Its temperature is inside the oil's table, and its viscosity comes from the two rows around that
  temperature. The curve between those rows is only tested.
- Its film, friction, flow and pressures are those of one film, solved at that viscosity, at the warm
  clearance that its own temperature gives, and at its speed and supply. Laying out the grooves,
  solving the film, adding up its force and drag, and the angle that's shown are only tested.
- It's rejected as seized if its warm clearance is under 1 um at the supply's temperature, or at the
  start of the oil's table if it's fed colder than that. Without a `shop`, no duty is rejected as seized.

Proved of the report:
- The first lines of `choose` name the oil, clearance and range that were found. Those of `bore` name
  the oil, fit and renewal limit, and any maker's clearance, saying so if its fit is passed over. The
  first line of `solve` says "acceptable" just when its oil and clearance are.
- If the fit's start would close in the cold, as above, the last line of `bore` has the right degree.
- Rounding never makes the film thicker or the oil cooler, and never takes either, or the lowest
  pressure, across a limit that it meets.
- Once there's an answer, its report is all that's printed, and the exit code is 0 if it's acceptable
  and 1 if not, or 3 if writing failed. A job that's refused prints no report, and exits with 2.

Checked on every run, and it's proved that a duty which fails one of these has no figures:
- The film's force matches the load to 0.1%, plus a small allowance for the supply pressure and the
  film's stiffness. With next to no load, that allowance can be more than the load.
- The oil carries off the friction's heat, to 0.1% plus a thousandth of a degree.
- Oil leaves, and what leaves is within 0.1% of what's fed.
- The warm clearance is at least 1 um. At that clearance, the Taylor number is at most 41.3, and the
  film is at least a thousandth of the radial clearance.

Only tested:
- That the figures are right. Load, friction and flow are within 3% of Raimondi and Boyd's handbook
  table, and force and flow within 4% of a separate plain solver. The flow from a small hole comes
  out a few percent low, and more with the shaft almost touching. A film that's thinnest at a
  groove can come out about 5% too thick, and over 10% with the shaft almost touching.
- Which place the shaft rests at, if several would carry the load, and which temperature the oil
  settles at. They're compared with a slow, plain lift-off and warm-up. With a light load near a
  groove, the place that's found is now and then not the thinnest. The warm-up's steps are sized by how
  fast cooling usually improves, so it could miss a balance where the flow briefly leaps.
- That a duty which could run steadily gets figures, and that a rejected one gets the right reason.
  A few do end with "no steady balance was found", most often with the load on the only groove.
  Whether a closing gap settles or seizes is compared with a plain warm-up in small steps.
- The default sweep, and how room to spare is measured, for a clearance or for a fit.
- That the fine steps which `bore` leaves untried couldn't change its answer. It's compared with a plain
  search that tries them all.
- That `maker_um` changes nothing in `solve` and `choose`.
- That the sizes, film, temperature and other figures in a report are the ones that were worked out,
  rounded as above. That includes the worst film and temperature of `bore`, and each oil's line about
  the maker's fit.
- Reading the command line and the job, which reason a refusal gives, and the rest of the report.
