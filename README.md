# oilfilm

A machine rebuilder has to choose the gap between a shaft and its plain bearing, and the oil to run in
it. Too tight a bearing runs hot, and too loose a one lets the oil film get thin. This command finds the
clearance and the oil that keep the film thick and cool.

You describe the bearing, the oils that you have, and its *duties*, which are the loads and speeds that
it has to run at. For each duty the program solves the Reynolds equation for the film's pressure, moves
the shaft until that pressure carries the load, and warms the oil until its flow carries off the
friction's heat. An oil and a clearance are *acceptable* if every duty settles, with a film that's thick
enough for the surfaces' roughness and oil that's no hotter than your limit.

## Running it
Build the program, and ask it to choose for the example of a pump. That takes a few seconds.

    stet build -o tmp/oilfilm
    tmp/oilfilm choose examples/pump.json

It tries every listed oil over a *sweep* of clearances. Of those that are acceptable, it picks the one
with the most *room to spare*, which is the one that stays farthest from its nearer limit.

    Choose VG 68 with a clearance of 230 um.
    Acceptable clearances with that oil: 140 to 300 um.
    Nothing looser was tried.
    Every duty needs a film of at least 4.80 um, and oil of at most 75 C.

                           slow roll  full load
    thinnest film (um)          8.08      31.64
      found at (deg)              21         53
    eccentricity ratio         0.930      0.725
    oil temperature (C)         46.5       62.4
    viscosity (cSt)             50.1       26.3
    friction (W)                19.1       1805
    friction torque (N m)       1.22       5.74
    oil flow (L/min)           0.455       3.57
    peak pressure (kPa)         7258       7250
    lowest pressure (kPa)          0          0

    oil    clearance (um)  verdict
    VG 32  60 to 100       the oil is too hot (full load)
    VG 32  110 to 200      acceptable
    VG 32  210 to 300      the film is too thin (slow roll)
    VG 46  60              the oil would run hotter than its table goes (full load)
    VG 46  70 to 120       the oil is too hot (full load)
    VG 46  130 to 300      acceptable
    VG 68  60 to 70        the oil would run hotter than its table goes (full load)
    VG 68  80 to 130       the oil is too hot (full load)
    VG 68  140 to 300      acceptable

There are two other commands. `solve` judges just one oil and clearance, and shows the same figures.
`bore` gives the size to cut in a cold shop, and has [a section of its own](#the-size-to-bore).

    tmp/oilfilm solve examples/pump.json --oil 'VG 46' --clearance 140

Any command reads its job from standard input if the file's name is `-`. The exit code is 0 for an
acceptable answer, 1 for none, 2 for a mistake in the command or the job, and 3 if the report couldn't
be written.

## The job file
Start from [examples/pump.json](examples/pump.json). **A clearance is the bore less the shaft's
diameter. It's measured warm, unless the job has a `shop`.** It may be at most 2% of the diameter.
Angles start at the bottom and grow the way that the shaft turns at a positive speed. They stay the same
for a duty in reverse. Pressures are above the air's.

| Part | Fields |
|-|-|
| `bearing` | `diameter_mm`, `length_mm`, the roughnesses `shaft_ra_um` and `sleeve_ra_um`, and `grooves` |
| each groove | `center_deg`, `arc_deg` and `length_mm` (along the shaft). It's halfway along the bearing, and fed with oil. An arc of 360 goes all around, and a hole is a small groove |
| `supply` | `pressure_kpa`, `temperature_c`, and `cavitation_kpa`, at which the oil breaks up. That's usually 0, and may be as low as -101.325 |
| `limits` | `max_temperature_c`, and `roughness_factor` (default 4). The film must be at least that factor times the two roughnesses together |
| `clearances_um` (optional) | The sweep's `from`, `to` and `step`. The default is about 0.5 to 3 thousandths of the diameter |
| each of `duties` | `name`, `load_n`, `speed_rpm` (negative for reverse), and `load_deg` (default 0, straight down) |
| each of `oils` | `name`, `viscosity` (rows of `temperature_c` and `cst`, from cold to hot), `density_kg_m3` (default 860) and `specific_heat_j_kg_k` (default 2000) |
| `shop` (optional) | `temperature_c`, at which sizes are measured (default 20), `shaft_growth_um_m_k` and `sleeve_growth_um_m_k` (0 to 100), and the whole numbers `tolerance_um` (at least 1), `wear_um` (default 0) and `maker_um` (optional, the maker's cold clearance, which only `bore` uses) |

With a `shop`, the diameter and the clearances that you give and read are cold, in every command and
for the 2% limit. Each duty runs at its own warm clearance, which is the first row of its figures:

    warm = cold + diameter in meters x (sleeve growth - shaft growth) x (oil temperature - shop temperature)

## The size to bore
A bore can't be cut to an exact size, and it wears. So `bore` judges a whole range of clearances, which
is called a *fit*. A fit has a start, a loosest new clearance that's larger by the shop's tolerance, and
a worn clearance that's larger again by the wear. It has to lie inside the sweep.

    tmp/oilfilm bore examples/stainless.json

That job has a tolerance of 30 um and allows 60 um of wear. The fit that it's given starts at 200 um:

    Bore to between 100.200 and 100.230 mm at 20 C, and use VG 68.
    That is a cold clearance of 200 to 230 um.
    From new to 290 um, the film is at least 7.3 um and the oil at most 70 C.
    Renew the bearing before it wears past 300 um.
    Nothing looser was tried.

### Which fit is given
The *usual* fits start at the sweep's clearances. Of those that are acceptable with some oil, you're
given the one with the most room to spare at its worst clearance.

If the machine's manual gives a clearance, put it in the shop as `maker_um`, as
[examples/bronze.json](examples/bronze.json) does. One more usual fit then starts there, and `bore` refuses
the job if that fit isn't inside the sweep. The maker's fit is preferred to all the others, with the oil
that has the most room over it. If no oil is acceptable over it, you're given the best other fit, and the
report names each oil's tightest rejected clearance in the maker's:

    The maker's clearance is 150 um, but no listed oil is acceptable over its fit.
      VG 32 at 230 um: the film is too thin (slow roll)
      VG 46 at 150 um: the oil is too hot (full load)
      VG 68 at 150 um: the oil is too hot (full load)

A sweep with long steps may have no usual fit that's acceptable. Only then does `bore` turn to the
*fallbacks*, which are fits that start at a usual fit's loosest new or worn clearance.

### Where a fit is checked
A fit is checked at the sweep's clearances, and at each fit's start, loosest new and worn clearance.
A film can be thinnest between those, so it's also checked at every multiple of a *fine step*. In
micrometers, that step is the diameter in millimeters over 20, rounded down, and at least 1. So it's
5 um for a shaft of 100 mm. **Nothing between fine steps is checked.**

A fit is acceptable if all of those clearances are, from its start to its worn end. The renewal limit is
the loosest of them that's reached from there without meeting a rejected one. Fine steps are tried only
where they could change the answer, so when no fit is acceptable, the report's table may leave most of
them out.

### In the cold
If the sleeve grows more than the shaft, the gap closes as the machine cools. If the fit's start would
be under 1 um at -40 C, a last line gives the lowest whole degree at which it's at least 1 um. That
doesn't change the choice, and **a cold start isn't otherwise judged.**

    Below 17 C the shaft may seize.

## Its limits
**Only the clearances that were tried are judged.** Between two of those, the film can be thinner than
is said, or too thin, as it sometimes is with the load near a groove. That's between fine steps for
`bore`, and between the sweep's steps for `choose`. A smaller `step` narrows the gaps.

**The choice itself can be a bearing that only just settles.** A duty is judged at the first temperature
at which its warming oil sheds its heat. With a light load near the only groove, slightly hotter oil may
let the shaft be caught on the groove and run far hotter, and how near that is isn't judged. For
[examples/belt.json](examples/belt.json), `choose` picks 280 um. That runs at 46.4 C, but at 82 C if the
supply is half a degree warmer.

The model also leaves some things out:
- The shaft is taken to be rigid and straight in its sleeve, and the load to be steady. Starting and
  stopping rub whatever the clearance.
- The film has one temperature, so its hottest spot will be hotter than reported. Heat comes only from
  friction, and leaves only in the oil.
- It doesn't check for oil whirl, which can shake a lightly loaded shaft at any speed though its film is
  thick and acceptable. Nor does it check that the lining can bear the peak pressure.
- With a `shop`, the shaft and the sleeve both take the oil's temperature and grow freely. So a shaft
  that warms faster than its housing will be tighter for a while than is shown.

A job whose gap closes as it warms can take minutes, with no sign of progress.

With the load on the only groove, "no steady balance was found" can cover most of a sweep.

## What's proved, and what's only tested
What's *proved* holds for every job, in any run that finishes. What's *only tested* has been tried on
chosen and random cases. The proofs are about the computed figures, at the clearances that were tried.
They don't show that the figures match a real bearing, that every duty which could run gets figures, or
that the program never crashes.

### Could I be offered something that's too thin or too hot?
It's proved that the choice of `choose` is a listed oil that's acceptable in every duty, and that so is
all that was tried in its range. The range stops only at a rejected clearance or the sweep's end.

It's proved that `bore` never gives a rejected fit. Its oil was run at every fine step from the fit's
start to the renewal limit, and is acceptable at those and at all else that was tried there. The next
looser fine step or tried clearance in the sweep, if there is one, is rejected. Every bore between the
two sizes lies in that fit, and no other size in whole micrometers does.

### Could it miss a better answer?
It's proved that `choose` runs every listed oil at every clearance of the sweep, once and in every duty,
and nothing else. If any of that is acceptable there's a choice, and nothing acceptable has more room to
spare. A tie goes to the first oil, and then to the tightest clearance.

These things are proved of `bore`:
- It considers just the usual fits and the fallbacks. It runs every listed oil in every duty, at the
  sweep's clearances and at each usual fit's start, loosest new and worn clearance. All else that it runs
  is a fine step, or a fallback's own clearance once every usual fit is rejected.
- You're given a fit unless each one, with each oil, has a clearance that was run and rejected. You're
  given a fallback only if every usual fit is rejected.
- If any oil is acceptable over the maker's fit, you're given that fit, with the acceptable oil that has
  the most room over it. If it's passed over, every oil was rejected somewhere in it, and was run at each
  of its fine steps before that. A job whose maker's fit isn't inside the sweep is refused.
- When you aren't given a maker's fit, no acceptable fit of the same kind as yours, usual or fallback,
  has more room, going by what was tried. A tie goes to the first oil, and then to the tightest fit.

It's only tested that the fine steps which `bore` leaves untried couldn't change its answer, by comparing
it with a plain search that tries them all. The default sweep and the measure of room to spare are only
tested too, as is the rule that `maker_um` changes nothing in `solve` and `choose`.

### Would the shaft really float as shown?
It's proved that a duty's film, friction, flow and pressures are those of one film. That's solved at the
duty's speed and supply, and at the viscosity and warm clearance that its own temperature gives. The
program also checks these things on every run, and it's proved that a duty which fails one has no figures:
- The film's force matches the load to 0.1%, plus a small allowance for the supply pressure and the
  film's stiffness. With next to no load, that allowance can be more than the load.
- The oil carries off the friction's heat, to 0.1% plus a thousandth of a degree.
- Oil leaves, and what leaves is within 0.1% of what's fed.
- The warm clearance is at least 1 um. At that clearance, the Taylor number is at most 41.3, and the
  film is at least a thousandth of the radial clearance.

Laying out the grooves, solving the film, adding up its force and drag, and the angle that's shown are
only tested. Load, friction and flow are within 3% of Raimondi and Boyd's handbook table, and force and
flow are within 4% of a separate plain solver. The flow from a small hole comes out a few percent low,
and more with the shaft almost touching. A film that's thinnest at a groove can come out about 5% too
thick, and over 10% with the shaft almost touching.

Where the shaft rests, if several places would carry the load, and which temperature the oil settles at,
are only tested, against a slow, plain lift-off and warm-up. With a light load near a groove, the place
that's found is now and then not the thinnest. The warm-up's steps are sized by how fast cooling usually
improves, so it could miss a balance where the flow briefly leaps.

### Does it keep to my cavitation pressure and my oil's table?
It's proved that no pressure in a film, nor the lowest in its figures, is below the cavitation pressure.
The solver raises a lower one to it, and it's only tested that this hides no real suction.

It's proved that a duty's temperature is inside the oil's table, and that its viscosity comes from the
two rows around that temperature. The curve between those rows is only tested.

### Can I trust a rejection?
It's proved that a duty is rejected as seized if its warm clearance is under 1 um at the supply's
temperature, or at the start of the oil's table if it's fed colder than that. Without a `shop`, no duty
is rejected as seized.

It's only tested that a duty which could run steadily gets figures, and that a rejected one gets the
right reason. Some do end with "no steady balance was found", most often with the load on the only groove.
Whether a closing gap settles or seizes is compared with a plain warm-up in small steps.

### Does the report say what was found?
These things are proved:
- The first lines of `choose` name the oil, clearance and range that were found. Those of `bore` name
  the oil, fit and renewal limit, and any maker's clearance, saying so if its fit is passed over. The
  first line of `solve` says "acceptable" just when its oil and clearance are.
- The worst film and temperature that are worked out for a fit are the worst that were found with that
  oil in that fit, in any duty.
- If the fit's start would close in the cold, the last line of `bore` has the right degree.
- Rounding never makes the film thicker or the oil cooler, and never takes either, or the lowest
  pressure, across a limit that it meets.
- Once there's an answer, its report is all that's printed, and the exit code is 0 if it's acceptable
  and 1 if not, or 3 if writing failed. A job that's refused prints no report, and exits with 2.

It's only tested that the sizes, film, temperature and other figures that are printed are the ones that
were worked out, rounded in that way. That includes the worst film and temperature of `bore`, and each
oil's line about the maker's fit. Reading the command line and the job, which reason a refusal gives,
and the rest of the report are only tested too.

## Working on it
`stet prove --thorough` checks the proofs, and `stet test --thorough --scripts` runs the tests.
[NOTES.md](NOTES.md) has the rules that must always hold, and the smaller ones that this page leaves out.

Each file in src/ begins by saying what it's for. One duty is solved by `running`, which builds on `shaft`
and `film`. The search of `choose` is in `choice`. That of `bore` is in `boring`, which takes its fits
from `plans`, keeps what it has tried in `surveys`, asks `ranking` which fit leads, and leaves the
report's figures to `findings`. Tests get their jobs from src/samples.tests, and scripts from test/helpers.sh.
