# Notes

## Rules that must always hold
1. The film's pressure is never below the cavitation pressure that I stated.
2. I'm never offered a choice whose film is too thin for the roughness, or too hot, in any duty.
3. I'm only offered oils that I listed.
4. An oil's viscosity is never guessed beyond the ends of its table.
5. The figures that I'm shown are for a shaft that really floats there: the pressure carries the
   load, the oil carries off the heat, and as much oil leaves as is fed. With a `shop`, they balance
   at the warm clearance that the duty's own temperature gives.
6. A duty is judged at the first temperature at which its warming oil sheds its heat, however far the
   table goes beyond that.
7. Every clearance that was tried inside an acceptable range is acceptable, and if anything that was
   tried is acceptable, I'm told.
8. Every bore between the sizes that I'm given lies in the judged fit. From its start to the renewal
   limit, every fine step and all else that was tried is acceptable in every duty.
9. If any fit is acceptable, I'm given one, with exit code 0. If no oil is acceptable over the maker's
   fit, that's the best other fit, and I'm told why it isn't the maker's.
10. The sizes, figures and renewal limit that I'm given all belong to one fit and one oil.

## Other rules
These are the ones that neither SPEC.md nor README.md gives.

### The job
- A job is refused for an unknown field, two oils of one name, a shaft at rest, a groove as long as
  the bearing, or a number far outside any real machine's range.
- A bearing needs at least one groove or hole. One that only dips in a bath, or is oiled by a ring,
  can be approximated by a groove at no pressure. With a cavitation pressure below 0, such a bearing
  often draws in more at its ends than it loses, and is rejected as hotter than its table goes.
- Both ends of a sweep are tried, even if the last step is a short one.
- Every command refuses a `maker_um` that isn't a whole number from 1 to 1,000,000.
- Only `bore` refuses a job that has no `shop`, or no room for a fit. Those refusals, and the 2% limit
  on the sweep, come before its refusal of a maker's fit that's outside the sweep.

### The film
- Where several places would carry the load, the shaft takes the first that it reaches as it lifts
  off the wall, from where its load presses it. Only that place is judged, though a jolt or another
  duty might put a lightly loaded shaft over a groove, on a far thinner film.
- The thinnest film is measured to the bore, even where it falls on a groove.
- A broken film drags as a whole one would, and a groove doesn't drag.
- A strong supply can drive a slow shaft round when it's near the wall. Its friction is then negative.
- A film below the air's pressure draws oil back in at the ends. The flow that's reported, and that
  cools, is what leaves less what's drawn back.

### The oil's temperature
- Viscosity between rows follows the ASTM D341 chart. Density and specific heat don't change with heat.
- Oil may be fed colder than its table. A duty is rejected if its oil would settle outside the table.
- Leaving out the housing's cooling errs on the hot side, most of all for a slow bearing with little
  flow. Leaving out the supply's heat errs on the cool side, by up to 0.6 C for each 1,000 kPa.
- The oil is warmed in steps that shrink as its heat nears a balance, down to about 0.1 C. It may pass
  a stretch of cooling that's shorter than that, and balances within 0.5 C aren't told apart. Where the
  shaft finds no rest, the oil goes on warming, in steps of 2 C plus a twentieth of its rise.
- A gap that closes is also warmed in steps that take at most an eighth of the gap, and less as the
  heat nears a balance.

### Verdicts
- Room to spare is judged in the worst duty, by the film needed over the film found, and by the
  temperature rise over the rise allowed.
- The default roughness factor never asks for less than the usual 3 times the combined RMS roughness.
- A film under a thousandth of the radial clearance "can't carry the load", and one whose Taylor number
  is over 41.3 "would be turbulent". If the oil that leaves doesn't match what's fed, "no steady balance
  was found".
- The shaft also "would seize" if its warm clearance falls under 1 um before the oil settles or its table
  ends. Seizing comes before any other reason. It's the reason for a gap that closes before the table
  begins, though oil that's fed colder than its table might settle first.
- The figures and the turbulence check use the warm clearance unrounded, and the 2% limit doesn't apply to it.

### Fits
- Fine steps start no fits, and `choose` doesn't try them.
- What's tried for the maker's fit also counts for any other fit that covers it, and for the renewal limit.
- Once no usual fit is acceptable, the fallbacks' own clearances count for every fit that covers them,
  the maker's too, and for the renewal limit.

### The report
- A duty's film is rounded down to a hundredth, and its oil up to a tenth. A fit's are rounded to a tenth
  and a whole degree. If rounding would take one of them, or the lowest pressure, past a limit that it
  meets, the limit is shown in its place. The warm clearance is shown to the nearest tenth.
- Bores are rounded into the fit, to 0.001 mm, and an exact size isn't moved. So a tolerance of 1 um
  may leave just one size.
- If the maker's fit is passed over, the oils' lines are in the listed order, and word each verdict as
  the table does.
- If no fit is acceptable, the report doesn't mention the maker's clearance. Its table has the sweep and
  the usual fits' own clearances, and beyond those only what was tried to rule a fit out.
