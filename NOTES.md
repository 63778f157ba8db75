# Notes

## Open questions
- **Should a bearing that only just settles be offered?** Rule 12 accepts it. With the ticket's belt load
  and VG 46, `choose` picks 280 um, where the oil settles at 46.4 C. But from 46.8 C the shaft would be
  caught on its groove and run far hotter, as it does at 290 um. Room to spare doesn't count that margin.

## Rules that must always hold
1. The film's pressure is never below the cavitation pressure that I stated.
2. I'm never offered a choice whose film is too thin for the roughness, or too hot, in any duty.
3. I'm only offered oils that I listed.
4. An oil's viscosity is never guessed beyond the ends of its table.
5. The figures that I'm shown are for a shaft that really floats there: the pressure carries the
   load, the oil carries off the heat, and as much oil leaves as is fed. With a `shop`, they balance
   at the warm clearance that the duty's own temperature gives.
6. Every clearance that was tried inside an acceptable range is acceptable, and if anything that was
   tried is acceptable, I'm told.
7. Every bore between the sizes that I'm given lies in the judged fit, and everything that was tried
   from its start to the renewal limit is acceptable in every duty.
8. If any fit is acceptable, I'm given one.
9. The sizes, figures and renewal limit that I'm given all belong to one fit and one oil.
10. A job without `maker_um` gets the answer that it would if there were no such field.
11. Every fine step from my fit's start to its renewal limit is acceptable in every duty.
12. A duty is judged at the first temperature at which its warming oil sheds its heat, however far the
    table goes beyond that.
13. If no oil is acceptable over the maker's fit, I'm given the best other fit, with exit code 0. If my
    fit isn't the maker's, I'm told why.

## Other rules
- The film's thickness and the oil's temperature are both limits, and the choice is the one with the
  most room to spare against whichever is nearer.
- Room to spare is judged in the worst duty, by the film needed over the film found, and by the
  temperature rise over the rise allowed. A tie goes to the oil listed first, then the tighter fit.
- The film has to be at least 4 times the sum of the two surfaces' Ra, unless the job sets another
  factor. That's never less than the usual 3 times their combined RMS roughness.
- All of the heat leaves in the oil, and none through the housing. That errs on the hot side, most of
  all for a slow bearing with little flow.
- Only friction makes heat. The supply's pressure would add up to 0.6 C for each 1,000 kPa, so a
  strong supply errs on the cool side.
- A bearing needs at least one groove or hole. One that only dips in a bath, or is oiled by a ring,
  can be approximated by a groove at no pressure. With a cavitation pressure below 0, such a bearing
  often draws in more at its ends than it loses, and is rejected as hotter than its table goes.
- Whirl isn't checked. A light load on a film that never breaks can whirl at any speed, and it shows
  as a thick film that's acceptable.
- Nothing is said of the clearances between those that were tried, even fine steps. Both ends of a sweep are tried.
- A duty is also rejected if its oil would settle outside the table, if its film would be turbulent
  (a Taylor number over 41.3), or if no steady balance is found. Oil may be fed colder than its table.
- Figures are only shown if oil leaves, and what leaves is within 0.1% of what's fed. Otherwise no
  steady balance was found.
- A film under a thousandth of the radial clearance counts as unable to carry the load.
- Where several places would carry the load, the shaft takes the first that it reaches as it lifts
  off the wall, from where its load presses it. Only that place is judged, though a jolt or another
  duty might put a lightly loaded shaft over a groove, on a far thinner film.
- Every duty's oil is warmed in steps that shrink as its heat nears a balance, down to about 0.1 C. It
  may pass a stretch of cooling that's shorter than that, and balances within 0.5 C aren't told apart.
  Where the shaft finds no rest, the oil goes on warming, in steps of 2 C plus a twentieth of its rise.
- The thinnest film is measured to the bore, even where it falls on a groove.
- Viscosity between rows follows the ASTM D341 chart. Density and specific heat don't change with heat.
- A broken film drags as a whole one would, and a groove doesn't drag.
- A strong supply can drive a slow shaft round when it's near the wall. Its friction is then negative.
- A film below the air's pressure draws oil back in at the ends. The flow that's reported, and that
  cools, is what leaves less what's drawn back.
- The film is shown rounded down, and the temperature rounded up. If rounding would take one of
  them, or the lowest pressure, past a limit that it meets, the limit is shown in its place.
- A job is refused for an unknown field, two oils of one name, a shaft at rest, a groove as long as
  the bearing, a clearance over 2% of the diameter, or a number far outside any real machine's range.

### With a `shop`
- The figures and the turbulence check use the warm clearance unrounded. It's shown to the nearest
  tenth, and the 2% limit doesn't apply to it.
- A gap that closes is also warmed in steps that take at most an eighth of the gap, and less as the
  heat nears a balance.
- The shaft would seize if the warm clearance is under 1 um at the supply's temperature, or falls
  under it before the oil settles or its table ends. That reason comes before any other.
- A gap that closes before the oil's table begins is also "the shaft would seize", though oil that's
  fed colder than its table might settle first.
- Only `bore` refuses a job that has no `shop`, or no room for a fit.
- Bores are rounded into the fit, to 0.001 mm, and an exact size isn't moved. So a tolerance of 1 um
  may leave just one size.
- A fit's film is shown rounded down to a tenth, and its oil up to a degree, but not past a limit.
- A fit is also judged at every multiple of the fine step, which is the diameter in millimeters over 20,
  rounded down, in micrometers, and at least 1. Those start no fits, and `choose` doesn't try them.
- Only if no usual fit is acceptable, a fit may also start at a usual fit's loosest new or worn clearance,
  if it ends inside the sweep. The maker's fit is one of the usual ones. Those fallbacks' own clearances
  then count for every fit that covers them, the maker's too, and for the renewal limit.
- If no fit is acceptable, the table has the sweep and the usual fits' own clearances. Beyond those, it
  has only what was tried to rule a fit out.
- Cold never changes the choice. If the sleeve grows more than the shaft, and the fit's start would be
  under 1 um at -40 C, a last line gives the lowest whole degree at which it's at least 1 um.

### With a `maker_um`
- The maker's fit is given whenever an oil is acceptable over it, however much more room the others have.
- What's tried for the maker's fit also counts for any other fit that covers it, and for the renewal limit.
- If another fit is given, each oil gets a line, in the listed order, with its tightest rejected clearance
  in the maker's fit, fine steps included, and the verdict as the table words it.
- If no fit is acceptable, the report doesn't mention the maker's clearance.
- Every command refuses a `maker_um` that isn't a whole number from 1 to 1,000,000. Only `bore` refuses
  one whose fit is outside the sweep, after its other refusals. That covers one over 2% of the diameter.
