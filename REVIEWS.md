# Reviews

## 2027-01-09, after "Start the fit at the maker's clearance"
**No bug was found.** The gaps at the end could hurt a user, and are for the owner to decide.

### What was tried
- `maker_um` at and just past each end of the sweep and of its range, null, repeated and of the wrong
  type, and with the default sweep, tied oils, a tolerance of 1, and the largest tolerance and wear.
- 60 random `bore` jobs, against answers worked out separately from `solve`. All agreed: 26 got the
  maker's fit, 9 another and 25 none. The 35 reports with a fit matched to the letter.
- 118 random bearings that were mirrored, turned, and given each groove twice. No verdict changed,
  and no film or temperature by more than about 2%.
- 600 ordinary and about 350 extreme jobs through `solve`, with no panic. Seven of the extreme ones
  were stopped after a minute, such as an unloaded bearing 19 m long with no supply pressure.
- 25 duties against a build with 12 times the cells. The program's film was at most 4% thicker.
- Names that are empty, not ASCII or hold control characters. A job that's cut short, doubled, deeply
  nested, linked or piped, a report piped back in, and output to a full disk.

### For the owner to decide
"Stainless" and "pump" are the jobs in examples/. Worst first.

1. **A rejected maker's fit is replaced without a warning** (the open question in NOTES.md). Stainless
   with a `maker_um` of 150 gets 200 to 230 um and exit code 0, though 160 to 190 um is acceptable.
   Nothing says that the oil is too hot at 150, and the fit is the loosest, which the ticket set out to
   avoid. Should it say why, or give the nearest fit?
2. **`bore` can tell you to cut a size that `solve` rejects,** since only some clearances are tried.
   Take stainless with just VG 46, a sweep of 135 to 300 by 30, a `maker_um` of 135, and one duty of
   25,000 N at 1,500 rpm and a `load_deg` of 55. `bore` gives 135 to 165 um, and says "From new to
   225 um, the film is at least 4.8 um". But from 146 to 161 um the film is under that limit, and
   `solve` rejects 150 um with 4.76. With the load near a groove, the film is thinnest inside the fit.
   The ticket and NOTES.md allow this, but the report reads as a promise about the whole fit.
3. **Whirl and peak pressure get no warning in a report.** Pump with one duty of 50 N at 6,000 rpm is
   told to use 300 um, at an eccentricity of 0.005, where whirl is likely. With one of 150,000 N at
   3,000 rpm, roughnesses of 0.2 and 0.4 and a limit of 100 C, VG 68 at 200 um is acceptable at 117 MPa.
4. **Near a groove, the film's error is on the unsafe side.** Pump with one duty of 20,000 N at
   1,500 rpm and a `load_deg` of 80 passes with VG 46 at 200 um, on 4.84 um against a limit of 4.80.
   The finer cells give 4.74, and reject it.
5. **A gap that closes can take minutes, with no sign of progress.** Take stainless with the default
   sweep, a tolerance of 25, wear of 38, and a third groove of 360 degrees by 10 mm. On four cores,
   `bore` takes 18 s with a sleeve growth of 17, 74 s with 10.5, and 170 s with 0. It isn't counted as
   a bug, because NOTES.md asks for a closing gap to be warmed in small steps.
6. **"No listed oil is acceptable" may only mean that the step is coarse.** Stainless with a sweep of
   120 to 260 by 60, a tolerance of 40 and wear of 50 is told that there's no "whole fit of 90 um",
   above a table in which VG 46 is acceptable from 160 to 260. A `maker_um` of 160 gets that fit.
7. **A bath-fed bearing can be rejected for a misleading reason.** Pump with no supply pressure runs
   at 67 C with VG 46 at 200 um. With a `cavitation_kpa` of -50, even its slow roll "would run hotter
   than its table goes", which sends the user looking for a longer table.

## 2027-01-09, a second review, where the first didn't look
**One bug was found.** It rejects a good choice. Nothing was found that passes a bad one, beyond the gaps above.

### Bug: a bearing that settles at 49 C is rejected as too hot, unless its oil's table is cut short
A belt pulls the shaft up, near the only groove. Run `solve job.json --oil 'VG 46' --clearance 200` on this:

    {"bearing": {"diameter_mm": 100, "length_mm": 150, "shaft_ra_um": 0.4, "sleeve_ra_um": 0.8,
                 "grooves": [{"center_deg": 180, "arc_deg": 20, "length_mm": 110}]},
     "supply": {"pressure_kpa": 200, "temperature_c": 45, "cavitation_kpa": 0},
     "limits": {"max_temperature_c": 75},
     "clearances_um": {"from": 180, "to": 300, "step": 10},
     "duties": [{"name": "belt", "load_n": 1400, "speed_rpm": 300, "load_deg": 165}],
     "oils": [{"name": "VG 46", "density_kg_m3": 870,
               "viscosity": [{"temperature_c": 40, "cst": 46}, {"temperature_c": 100, "cst": 6.8}]}]}

**The right answer** is "acceptable", at 49.0 C on a film of 96.6 um. The oil is fed at 45 C and sheds all of
its heat at 49, so it warms no further. A separate solver finds that balance too, and so does a build that
warms the oil in steps of about half a degree. README.md holds the settled temperature to such a warm-up.

**The program** says "rejected" and "the oil is too hot", at 90.8 C on 19.78 um, and exits with 1. That's a
second balance, which the oil never reaches. `choose` says "No listed oil is acceptable", though 180 to 270 um is.

It also contradicts itself:
- Replace the row for 100 C by one of 14.9 cSt at 70 C, on the same curve, and it gives the right answer.
  Keep both rows, and it's rejected again. So a row far above the running temperature decides the verdict.
- With a `shop` whose shaft grows by 11.7, a sleeve of 11.6 gets 49.0 C and one of 11.7 gets 90.8 C.

It's rare: I saw it in 3 of about 3,800 jobs that were aimed at a groove, each with a light load near the only one.

### What was tried
- 389 acceptable random bearings, with ten layouts of grooves, against a separately written solver on finer
  cells. Friction agreed within 2% and flow within about 8%. The film agreed within 5%, but for one that
  was 6.5% too thick.
- 687 random `choose` jobs, looking for holes in a range. There was no panic, and none took over 11 s.
- 2,261 jobs with the load near a groove, against a build that warms the oil in small steps. Then 1,500
  with a belt load on a top groove, against that build if rejected, and one with short strides if not.
- 4,262 jobs against the build that lifts the shaft in short strides. Where both gave figures, their films
  were within 8%. In 32 only the program gave any, so those weren't compared.
- No load, a jacking pocket, a pinhole, eight grooves, a groove given as two halves, and a sweep of 2,000
  clearances (70 s). Jobs with a byte-order mark, CRLF, UTF-16 or Latin-1, and mistakes on the command line.

### For the owner to decide
1. **`bore` can give a fit that has no room when cold.** Only the warm gap is judged. Take stainless with growths
   of 11.7 (shaft) and 23 (sleeve), a supply at 80 C, a limit of 100 C, a sweep of 5 to 100 by 5, a tolerance
   of 10, wear of 20, and one duty of 8,000 N at 200 rpm. It says to cut 5 to 15 um, with no warning. At 20 C,
   5 um leaves a film of at most 2.5 um, where 4.8 is needed, and below 15 C the sleeve grips the shaft.
2. **"No steady balance was found" can cover most of a sweep.** README.md says that "a few" duties end so.
   Take pump with one groove at 180 degrees, 30 degrees by 60 mm, a supply of 200 kPa, and one duty of 400 N
   at 100 rpm and a `load_deg` of 180. VG 68 gets that reason from 120 to 280 um, with no hint that the groove
   is in the wrong place. At 150 um, the separate solver finds a balance at 46 C on 58 um, though a shaft
   that starts from the wall may not reach it.
