# Reviews

## 2027-01-09, after "Start the fit at the maker's clearance"
**No bug was found.** The gaps at the end could hurt a user, and are for the owner to decide.

### What was tried
- `maker_um` at and just past each end of the sweep and of its range, null, repeated and of the wrong
  type, and with the default sweep, tied oils, a tolerance of 1, and the largest tolerance and wear.
- 60 random `bore` jobs, against answers worked out separately from `solve`. All agreed: 26 got the
  maker's fit, 9 another and 25 none. The 35 reports with a fit matched to the letter.
- 118 random bearings that were mirrored, turned, and given each groove twice. No verdict changed,
  and no film or temperature by more than about 2%.
- 600 ordinary and about 350 extreme jobs through `solve`, with no panic. Seven of the extreme ones
  were stopped after a minute, such as an unloaded bearing 19 m long with no supply pressure.
- 25 duties against a build with 12 times the cells. The program's film was at most 4% thicker.
- Names that are empty, not ASCII or hold control characters. A job that's cut short, doubled, deeply
  nested, linked or piped, a report piped back in, and output to a full disk.

### For the owner to decide
"Stainless" and "pump" are the jobs in examples/. Worst first.

1. **A rejected maker's fit is replaced without a warning** (the open question in NOTES.md). Stainless
   with a `maker_um` of 150 gets 200 to 230 um and exit code 0, though 160 to 190 um is acceptable.
   Nothing says that the oil is too hot at 150, and the fit is the loosest, which the ticket set out to
   avoid. Should it say why, or give the nearest fit?
2. **`bore` can tell you to cut a size that `solve` rejects,** since only some clearances are tried.
   Take stainless with just VG 46, a sweep of 135 to 300 by 30, a `maker_um` of 135, and one duty of
   25,000 N at 1,500 rpm and a `load_deg` of 55. `bore` gives 135 to 165 um, and says "From new to
   225 um, the film is at least 4.8 um". But from 146 to 161 um the film is under that limit, and
   `solve` rejects 150 um with 4.76. With the load near a groove, the film is thinnest inside the fit.
   The ticket and NOTES.md allow this, but the report reads as a promise about the whole fit.
3. **Whirl and peak pressure get no warning in a report.** Pump with one duty of 50 N at 6,000 rpm is
   told to use 300 um, at an eccentricity of 0.005, where whirl is likely. With one of 150,000 N at
   3,000 rpm, roughnesses of 0.2 and 0.4 and a limit of 100 C, VG 68 at 200 um is acceptable at 117 MPa.
4. **Near a groove, the film's error is on the unsafe side.** Pump with one duty of 20,000 N at
   1,500 rpm and a `load_deg` of 80 passes with VG 46 at 200 um, on 4.84 um against a limit of 4.80.
   The finer cells give 4.74, and reject it.
5. **A gap that closes can take minutes, with no sign of progress.** Take stainless with the default
   sweep, a tolerance of 25, wear of 38, and a third groove of 360 degrees by 10 mm. On four cores,
   `bore` takes 18 s with a sleeve growth of 17, 74 s with 10.5, and 170 s with 0. It isn't counted as
   a bug, because NOTES.md asks for a closing gap to be warmed in small steps.
6. **"No listed oil is acceptable" may only mean that the step is coarse.** Stainless with a sweep of
   120 to 260 by 60, a tolerance of 40 and wear of 50 is told that there's no "whole fit of 90 um",
   above a table in which VG 46 is acceptable from 160 to 260. A `maker_um` of 160 gets that fit.
7. **A bath-fed bearing can be rejected for a misleading reason.** Pump with no supply pressure runs
   at 67 C with VG 46 at 200 um. With a `cavitation_kpa` of -50, even its slow roll "would run hotter
   than its table goes", which sends the user looking for a longer table.
