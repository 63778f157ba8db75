#!/bin/sh
# Reports of `choose` for whole sweeps.
. "$(dirname "$0")/helpers.sh"

# README.md's example.
start_from pump
run 0 choose job.json
expect_line out '^Choose VG 68 with a clearance of 230 um\.$'
expect_line out '^Acceptable clearances with that oil: 140 to 300 um\.$'
expect_line out '^VG 32  110 to 200      acceptable$'

# This job gives no clearances, so it gets the default sweep.
start_from small
run 0 choose job.json
expect_report <<'END'
Choose VG 68 with a clearance of 115 um.
Acceptable clearances with that oil: 70 to 150 um.
Nothing looser was tried.
Every duty needs a film of at least 4.80 um, and oil of at most 70 C.

                        idle    run
thinnest film (um)      9.14  20.80
  found at (deg)          32     48
eccentricity ratio     0.841  0.638
oil temperature (C)     41.8   55.1
viscosity (cSt)         62.6   34.7
friction (W)            7.64    256
friction torque (N m)  0.243  0.842
oil flow (L/min)       0.156  0.591
peak pressure (kPa)     4632   5305
lowest pressure (kPa)      0      0

oil    clearance (um)  verdict
VG 32  25              the oil would run hotter than its table goes (run)
VG 32  30 to 50        the oil is too hot (run)
VG 32  55 to 135       acceptable
VG 32  140 to 150      the film is too thin (idle)
VG 68  25 to 35        the oil would run hotter than its table goes (run)
VG 68  40 to 65        the oil is too hot (run)
VG 68  70 to 150       acceptable
END

# Of two oils that are alike, the first is chosen. The sweep's last step is a short one.
start_from small
edit_job 's/VG 32/Drum 68/; s/"cst": 32/"cst": 68/; s/"cst": 5.4/"cst": 8.7/'
set_sweep 80 125 20
run 0 choose job.json
expect_report <<'END'
Choose Drum 68 with a clearance of 120 um.
Acceptable clearances with that oil: 80 to 125 um.
Nothing tighter was tried.
Nothing looser was tried.
Every duty needs a film of at least 4.80 um, and oil of at most 70 C.

                        idle    run
thinnest film (um)      9.01  21.08
  found at (deg)          32     47
eccentricity ratio     0.850  0.649
oil temperature (C)     41.6   54.2
viscosity (cSt)         63.1   36.0
friction (W)            7.62    258
friction torque (N m)  0.242  0.849
oil flow (L/min)       0.173  0.635
peak pressure (kPa)     4732   5369
lowest pressure (kPa)      0      0

oil      clearance (um)  verdict
Drum 68  80 to 125       acceptable
VG 68    80 to 125       acceptable
END
