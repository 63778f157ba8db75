#!/bin/sh
# Whole reports of `bore` in which a rejected clearance decides the answer.
. "$(dirname "$0")/helpers.sh"

## The maker's fit is passed over

# The only oil is too hot at its start.
start_from stainless
keep_only_oil 'VG 32'
set_sweep 140 220 40
set_part shop '{'"$stainless_in_iron"', "tolerance_um": 20, "maker_um": 140}'
run 0 bore job.json
expect_report <<'END'
Bore to between 100.180 and 100.200 mm at 20 C, and use VG 32.
That is a cold clearance of 180 to 200 um.
The maker's clearance is 140 um, but no listed oil is acceptable over its fit.
  VG 32 at 140 um: the oil is too hot (full load)
From new to 200 um, the film is at least 5.2 um and the oil at most 65 C.
Renew the bearing before it wears past 220 um.
Nothing looser was tried.
END

# One oil fails at the loose end of the maker's fit, and two at its start.
start_from stainless
edit_job 's/"wear_um": 60/&, "maker_um": 150/'
set_sweep 140 300 60
run 0 bore job.json
expect_report <<'END'
Bore to between 100.200 and 100.230 mm at 20 C, and use VG 68.
That is a cold clearance of 200 to 230 um.
The maker's clearance is 150 um, but no listed oil is acceptable over its fit.
  VG 32 at 230 um: the film is too thin (slow roll)
  VG 46 at 150 um: the oil is too hot (full load)
  VG 68 at 150 um: the oil is too hot (full load)
From new to 290 um, the film is at least 7.3 um and the oil at most 70 C.
Renew the bearing before it wears past 300 um.
Nothing looser was tried.
END

## A fine step is rejected

# With the load near a groove, the film is thinnest between two of the sweep's clearances.
start_from stainless
keep_only_oil 'VG 46'
set_part duties '[{"name": "full load", "load_n": 25050, "speed_rpm": 1500, "load_deg": 55}]'
set_sweep 135 300 30
set_part shop '{'"$stainless_in_iron"', "tolerance_um": 30, "wear_um": 60, "maker_um": 135}'
run 0 bore job.json
expect_report <<'END'
Bore to between 100.195 and 100.225 mm at 20 C, and use VG 46.
That is a cold clearance of 195 to 225 um.
The maker's clearance is 135 um, but no listed oil is acceptable over its fit.
  VG 46 at 145 um: the film is too thin (full load)
From new to 285 um, the film is at least 5.6 um and the oil at most 57 C.
Renew the bearing before it wears past 300 um.
Nothing looser was tried.
END

# Here it's too thin just past the fit.
start_from stainless
keep_only_oil 'VG 46'
set_part duties '[{"name": "full load", "load_n": 25000, "speed_rpm": 1500, "load_deg": 55}]'
set_part limits '{"max_temperature_c": 75, "roughness_factor": 4.1}'
set_sweep 121 283 54
set_part shop '{'"$stainless_in_iron"', "tolerance_um": 3, "wear_um": 0, "maker_um": 121}'
run 0 bore job.json
expect_report <<'END'
Bore to between 100.121 and 100.124 mm at 20 C, and use VG 46.
That is a cold clearance of 121 to 124 um.
The maker's clearance is 121 um.
From new to 124 um, the film is at least 4.92 um and the oil at most 73 C.
Renew the bearing before it wears past 125 um.
END

## Every usual fit is rejected

# The sweep's only fit starts at 120 um, where every oil is too hot. Another starts at its loosest
# new clearance.
start_from stainless
set_sweep 120 260 60
set_part shop '{'"$stainless_in_iron"', "tolerance_um": 40, "wear_um": 52}'
run 0 bore job.json
expect_report <<'END'
Bore to between 100.160 and 100.200 mm at 20 C, and use VG 46.
That is a cold clearance of 160 to 200 um.
From new to 252 um, the film is at least 5.9 um and the oil at most 74 C.
Renew the bearing before it wears past 260 um.
Nothing looser was tried.
END

## Every fit is rejected

# The acceptable clearances are too few for a fit.
start_from stainless
keep_only_oil 'VG 32'
set_sweep 100 280 40
set_part shop '{'"$stainless_in_iron"', "tolerance_um": 30, "wear_um": 100}'
run 1 bore job.json
expect_report <<'END'
No listed oil is acceptable over a whole fit of 130 um.
Every duty needs a film of at least 4.80 um, and oil of at most 75 C.
Clearances are cold, as measured at 20 C.

oil    clearance (um)  verdict
VG 32  100             the oil would run hotter than its table goes (full load)
VG 32  130 to 140      the oil is too hot (full load)
VG 32  170 to 220      acceptable
VG 32  230 to 280      the film is too thin (slow roll)
END

# The maker's fit is rejected with the rest, and isn't mentioned.
start_from stainless
keep_only_oil 'VG 32'
set_sweep 240 280 40
set_part shop '{'"$stainless_in_iron"', "tolerance_um": 20, "maker_um": 245}'
run 1 bore job.json
expect_report <<'END'
No listed oil is acceptable over a whole fit of 20 um.
Every duty needs a film of at least 4.80 um, and oil of at most 75 C.
Clearances are cold, as measured at 20 C.

oil    clearance (um)  verdict
VG 32  240 to 280      the film is too thin (slow roll)
END
