#!/bin/sh
# Whole reports of `bore` that give the best fit, with its sizes and any warning.
. "$(dirname "$0")/helpers.sh"

## The fit, the oil and the sizes

# README.md's example.
start_from stainless
run 0 bore job.json
expect_report <<'END'
Bore to between 100.200 and 100.230 mm at 20 C, and use VG 68.
That is a cold clearance of 200 to 230 um.
From new to 290 um, the film is at least 7.3 um and the oil at most 70 C.
Renew the bearing before it wears past 300 um.
Nothing looser was tried.
END

# The sizes are rounded into the fit, and renewal is at the last clearance that passes.
start_from stainless
keep_only_oil 'VG 32'
edit_job 's/"diameter_mm": 100/"diameter_mm": 100.0125/'
set_sweep 40 240 20
set_part shop '{"temperature_c": 15, "shaft_growth_um_m_k": 11.5, "sleeve_growth_um_m_k": 23,
                "tolerance_um": 25}'
run 0 bore job.json
expect_report <<'END'
Bore to between 100.093 and 100.117 mm at 15 C, and use VG 32.
That is a cold clearance of 80 to 105 um.
From new to 105 um, the film is at least 5.9 um and the oil at most 67 C.
Renew the bearing before it wears past 170 um.
END

# The last oil is listed again as Drum 68, which loses the tie.
start_from bronze
edit_job 's/"name": "VG 68"(,[^]]*\])/& }, { "name": "Drum 68"\1/'
run 0 bore job.json
expect_report <<'END'
Bore to between 63.565 and 63.584 mm at 18 C, and use VG 68.
That is a cold clearance of 77 to 97 um.
The maker's clearance is 77 um.
From new to 122 um, the film is at least 6.9 um and the oil at most 63 C.
Renew the bearing before it wears past 231 um.
END

## Two balances

# A bearing that has two balances is judged at the first, if its gap stays the same.
start_from belt
set_sweep 210 260 50
set_part shop '{"shaft_growth_um_m_k": 11.7, "sleeve_growth_um_m_k": 11.7,
                "tolerance_um": 20, "wear_um": 30}'
run 0 bore job.json
expect_report <<'END'
Bore to between 100.210 and 100.230 mm at 20 C, and use VG 46.
That is a cold clearance of 210 to 230 um.
From new to 260 um, the film is at least 101.1 um and the oil at most 49 C.
Renew the bearing before it wears past 260 um.
Nothing looser was tried.
END

# So it is if its gap opens.
start_from belt
set_sweep 190 240 50
set_part shop '{"shaft_growth_um_m_k": 11.7, "sleeve_growth_um_m_k": 18,
                "tolerance_um": 20, "wear_um": 30}'
run 0 bore job.json
expect_report <<'END'
Bore to between 100.190 and 100.210 mm at 20 C, and use VG 46.
That is a cold clearance of 190 to 210 um.
From new to 240 um, the film is at least 100.2 um and the oil at most 49 C.
Renew the bearing before it wears past 240 um.
Nothing looser was tried.
END

## The warning about cold

# An aluminum sleeve on hot oil runs best at a clearance that closes when it's cold.
start_from pump
set_part supply '{"pressure_kpa": 100, "temperature_c": 80, "cavitation_kpa": 0}'
set_part limits '{"max_temperature_c": 100}'
set_part duties '[{"name": "run", "load_n": 8000, "speed_rpm": 200}]'
set_sweep 5 100 5
set_part shop '{"shaft_growth_um_m_k": 11.7, "sleeve_growth_um_m_k": 23,
                "tolerance_um": 10, "wear_um": 20}'
run 0 bore job.json
expect_report <<'END'
Bore to between 100.005 and 100.015 mm at 20 C, and use VG 68.
That is a cold clearance of 5 to 15 um.
From new to 35 um, the film is at least 7.8 um and the oil at most 85 C.
Renew the bearing before it wears past 100 um.
Nothing looser was tried.
Below 17 C the shaft may seize.
END

# The same job warns of the maker's fit too, going by its own shop's temperature.
edit_job 's/"wear_um": 20/&, "maker_um": 52, "temperature_c": 15/'
run 0 bore job.json
expect_report <<'END'
Bore to between 100.052 and 100.062 mm at 15 C, and use VG 68.
That is a cold clearance of 52 to 62 um.
The maker's clearance is 52 um.
From new to 82 um, the film is at least 6.5 um and the oil at most 82 C.
Renew the bearing before it wears past 100 um.
Nothing looser was tried.
Below -30 C the shaft may seize.
END
