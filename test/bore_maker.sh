#!/bin/sh
# Whole reports of `bore` that show when the maker's fit is given.
. "$(dirname "$0")/helpers.sh"

# It's given though another fit has more room.
start_from stainless
edit_job 's/"wear_um": 60/&, "maker_um": 165/'
run 0 bore job.json
expect_report <<'END'
Bore to between 100.165 and 100.195 mm at 20 C, and use VG 46.
That is a cold clearance of 165 to 195 um.
The maker's clearance is 165 um.
From new to 255 um, the film is at least 5.9 um and the oil at most 73 C.
Renew the bearing before it wears past 300 um.
Nothing looser was tried.
END

# It ends just at the sweep's end.
start_from stainless
edit_job 's/"wear_um": 60/&, "maker_um": 210/'
run 0 bore job.json
expect_report <<'END'
Bore to between 100.210 and 100.240 mm at 20 C, and use VG 68.
That is a cold clearance of 210 to 240 um.
The maker's clearance is 210 um.
From new to 300 um, the film is at least 7.2 um and the oil at most 68 C.
Renew the bearing before it wears past 300 um.
Nothing looser was tried.
END

# It starts just at the sweep's start.
start_from bronze
edit_job 's/"maker_um": 77/"maker_um": 70/'
run 0 bore job.json
expect_report <<'END'
Bore to between 63.558 and 63.577 mm at 18 C, and use VG 68.
That is a cold clearance of 70 to 90 um.
The maker's clearance is 70 um.
From new to 115 um, the film is at least 7.1 um and the oil at most 65 C.
Renew the bearing before it wears past 231 um.
END

# It lies between 140 um, where VG 32 runs too hot, and 230 um, where its film is too thin.
start_from stainless
keep_only_oil 'VG 32'
set_sweep 140 220 40
set_part shop '{'"$stainless_in_iron"', "tolerance_um": 20, "maker_um": 195}'
run 0 bore job.json
expect_report <<'END'
Bore to between 100.195 and 100.215 mm at 20 C, and use VG 32.
That is a cold clearance of 195 to 215 um.
The maker's clearance is 195 um.
From new to 215 um, the film is at least 4.9 um and the oil at most 63 C.
Renew the bearing before it wears past 220 um.
Nothing looser was tried.
END
