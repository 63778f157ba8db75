#!/bin/sh
# Tests the built program, $PROGRAM, on whole jobs that have a maker's clearance. It runs in an
# empty folder.
set -eu

# Runs bore on an example, as a sed script edits it, and saves what it prints in the file out.
bore_edited() {
  sed "$2" "$(dirname "$0")/../examples/$1" > job.json
  "$PROGRAM" bore job.json > out
}

bore_edited stainless.json 's/"wear_um": 60/&, "maker_um": 165/'
diff - out <<'END'
Bore to between 100.165 and 100.195 mm at 20 C, and use VG 46.
That is a cold clearance of 165 to 195 um.
The maker's clearance is 165 um.
From new to 255 um, the film is at least 5.9 um and the oil at most 73 C.
Renew the bearing before it wears past 300 um.
Nothing looser was tried.
END

# This fit ends just at the sweep's end.
bore_edited stainless.json 's/"wear_um": 60/&, "maker_um": 210/'
diff - out <<'END'
Bore to between 100.210 and 100.240 mm at 20 C, and use VG 68.
That is a cold clearance of 210 to 240 um.
The maker's clearance is 210 um.
From new to 300 um, the film is at least 7.2 um and the oil at most 68 C.
Renew the bearing before it wears past 300 um.
Nothing looser was tried.
END

# The last oil is listed again as Drum 68, which loses the tie.
bore_edited bronze.json 's/.*"cst": 68.*/& }, { "name": "Drum 68", &/'
grep -q 'Drum 68' job.json
diff - out <<'END'
Bore to between 63.565 and 63.584 mm at 18 C, and use VG 68.
That is a cold clearance of 77 to 97 um.
The maker's clearance is 77 um.
From new to 122 um, the film is at least 6.9 um and the oil at most 63 C.
Renew the bearing before it wears past 231 um.
END

# This fit starts just at the sweep's start.
bore_edited bronze.json 's/"maker_um": 77/"maker_um": 70/'
diff - out <<'END'
Bore to between 63.558 and 63.577 mm at 18 C, and use VG 68.
That is a cold clearance of 70 to 90 um.
The maker's clearance is 70 um.
From new to 115 um, the film is at least 7.1 um and the oil at most 65 C.
Renew the bearing before it wears past 231 um.
END
