#!/bin/sh
# Tests the built program, $PROGRAM, on a bearing that has two balances, at 49 C and at about 91 C.
set -eu

# Takes the sweep, the table's last row, and a shop if there is one.
write_job() {
  cat > job.json <<END
{"bearing": {"diameter_mm": 100, "length_mm": 150, "shaft_ra_um": 0.4, "sleeve_ra_um": 0.8,
             "grooves": [{"center_deg": 180, "arc_deg": 20, "length_mm": 110}]},
 "supply": {"pressure_kpa": 200, "temperature_c": 45, "cavitation_kpa": 0},
 "limits": {"max_temperature_c": 75},
 "clearances_um": {$1},
 "duties": [{"name": "belt", "load_n": 1400, "speed_rpm": 300, "load_deg": 165}],
 "oils": [{"name": "VG 46", "density_kg_m3": 870,
           "viscosity": [{"temperature_c": 40, "cst": 46}, {$2}]}],
 "shop": ${3:-null}}
END
}

shop() {
  echo '{"shaft_growth_um_m_k": 11.7, "sleeve_growth_um_m_k": '"$1"', "tolerance_um": 20, "wear_um": 30}'
}

to_100='"temperature_c": 100, "cst": 6.8'

for last_row in "$to_100" '"temperature_c": 70, "cst": 14.9'; do
  write_job '"from": 180, "to": 300, "step": 10' "$last_row"
  "$PROGRAM" solve job.json --oil 'VG 46' --clearance 200 > out
  grep -q '^oil temperature (C) *49.0$' out
  grep -q '^thinnest film (um) *96.6' out

  # At 280 um the oil sheds its heat only from 46.4 to 46.7 C. At 290 the shaft is caught first.
  "$PROGRAM" choose job.json > out
  grep -q '^Acceptable clearances with that oil: 180 to 280 um' out
done

write_job '"from": 210, "to": 260, "step": 50' "$to_100" "$(shop 11.7)"
"$PROGRAM" bore job.json > out
diff - out <<'END'
Bore to between 100.210 and 100.230 mm at 20 C, and use VG 46.
That is a cold clearance of 210 to 230 um.
From new to 260 um, the film is at least 101.1 um and the oil at most 49 C.
Renew the bearing before it wears past 260 um.
Nothing looser was tried.
END

write_job '"from": 190, "to": 240, "step": 50' "$to_100" "$(shop 18)"
"$PROGRAM" bore job.json > out
diff - out <<'END'
Bore to between 100.190 and 100.210 mm at 20 C, and use VG 46.
That is a cold clearance of 190 to 210 um.
From new to 240 um, the film is at least 100.2 um and the oil at most 49 C.
Renew the bearing before it wears past 240 um.
Nothing looser was tried.
END
