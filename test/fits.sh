#!/bin/sh
# Tests which fit the built program, $PROGRAM, gives for whole jobs, and what it says of it.
set -eu

vg46='{"name": "VG 46", "density_kg_m3": 870,
       "viscosity": [{"temperature_c": 40, "cst": 46}, {"temperature_c": 100, "cst": 6.8}]}'
all_oils='{"name": "VG 32",
           "viscosity": [{"temperature_c": 40, "cst": 32}, {"temperature_c": 100, "cst": 5.4}]},
          '$vg46',
          {"name": "VG 68", "density_kg_m3": 875,
           "viscosity": [{"temperature_c": 40, "cst": 68}, {"temperature_c": 100, "cst": 8.7}]}'
stainless='"shaft_growth_um_m_k": 17, "sleeve_growth_um_m_k": 10.5'

# Runs bore on the pump's bearing with the parts that are set, and saves what it prints in the file
# out. It takes the exit code to expect.
bore() {
  cat > job.json <<END
{"bearing": {"diameter_mm": 100, "length_mm": 80, "shaft_ra_um": 0.4, "sleeve_ra_um": 0.8,
             "grooves": [{"center_deg": 90, "arc_deg": 20, "length_mm": 60},
                         {"center_deg": 270, "arc_deg": 20, "length_mm": 60}]},
 "supply": {"pressure_kpa": 100, "temperature_c": $supply_c, "cavitation_kpa": 0},
 "limits": {$limits}, "clearances_um": {$sweep}, "shop": {$shop},
 "duties": [$duties], "oils": [$oils]}
END
  code=0
  "$PROGRAM" bore job.json > out || code=$?
  [ "$code" = "$1" ] || { echo "expected exit code $1, but got $code: $(cat out)"; exit 1; }
}

# With the load near a groove, the film is thinnest between two of the sweep's clearances.
supply_c=45
limits='"max_temperature_c": 75'
sweep='"from": 135, "to": 300, "step": 30'
shop="$stainless"', "tolerance_um": 30, "wear_um": 60, "maker_um": 135'
duties='{"name": "full load", "load_n": 25050, "speed_rpm": 1500, "load_deg": 55}'
oils=$vg46
bore 0
diff - out <<'END'
Bore to between 100.195 and 100.225 mm at 20 C, and use VG 46.
That is a cold clearance of 195 to 225 um.
The maker's clearance is 135 um, but no listed oil is acceptable over its fit.
  VG 46 at 145 um: the film is too thin (full load)
From new to 285 um, the film is at least 5.6 um and the oil at most 57 C.
Renew the bearing before it wears past 300 um.
Nothing looser was tried.
END

# Here it's too thin just past the fit.
limits='"max_temperature_c": 75, "roughness_factor": 4.1'
sweep='"from": 121, "to": 283, "step": 54'
shop="$stainless"', "tolerance_um": 3, "wear_um": 0, "maker_um": 121'
duties='{"name": "full load", "load_n": 25000, "speed_rpm": 1500, "load_deg": 55}'
bore 0
diff - out <<'END'
Bore to between 100.121 and 100.124 mm at 20 C, and use VG 46.
That is a cold clearance of 121 to 124 um.
The maker's clearance is 121 um.
From new to 124 um, the film is at least 4.92 um and the oil at most 73 C.
Renew the bearing before it wears past 125 um.
END

# An aluminum sleeve on hot oil runs best at a clearance that closes when it's cold.
supply_c=80
limits='"max_temperature_c": 100'
sweep='"from": 5, "to": 100, "step": 5'
shop='"shaft_growth_um_m_k": 11.7, "sleeve_growth_um_m_k": 23, "tolerance_um": 10, "wear_um": 20'
duties='{"name": "run", "load_n": 8000, "speed_rpm": 200}'
oils=$all_oils
bore 0
diff - out <<'END'
Bore to between 100.005 and 100.015 mm at 20 C, and use VG 68.
That is a cold clearance of 5 to 15 um.
From new to 35 um, the film is at least 7.8 um and the oil at most 85 C.
Renew the bearing before it wears past 100 um.
Nothing looser was tried.
Below 17 C the shaft may seize.
END

shop="$shop"', "maker_um": 52, "temperature_c": 15'
bore 0
diff - out <<'END'
Bore to between 100.052 and 100.062 mm at 15 C, and use VG 68.
That is a cold clearance of 52 to 62 um.
The maker's clearance is 52 um.
From new to 82 um, the film is at least 6.5 um and the oil at most 82 C.
Renew the bearing before it wears past 100 um.
Nothing looser was tried.
Below -30 C the shaft may seize.
END

# In the stainless example's duties, one oil fails at the loose end of the maker's fit, and two at
# its start.
supply_c=45
limits='"max_temperature_c": 75'
sweep='"from": 140, "to": 300, "step": 60'
shop="$stainless"', "tolerance_um": 30, "wear_um": 60, "maker_um": 150'
duties='{"name": "slow roll", "load_n": 12000, "speed_rpm": 150},
        {"name": "full load", "load_n": 20000, "speed_rpm": 3000, "load_deg": 15}'
bore 0
diff - out <<'END'
Bore to between 100.200 and 100.230 mm at 20 C, and use VG 68.
That is a cold clearance of 200 to 230 um.
The maker's clearance is 150 um, but no listed oil is acceptable over its fit.
  VG 32 at 230 um: the film is too thin (slow roll)
  VG 46 at 150 um: the oil is too hot (full load)
  VG 68 at 150 um: the oil is too hot (full load)
From new to 290 um, the film is at least 7.3 um and the oil at most 70 C.
Renew the bearing before it wears past 300 um.
Nothing looser was tried.
END

# The sweep's only fit starts at 120 um, where every oil is too hot. Another starts at its loosest
# new clearance.
sweep='"from": 120, "to": 260, "step": 60'
shop="$stainless"', "tolerance_um": 40, "wear_um": 52'
bore 0
diff - out <<'END'
Bore to between 100.160 and 100.200 mm at 20 C, and use VG 46.
That is a cold clearance of 160 to 200 um.
From new to 252 um, the film is at least 5.9 um and the oil at most 74 C.
Renew the bearing before it wears past 260 um.
Nothing looser was tried.
END
