{
  "bearing": {
    "diameter_mm": 50,
    "length_mm": 40,
    "shaft_ra_um": 0.4,
    "sleeve_ra_um": 0.8,
    "grooves": [{ "center_deg": 180, "arc_deg": 20, "length_mm": 28 }]
  },
  "supply": { "pressure_kpa": 150, "temperature_c": 40, "cavitation_kpa": 0 },
  "limits": { "max_temperature_c": 70 },
  "duties": [
    { "name": "idle", "load_n": 2500, "speed_rpm": 300 },
    { "name": "run", "load_n": 4000, "speed_rpm": 2900 }
  ],
  "oils": [
    {
      "name": "VG 32",
      "viscosity": [{ "temperature_c": 40, "cst": 32 }, { "temperature_c": 100, "cst": 5.4 }]
    },
    {
      "name": "VG 68",
      "viscosity": [{ "temperature_c": 40, "cst": 68 }, { "temperature_c": 100, "cst": 8.7 }]
    }
  ]
}
