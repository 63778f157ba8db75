{
  "bearing": {
    "diameter_mm": 63.4873,
    "length_mm": 50,
    "shaft_ra_um": 0.4,
    "sleeve_ra_um": 0.8,
    "grooves": [{ "center_deg": 180, "arc_deg": 25, "length_mm": 35 }]
  },
  "supply": { "pressure_kpa": 150, "temperature_c": 45, "cavitation_kpa": 0 },
  "limits": { "max_temperature_c": 75 },
  "clearances_um": { "from": 70, "to": 310, "step": 30 },
  "shop": {
    "temperature_c": 18,
    "shaft_growth_um_m_k": 11.7,
    "sleeve_growth_um_m_k": 18,
    "tolerance_um": 20,
    "wear_um": 25,
    "maker_um": 77
  },
  "duties": [
    { "name": "idle", "load_n": 4500, "speed_rpm": 200 },
    { "name": "run", "load_n": 5000, "speed_rpm": 1800 }
  ],
  "oils": [
    {
      "name": "VG 46",
      "viscosity": [{ "temperature_c": 40, "cst": 46 }, { "temperature_c": 100, "cst": 6.8 }]
    },
    {
      "name": "VG 68",
      "viscosity": [{ "temperature_c": 40, "cst": 68 }, { "temperature_c": 100, "cst": 8.7 }]
    }
  ]
}
