{
  "bearing": {
    "diameter_mm": 100,
    "length_mm": 150,
    "shaft_ra_um": 0.4,
    "sleeve_ra_um": 0.8,
    "grooves": [{ "center_deg": 180, "arc_deg": 20, "length_mm": 110 }]
  },
  "supply": { "pressure_kpa": 200, "temperature_c": 45, "cavitation_kpa": 0 },
  "limits": { "max_temperature_c": 75 },
  "clearances_um": { "from": 180, "to": 300, "step": 10 },
  "duties": [{ "name": "belt", "load_n": 1400, "speed_rpm": 300, "load_deg": 165 }],
  "oils": [
    {
      "name": "VG 46",
      "density_kg_m3": 870,
      "viscosity": [{ "temperature_c": 40, "cst": 46 }, { "temperature_c": 100, "cst": 6.8 }]
    }
  ]
}
