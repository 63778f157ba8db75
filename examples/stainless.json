{
  "bearing": {
    "diameter_mm": 100,
    "length_mm": 80,
    "shaft_ra_um": 0.4,
    "sleeve_ra_um": 0.8,
    "grooves": [
      { "center_deg": 90, "arc_deg": 20, "length_mm": 60 },
      { "center_deg": 270, "arc_deg": 20, "length_mm": 60 }
    ]
  },
  "supply": { "pressure_kpa": 100, "temperature_c": 45, "cavitation_kpa": 0 },
  "limits": { "max_temperature_c": 75 },
  "clearances_um": { "from": 120, "to": 300, "step": 20 },
  "shop": {
    "shaft_growth_um_m_k": 17,
    "sleeve_growth_um_m_k": 10.5,
    "tolerance_um": 30,
    "wear_um": 60
  },
  "duties": [
    { "name": "slow roll", "load_n": 12000, "speed_rpm": 150 },
    { "name": "full load", "load_n": 20000, "speed_rpm": 3000, "load_deg": 15 }
  ],
  "oils": [
    {
      "name": "VG 32",
      "viscosity": [{ "temperature_c": 40, "cst": 32 }, { "temperature_c": 100, "cst": 5.4 }]
    },
    {
      "name": "VG 46",
      "density_kg_m3": 870,
      "viscosity": [{ "temperature_c": 40, "cst": 46 }, { "temperature_c": 100, "cst": 6.8 }]
    },
    {
      "name": "VG 68",
      "density_kg_m3": 875,
      "viscosity": [{ "temperature_c": 40, "cst": 68 }, { "temperature_c": 100, "cst": 8.7 }]
    }
  ]
}
