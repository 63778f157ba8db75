import ./samples { pump_json, stainless_json }

test "the example reads, with its defaults" {
  job = parse(pump_json)
  expect job.limits.roughness_factor == 4.0 and job.duties[0].load_deg == 0.0
  expect job.oils.map(oil => oil.density_kg_m3) == [860.0, 870.0, 875.0]
  expect job.sweep().clearances().size == 25
  expect job.is_thin_film(2000) and not job.is_thin_film(2001)
}

fn refusal(source: [u8]) -> Text {
  _ = parse(source) catch e { return "{e}" }
  "accepted"
}

table Mistake   | right: Str                | wrong: Str                      | message: Str {
  misspelled    | `"load_deg"`              | `"load_degs"`                   | "load_degs"
  negative_size | `"diameter_mm": 100`      | `"diameter_mm": -100`           | "bearing.diameter_mm"
  smooth        | `"shaft_ra_um": 0.4`      | `"shaft_ra_um": 0`              | "bearing.shaft_ra_um"
  open_groove   | `"length_mm": 60`         | `"length_mm": 80`               | "reaches its ends"
  no_cavitation | `, "cavitation_kpa": 0`   | ""                              | "cavitation_kpa"
  absolute      | `"cavitation_kpa": 0`     | `"cavitation_kpa": 101`         | "a vacuum"
  at_rest       | `"speed_rpm": 150`        | `"speed_rpm": 0`                | "a shaft at rest has no film"
  endless_load  | `"load_n": 12000`         | `"load_n": 1e999`               | "duties[0].load_n"
  cold_limit    | `"max_temperature_c": 75` | `"max_temperature_c": 45`       | "must be above"
  lax_limit     | `75 }`                    | `75, "roughness_factor": 0.9 }` | "limits.roughness_factor"
  backward      | `"from": 60`              | `"from": 301`                   | "above its"
  no_step       | `"step": 10`              | `"step": 0`                     | "clearances_um.step"
  twins         | `"VG 46"`                 | `"VG 32"`                       | "two oils of the same name"
}

test "a mistake in a job is refused, and named" {
  mistake = each(Mistake.all)
  expect refusal(pump_json.replace(mistake.right, mistake.wrong)).contains(mistake.message)
}

test "a shop reads, with its defaults" {
  expect parse(pump_json).shop is none
  expect parse(stainless_json.replace(",\n    \"wear_um\": 60", "")).shop == Shop {
    temperature_c: 20.0,
    shaft_growth_um_m_k: 17.0,
    sleeve_growth_um_m_k: 10.5,
    tolerance_um: 30,
    wear_um: 0,
  }
}

table ShopMistake | right: Str                      | wrong: Str              | named: Str {
  no_shaft        | `"shaft_growth_um_m_k": 17,`    | ""                      | "shaft_growth_um_m_k"
  no_sleeve       | `"sleeve_growth_um_m_k": 10.5,` | ""                      | "sleeve_growth_um_m_k"
  no_tolerance    | `"tolerance_um": 30,`           | ""                      | "tolerance_um"
  shrinking       | `_k": 17`                       | `_k": -0.1`             | "shop.shaft_growth_um_m_k"
  swelling        | `_k": 10.5`                     | `_k": 100.1`            | "shop.sleeve_growth_um_m_k"
  exact           | `"tolerance_um": 30`            | `"tolerance_um": 0`     | "shop.tolerance_um"
  part_tolerance  | `"tolerance_um": 30`            | `"tolerance_um": 2.5`   | "shop.tolerance_um"
  healing         | `"wear_um": 60`                 | `"wear_um": -1`         | "shop.wear_um"
  part_wear       | `"wear_um": 60`                 | `"wear_um": 0.5`        | "shop.wear_um"
  frozen          | `"wear_um": 60`                 | `"temperature_c": -300` | "shop.temperature_c"
  misspelled      | `"wear_um"`                     | `"wear_mm"`             | "wear_mm"
}

test "a bad or missing value in a shop is refused, and named" {
  mistake = each(ShopMistake.all)
  expect refusal(stainless_json.replace(mistake.right, mistake.wrong)).contains(mistake.named)
}

fn with_maker(value: Str) -> List<u8> {
  stainless_json.replace(`"wear_um": 60`, "\"wear_um\": 60, \"maker_um\": {value}")
}

test "a maker's clearance is optional, and has the range of any other clearance" {
  expect parse(stainless_json).shop?.maker_um is none
  for good in [1, 165, 1_000_000] { expect parse(with_maker("{good}")).shop?.maker_um == good }
  for bad in ["0", "-165", "1000001", "165.5", `"165"`, "true", "1e999"] {
    expect refusal(with_maker(bad)).contains("shop.maker_um")
  }
}

test "a job needs a duty, an oil and a groove" {
  name = each("duties", "oils", "grooves")
  text = pump_json.utf8() else panic("it's text")
  (before, some(rest)) = text.cut_text("\"{name}\": [") else panic("it has that list")
  closing = if name == "grooves" { "\n    ]" } else { "\n  ]" }
  (_, some(after)) = rest.cut_text(closing) else panic("the list ends")
  expect refusal("{before}\"{name}\": []{after}").contains("needs a")
}

test "a sweep tries both of its ends" {
  expect Sweep { from: 10, to: 35, step: 10 }.clearances() == [10, 20, 30, 35]
  expect Sweep { from: 10, to: 30, step: 10 }.clearances() == [10, 20, 30]
  expect Sweep { from: 10, to: 10, step: 99 }.clearances() == [10]
  expect usual_sweep(100.0) == Sweep { from: 50, to: 300, step: 10 }
  expect usual_sweep(31.75) == Sweep { from: 20, to: 95, step: 5 }
}

test "a job that gives no clearances gets the usual sweep for its diameter" {
  job = parse(pump_json.replace(`"clearances_um": { "from": 60, "to": 300, "step": 10 },`, ""))
  expect job.sweep() == Sweep { from: 50, to: 300, step: 10 }
}

test "any diameter has a usual sweep of a handy size" (diameter_mm: bearings.Millimeters) {
  expect 3 <= usual_sweep(diameter_mm).clearances().size <= 26
}
