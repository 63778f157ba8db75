import json

fn vg46() -> Oil {
  Oil {
    name: "VG 46",
    viscosity: [
      Reading { temperature_c: 20.0, cst: 133.0 },
      Reading { temperature_c: 40.0, cst: 46.0 },
      Reading { temperature_c: 100.0, cst: 6.8 },
    ],
  }
}

test "a listed temperature gives its listed viscosity" {
  for reading in vg46().viscosity { expect vg46().cst_at(reading.temperature_c) == reading.cst }
}

test "between rows it follows the ASTM chart" {
  expect (vg46().cst_at(60.0) else 0.0).is_near(20.6, 0.1)
  expect (vg46().cst_at(80.0) else 0.0).is_near(11.1, 0.1)
}

// No one line of the chart goes through these rows, so a wrong pair of them gives a wrong answer.
test "in a long table, it follows the chart between the two nearest rows" {
  rows = [(-20.0, 5000.0), (0.0, 400.0), (40.0, 90.0), (60.0, 15.0), (150.0, 9.0)]
  oil = Oil {
    name: "blend",
    viscosity: rows.map(((temperature_c, cst)) => Reading { temperature_c, cst }),
  }

  at = each(1..5)
  share = each(0.001, 0.5, 0.999)
  (cold_c, cold_cst) = rows[at - 1]
  (hot_c, hot_cst) = rows[at]
  kelvin = (cold_c + 273.15).pow(1.0 - share) * (hot_c + 273.15).pow(share)
  exponent = (cold_cst + 0.7).log10().pow(1.0 - share) * (hot_cst + 0.7).log10().pow(share)
  cst = oil.cst_at(kelvin - 273.15) else panic("it's covered")
  expect cst.is_near(10.0.pow(exponent) - 0.7, 1e-9 * cst)
}

test "there's no viscosity outside the table" {
  expect vg46().cst_at(each(19.999999, 100.000001, -300.0, F64.infinity(), F64.nan())) is none
}

test "a viscosity lies between those of the rows around it" (a: Reading, b: Reading, part: u8) {
  colder = Reading { temperature_c: min(a.temperature_c, b.temperature_c), cst: max(a.cst, b.cst) }
  hotter = Reading { temperature_c: max(a.temperature_c, b.temperature_c), cst: min(a.cst, b.cst) }
  span = hotter.temperature_c - colder.temperature_c
  if span == 0.0 { return }
  oil = Oil { name: "any", viscosity: [colder, hotter] }
  cst = oil.cst_at(colder.temperature_c + span * F64(part) / 256.0) else panic("it's covered")
  expect hotter.cst * (1.0 - 1e-12) <= cst <= colder.cst * (1.0 + 1e-12)
}

test "a table that's short, out of order or thickens with heat is refused" {
  rows = each(
    "",
    `{"temperature_c":40,"cst":46}`,
    `{"temperature_c":100,"cst":7},{"temperature_c":40,"cst":46}`,
    `{"temperature_c":40,"cst":46},{"temperature_c":40,"cst":45}`,
    `{"temperature_c":40,"cst":7},{"temperature_c":100,"cst":46}`,
  )

  expect json.decode<Oil>(`{"name":"x","viscosity":[` + rows + "]}") fails json.Error {
    path: "viscosity",
    ..,
  }
}
