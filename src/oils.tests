import json

fn vg46() -> Oil {
  Oil {
    name: "VG 46",
    viscosity: [
      Reading { temperature_c: 20.0, cst: 133.0 },
      Reading { temperature_c: 40.0, cst: 46.0 },
      Reading { temperature_c: 100.0, cst: 6.8 },
    ],
  }
}

test "a listed temperature gives its listed viscosity" {
  for reading in vg46().viscosity { expect vg46().cst_at(reading.temperature_c) == reading.cst }
}

test "between rows it follows the ASTM chart" {
  expect (vg46().cst_at(60.0) else 0.0).is_near(20.6, 0.1)
  expect (vg46().cst_at(80.0) else 0.0).is_near(11.1, 0.1)
}

test "there's no viscosity outside the table" {
  expect vg46().cst_at(each(19.999999, 100.000001, -300.0, F64.infinity(), F64.nan())) is none
}

test "a viscosity lies between those of the rows around it" (a: Reading, b: Reading, part: u8) {
  colder = Reading { temperature_c: min(a.temperature_c, b.temperature_c), cst: max(a.cst, b.cst) }
  hotter = Reading { temperature_c: max(a.temperature_c, b.temperature_c), cst: min(a.cst, b.cst) }
  span = hotter.temperature_c - colder.temperature_c
  if span == 0.0 { return }
  oil = Oil { name: "any", viscosity: [colder, hotter] }
  cst = oil.cst_at(colder.temperature_c + span * F64(part) / 256.0) else panic("it's covered")
  expect hotter.cst * (1.0 - 1e-12) <= cst <= colder.cst * (1.0 + 1e-12)
}

test "a table that's short, out of order or thickens with heat is refused" {
  rows = each(
    "",
    `{"temperature_c":40,"cst":46}`,
    `{"temperature_c":100,"cst":7},{"temperature_c":40,"cst":46}`,
    `{"temperature_c":40,"cst":46},{"temperature_c":40,"cst":45}`,
    `{"temperature_c":40,"cst":7},{"temperature_c":100,"cst":46}`,
  )

  expect json.decode<Oil>(`{"name":"x","viscosity":[` + rows + "]}") fails json.Error {
    path: "viscosity",
    ..,
  }
}
