// Jobs, runs and other inputs for other modules' tests.
import ./bearings { Clearance, Shop, Tolerance, Wear }
import ./grid { Resolution }
import ./jobs { Job }
import ./running { Figures, Run }

pub const pump_json: [u8] = embed "../examples/pump.json"
pub const stainless_json: [u8] = embed "../examples/stainless.json"
const bronze_json: [u8] = embed "../examples/bronze.json"
const small_json: [u8] = embed "../examples/small.json"

// Few cells make a test quick.
pub const coarse = Resolution { around: 24, along: 3 }

// Turns a drawn byte into a share that's above 0, and at most 1.
pub fn share(part: u8) -> F64 { (F64(part) + 1.0) / 256.0 }

// It needs a film of 4.8 um, feeds oil at 45 C and allows 75 C.
pub fn pump() -> Job { example(pump_json) }

// The pump with a shop, whose shaft grows more than its sleeve.
pub fn stainless() -> Job { example(stainless_json) }

// It has a maker's clearance.
pub fn bronze() -> Job { example(bronze_json) }

// It leaves its sweep and much else at their defaults.
pub fn small() -> Job { example(small_json) }

fn example(source: [u8]) -> Job {
  jobs.parse(source) catch _ { panic("the example reads") }
}

// Neither part grows as it warms.
pub fn shop_with(tolerance_um: Tolerance, wear_um: Wear, maker_um: Clearance? = none) -> Shop {
  Shop { shaft_growth_um_m_k: 0.0, sleeve_growth_um_m_k: 0.0, tolerance_um, wear_um, maker_um }
}

// It measures at 20 C. In a bearing that's 100 mm across, a growth of 10 is 1 um for each degree.
pub fn shop_growing(shaft_growth_um_m_k: F64, sleeve_growth_um_m_k: F64) -> Shop {
  Shop { ..shop_with(1, 0), shaft_growth_um_m_k, sleeve_growth_um_m_k }
}

pub fn run_with(film_um: F64, temperature_c: F64) -> Run {
  :steady(Figures {
    warm_clearance_um: 99.96,
    film_um,
    film_deg: 40.0,
    eccentricity: 0.5,
    temperature_c,
    viscosity_cst: 20.0,
    friction_w: 300.0,
    torque_nm: 2.0,
    flow_l_min: 1.5,
    peak_pa: 5e6,
    lowest_pa: 0.0,
  })
}
