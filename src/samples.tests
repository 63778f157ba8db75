// Jobs, runs and other inputs for other modules' tests.
import ./bearings { Clearance, Shop, Tolerance, Wear }
import ./grid { Resolution }
import ./jobs { Job }
import ./running { Figures, Run }

pub const pump_json: [u8] = embed "../examples/pump.json"
pub const stainless_json: [u8] = embed "../examples/stainless.json"
pub const bronze_json: [u8] = embed "../examples/bronze.json"

// Few cells make a test quick.
pub const coarse = Resolution { around: 24, along: 3 }

// Turns a drawn byte into a share that's above 0, and at most 1.
pub fn share(part: u8) -> F64 { (F64(part) + 1.0) / 256.0 }

// It needs a film of 4.8 um, feeds oil at 45 C and allows 75 C.
pub fn pump() -> Job {
  jobs.parse(pump_json) catch _ { panic("the example reads") }
}

// Neither part grows as it warms.
pub fn shop_with(tolerance_um: Tolerance, wear_um: Wear, maker_um: Clearance? = none) -> Shop {
  Shop { shaft_growth_um_m_k: 0.0, sleeve_growth_um_m_k: 0.0, tolerance_um, wear_um, maker_um }
}

pub fn run_with(film_um: F64, temperature_c: F64) -> Run {
  :steady(Figures {
    warm_clearance_um: 99.96,
    film_um,
    film_deg: 40.0,
    eccentricity: 0.5,
    temperature_c,
    viscosity_cst: 20.0,
    friction_w: 300.0,
    torque_nm: 2.0,
    flow_l_min: 1.5,
    peak_pa: 5e6,
    lowest_pa: 0.0,
  })
}
