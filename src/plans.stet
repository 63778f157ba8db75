// The fits that `bore` may give for a job, and the clearances at which it judges them.
//
// Every oil is tried at the usual fits' *key clearances*: the sweep's own, and each fit's start,
// loosest new and worn clearance. The fit that leads is then held to all of its *checkpoints*,
// which are the key clearances and the fine steps between them.
import ./bearings { Clearance, Millimeters, Shop, are_ascending }
import ./fits { Fit }
import ./jobs { Job, Sweep }

// The maker's fit is one of the usual ones, and is preferred to the others. The fallbacks are only
// for when no usual fit is acceptable.
pub type Plan {
  pub readonly sweep: Sweep,
  pub readonly diameter_mm: Millimeters,
  pub readonly makers: Fit?,
  pub readonly usual: List<Fit>,
  pub readonly fallbacks: List<Fit>,
}
  claim lie_in_order(@sweep, @usual) and lie_in_order(@sweep, @fallbacks)
  claim if @makers is some(makers) { @usual.has(makers) }

spec fn lie_in_order(sweep: Sweep, listed: [Fit]) -> Bool {
  fits.go_from_tight_to_loose(listed)
    and every fit in listed { sweep.from <= fit.start_um and fit.worn_um <= sweep.to }
}

pub fn Plan.new(job: Job, shop: Shop) -> Plan {
  claim result.sweep == job.sweep() and identical(result.diameter_mm, job.bearing.diameter_mm)
  claim result.usual == fits.usual(job.sweep(), shop)
  claim result.fallbacks == fits.fallbacks(job.sweep(), shop, result.usual)
  claim every fit: Fit {
    (result.makers == fit) == (result.usual.has(fit) and shop.maker_um == fit.start_um)
  }

  sweep = job.sweep()
  usual = fits.usual(sweep, shop)
  Plan {
    sweep,
    diameter_mm: job.bearing.diameter_mm,
    makers: usual.first_where(fit => shop.maker_um == fit.start_um),
    fallbacks: fits.fallbacks(sweep, shop, usual),
    usual,
  }
}

pub spec fn Plan.is_key_clearance(self, of_fits: [Fit], clearance_um: Int) -> Bool {
  @sweep.includes(clearance_um) or any fit in of_fits {
    clearance_um == fit.start_um
      or clearance_um == fit.loosest_new_um
      or clearance_um == fit.worn_um
  }
}

pub fn Plan.key_clearances(self, of_fits: [Fit]) -> List<Clearance> {
  claim every clearance_um: Clearance {
    result.has(clearance_um) == @is_key_clearance(of_fits, clearance_um)
  }

  claim are_ascending(result)

  var clearances = @sweep.clearances() + of_fits.map(fit => fit.start_um)
  clearances += of_fits.map(fit => fit.loosest_new_um) + of_fits.map(fit => fit.worn_um)
  clearances.sort()
  clearances.dedup()
  clearances
}

// A multiple of the diameter in millimeters over 20, rounded down, and at least 1.
pub spec fn Plan.is_fine_step(self, clearance_um: Int) -> Bool {
  @sweep.from <= clearance_um <= @sweep.to
    and clearance_um % max(@diameter_mm.floor().to_int_clamped(0, 100_000) / 20, 1) == 0
}

fn Plan.fine_steps(self) -> List<Clearance> {
  claim every clearance_um: Clearance { result.has(clearance_um) == @is_fine_step(clearance_um) }

  whole_mm = @diameter_mm.floor().to_int(0, 100_000) else panic("a diameter is in range")
  step_um = max(whole_mm / 20, 1)
  var steps = List<Clearance>()
  for at_um in @sweep.from..@sweep.to + 1 {
    invariant every clearance_um: Clearance {
      steps.has(clearance_um) == (clearance_um < at_um and @is_fine_step(clearance_um))
    }

    if at_um % step_um == 0 { steps.push(at_um) }
  }

  steps
}

// The fallbacks' key clearances are checkpoints only once no usual fit leads.
pub spec fn Plan.is_checkpoint(self, leader: Fit?, clearance_um: Int) -> Bool {
  @is_key_clearance(@usual, clearance_um)
    or @is_fine_step(clearance_um)
    or (not (leader is some(fit) and @usual.has(fit))
      and @is_key_clearance(@fallbacks, clearance_um))
}

pub fn Plan.checkpoints(self, leader: Fit) -> List<Clearance> {
  claim every clearance_um: Clearance {
    result.has(clearance_um) == @is_checkpoint(leader, clearance_um)
  }

  claim are_ascending(result)

  var clearances = @key_clearances(@usual) + @fine_steps()
  if not @usual.has(leader) { clearances += @key_clearances(@fallbacks) }
  clearances.sort()
  clearances.dedup()
  clearances
}
