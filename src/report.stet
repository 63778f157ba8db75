// Words the results.
import printf
import unicode
import ./bearings { Clearance, Shop }
import ./boring { Boring }
import ./candidates { Candidate, Fault, meets_limits }
import ./choice { Choice }
import ./findings
import ./jobs { Job }
import ./rounding { Precision, written }
import ./running { Figures }
import ./surveys { Offer, Survey }

table Row      | label: Str {
  clearance    | "warm clearance (um)"
  film         | "thinnest film (um)"
  film_angle   | "  found at (deg)"
  eccentricity | "eccentricity ratio"
  temperature  | "oil temperature (C)"
  viscosity    | "viscosity (cSt)"
  friction     | "friction (W)"
  torque       | "friction torque (N m)"
  flow         | "oil flow (L/min)"
  peak         | "peak pressure (kPa)"
  lowest       | "lowest pressure (kPa)"
}

fn Row.cell(self, job: Job, figures: Figures) -> Text {
  match self {
    :clearance => figures.warm_clearance_um.to_fixed(1)
    :film => shown_film(job, figures.film_um, :hundredths)
    :film_angle => figures.film_deg.round().floor_mod(360.0).to_fixed(0)
    :eccentricity => figures.eccentricity.to_fixed(3)
    :temperature => shown_temperature(job, figures.temperature_c, :tenths)
    :viscosity => three_digits(figures.viscosity_cst)
    :friction => three_digits(figures.friction_w)
    :torque => three_digits(figures.torque_nm)
    :flow => three_digits(figures.flow_l_min)
    :peak => three_digits(figures.peak_pa / 1000.0)
    :lowest => written(rounding.lowest_kpa(figures.lowest_pa, job.supply.cavitation_kpa), 0)
  }
}

fn shown_film(job: Job, film_um: F64, precision: Precision) -> Text {
  written(rounding.film_um(film_um, least_film_um(job), precision), precision.places)
}

fn shown_temperature(job: Job, temperature_c: F64, precision: Precision) -> Text {
  rounded = rounding.temperature_c(temperature_c, job.limits.max_temperature_c, precision)
  written(rounded, precision.places)
}

// A clock's bearing and a mill's differ by many powers of ten, so no one count of places suits
// both.
fn three_digits(value: F64) -> Text {
  if value == 0.0 { return "0" }
  value.to_fixed((2.0 - value.abs().log10().floor()).to_int_clamped(0, 12))
}

fn name_of(name: Str) -> Text { printf.replace_control_chars(name) }

fn describe(fault: Fault) -> Str {
  match fault {
    :too_thin => "the film is too thin"
    :too_hot => "the oil is too hot"
    :troubled(trouble) => trouble.message
  }
}

// Nine places leave out only the noise of the arithmetic, as in 4.800000000000001.
fn least_film_um(job: Job) -> F64 { candidates.needed_film_um(job).round_to(9) }

fn limits(job: Job) -> Text {
  film = written(least_film_um(job), 2)
  text = "Every duty needs a film of at least {film} um, and oil of at most {job.limits.max_temperature_c} C.\n"
  shop = job.shop else return text
  "{text}Clearances are cold, as measured at {written(shop.temperature_c, 0)} C.\n"
}

// A column for each duty.
fn figures_table(job: Job, candidate: Candidate) -> Text {
  var rows: List<List<Text>> = [[""] + job.duties.map(duty => duty.name)]
  for row in Row.all {
    if row is :clearance and job.shop is none { continue }
    var cells: List<Text> = [row.label]
    for run in candidate.runs {
      cells.push(if run is :steady(figures) { row.cell(job, figures) } else { "-" })
    }

    rows.push(cells)
  }

  unicode.format_table(rows, [unicode.Align.left] + job.duties.map(_ => unicode.Align.right))
}

fn title(job: Job, candidate: Candidate) -> Text {
  "{name_of(job.oils[candidate.oil].name)} with a clearance of {candidate.clearance_um} um"
}

pub fn verdict(job: Job, candidate: Candidate) -> Text {
  spec oil = name_of(job.oils[candidate.oil].name)
  spec named = "{oil} with a clearance of {candidate.clearance_um} um"
  claim if every run in candidate.runs { meets_limits(job, run) } {
    result.starts_with("{named} is acceptable.\n")
  } else {
    result.starts_with("{named} is rejected.\n")
  }

  var text = "{title(job, candidate)} is "
  text += if candidate.is_acceptable(job) { "acceptable.\n" } else { "rejected.\n" }
  for at, run in candidate.runs {
    for fault in candidates.faults(job, run) {
      text += "  In {name_of(job.duties[at].name)}, {describe(fault)}.\n"
    }
  }

  "{text}{limits(job)}\n{figures_table(job, candidate)}"
}

pub fn recommendation(job: Job, found: Choice) -> Text {
  claim result.starts_with("Choose ") == (found.best is not none)
  claim if found.best is some(best) {
    chosen = found.tried[best]
    oil = name_of(job.oils[chosen.oil].name)
    (first, last) = choice.acceptable_range(job, found.tried, best)
    tightest = found.tried[first].clearance_um
    loosest = found.tried[last].clearance_um
    range = if first == last { "{tightest}" } else { "{tightest} to {loosest}" }
    result.starts_with(
      "Choose {oil} with a clearance of {chosen.clearance_um} um.\nAcceptable clearances with that oil: {range} um.\n"
    )
  } else {
    result.starts_with("No listed oil is acceptable")
  }

  best = found.best
    else return "No listed oil is acceptable at any clearance that was tried.\n{limits(job)}\n{survey_table(job, found.tried)}"

  (first, last) = choice.acceptable_range(job, found.tried, best)
  range = found.tried[first..=last]
  var text = "Choose {title(job, found.tried[best])}.\n"
  text += "Acceptable clearances with that oil: {span(range)} um.\n"
  if range[0].clearance_um == job.sweep().from { text += "Nothing tighter was tried.\n" }
  if range[range.size - 1].clearance_um == job.sweep().to { text += "Nothing looser was tried.\n" }
  "{text}{limits(job)}\n{figures_table(job, found.tried[best])}\n{survey_table(job, found.tried)}"
}

pub fn bore_order(shop: Shop, found: Boring) -> Text {
  claim if found.best is some(best) {
    (smallest, largest) = best.fit.bores_um(found.survey.job.bearing.diameter_mm)
    oil = name_of(found.survey.job.oils[best.oil].name)
    sizes = "Bore to between {millimeters(smallest)} and {millimeters(largest)} mm at {written(shop.temperature_c, 0)} C, and use {oil}.\n"
    fit = "That is a cold clearance of {best.fit.start_um} to {best.fit.loosest_new_um} um.\n"
    makers = if shop.maker_um is some(um) { makers_lines(found.survey, um, best) } else { "" }
    life = "From new to {best.fit.worn_um} um, {worst_figures(found.survey, best)}.\n"
    renewal =
      "Renew the bearing before it wears past {findings.renewal_um(found.survey, best)} um.\n"
    result.starts_with("{sizes}{fit}{makers}{life}{renewal}")
  } else {
    result.starts_with("No listed oil is acceptable")
  }

  claim if found.best is some(best)
      and best.fit.seizes_below_c(shop, found.survey.job.bearing.diameter_mm) is some(lowest_c) {
    result.ends_with("Below {lowest_c} C the shaft may seize.\n")
  }

  survey = found.survey
  job = survey.job
  best = found.best else {
    whole_um = shop.tolerance_um + shop.wear_um
    return "No listed oil is acceptable over a whole fit of {whole_um} um.\n{limits(job)}\n{survey_table(job, survey.tried)}"
  }

  fit = best.fit
  (smallest_um, largest_um) = fit.bores_um(job.bearing.diameter_mm)
  renewal_um = findings.renewal_um(survey, best)
  var text = "Bore to between {millimeters(smallest_um)} and {millimeters(largest_um)} mm "
  text += "at {written(shop.temperature_c, 0)} C, and use {name_of(job.oils[best.oil].name)}.\n"
  text += "That is a cold clearance of {fit.start_um} to {fit.loosest_new_um} um.\n"
  if shop.maker_um is some(maker_um) { text += makers_lines(survey, maker_um, best) }
  text += "From new to {fit.worn_um} um, {worst_figures(survey, best)}.\n"
  text += "Renew the bearing before it wears past {renewal_um} um.\n"
  if renewal_um == job.sweep().to { text += "Nothing looser was tried.\n" }
  if fit.seizes_below_c(shop, job.bearing.diameter_mm) is some(lowest_c) {
    text += "Below {lowest_c} C the shaft may seize.\n"
  }

  text
}

fn makers_lines(survey: Survey, maker_um: Clearance, best: Offer) -> Text {
  claim if best.fit.start_um == maker_um {
    result == "The maker's clearance is {maker_um} um.\n"
  } else {
    result.starts_with(
      "The maker's clearance is {maker_um} um, but no listed oil is acceptable over its fit.\n"
    )
  }

  if best.fit.start_um == maker_um { return "The maker's clearance is {maker_um} um.\n" }
  var reasons = ""
  for at, oil in survey.job.oils {
    rejected = survey.tried[findings.find_rejected(survey, at, maker_um)]

    // The verdict holds the duties' names.
    reasons += "  {name_of(oil.name)} at {rejected.clearance_um} um: {name_of(short_verdict(survey.job, rejected))}\n"
  }

  "The maker's clearance is {maker_um} um, but no listed oil is acceptable over its fit.\n{reasons}"
}

fn millimeters(micrometers: Int) -> Text {
  "{micrometers / 1000}.{(micrometers % 1000).zero_pad(3)}"
}

fn worst_figures(survey: Survey, offer: Offer) -> Text {
  (film_um, temperature_c) = findings.extremes(survey, offer)
  film = shown_film(survey.job, film_um, :tenths)
  oil = shown_temperature(survey.job, temperature_c, :whole)
  "the film is at least {film} um and the oil at most {oil} C"
}

// A row for each stretch of clearances at which an oil gets the same verdict.
fn survey_table(job: Job, tried: [Candidate]) -> Text {
  var rows: List<List<Text>> = [["oil", "clearance (um)", "verdict"]]
  for stretch in stretches(job, tried) {
    rows.push([job.oils[stretch[0].oil].name, span(stretch), short_verdict(job, stretch[0])])
  }

  unicode.format_table(rows, [])
}

fn stretches(job: Job, tried: [Candidate]) -> List<[Candidate]> {
  require every candidate in tried { candidate.runs.size == job.duties.size }

  claim identical(result.flat_map(stretch => stretch), tried)
  claim every stretch in result {
    every candidate in stretch {
      candidate.oil == stretch[0].oil
        and short_verdict(job, candidate) == short_verdict(job, stretch[0])
    }
  }

  tried.chunks_by(candidate => (candidate.oil, short_verdict(job, candidate)))
}

// Names each kind of fault once, with the duties that have it.
fn short_verdict(job: Job, candidate: Candidate) -> Text {
  claim (result == "acceptable") == every run in candidate.runs { meets_limits(job, run) }

  if candidate.is_acceptable(job) { return "acceptable" }
  var duties_by_fault = Map<Text, List<Text>>()
  for at, run in candidate.runs {
    for fault in candidates.faults(job, run) {
      duties_by_fault.get_or_insert(describe(fault), []).push(job.duties[at].name)
    }
  }

  duties_by_fault.map((fault, duties) => "{fault} ({duties.join(", ")})").join("; ")
}

fn span(stretch: [Candidate]) -> Text {
  tightest = stretch[0].clearance_um
  if stretch.size == 1 {
    "{tightest}"
  } else {
    "{tightest} to {stretch[stretch.size - 1].clearance_um}"
  }
}
