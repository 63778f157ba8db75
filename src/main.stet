// The command line. Exits with 0 if the answer is acceptable, 1 if it isn't, 2 for a mistake in the
// command or the job, and 3 if the report was lost.
import cli
import io
import system
import ./bearings { Clearance }
import ./boring
import ./candidates { meets_limits }
import ./choice
import ./jobs { Job }
import ./plans { Plan }
import ./report

// Solves the oil film in a plain bearing. JOB is a JSON file, or - for standard input.
type Command =
  | choose(job: cli.FileOrDash)  // find the best oil and clearance, and the acceptable range
  | solve(job: cli.FileOrDash, Pick)  // show how one oil and clearance run in each duty
  | bore(job: cli.FileOrDash)  // find the size to cut cold, and the oil. The job needs a shop

data Pick {
  oil: Text,  // the name of one of the job's oils
  // the bore less the shaft's diameter, in micrometers (cold, if the job has a shop)
  clearance: Clearance,
}

Command is cli.Cli
Pick is cli.Cli { oil as "--oil NAME", clearance as "--clearance UM" }

data Mistake { message: Text }

data Answer { report: Text, is_acceptable: Bool }

fn read_job(file: cli.FileOrDash) -> Job {
  jobs.parse(io.reader_or_stdin(file.path()).read_all()) catch e { fail Mistake { message: "{e}" } }
}

fn check_thin_film(job: Job, clearance_um: Clearance) {
  if not job.is_thin_film(clearance_um) {
    fail Mistake {
      message: "a clearance of {clearance_um} um is over 2% of the diameter, too wide for a thin film",
    }
  }
}

fn choose(job: Job) -> Answer {
  claim succeeds == (F64(job.sweep().to) <= 20.0 * job.bearing.diameter_mm)
  claim if succeeds {
    found = choice.choose(job)
    result.report == report.recommendation(job, found)
      and result.is_acceptable == found.tried.any(candidate => candidate.is_acceptable(job))
  }

  claim if succeeds { result.is_acceptable == result.report.starts_with("Choose ") }

  check_thin_film(job, job.sweep().to)
  found = choice.choose(job)
  Answer { report: report.recommendation(job, found), is_acceptable: found.best is not none }
}

fn solve(job: Job, pick: Pick) -> Answer {
  claim succeeds
    == (job.oils.any(listed => listed.name == pick.oil)
      and F64(pick.clearance) <= 20.0 * job.bearing.diameter_mm)

  claim if succeeds {
    any oil, listed in job.oils {
      candidate = candidates.assess(job, oil, pick.clearance)
      listed.name == pick.oil
        and result.report == report.verdict(job, candidate)
        and result.is_acceptable == every run in candidate.runs { meets_limits(job, run) }
    }
  }

  oil = job.oils.find_where(listed => listed.name == pick.oil) else {
    names = job.oils.map(listed => listed.name).join(", ")
    fail Mistake { message: "the job has no oil named {pick.oil}. It has {names}" }
  }

  check_thin_film(job, pick.clearance)
  candidate = candidates.assess(job, oil, pick.clearance)
  Answer { report: report.verdict(job, candidate), is_acceptable: candidate.is_acceptable(job) }
}

fn bore(job: Job) -> Answer {
  claim succeeds
    == (job.shop is some(shop)
      and job.sweep().from + shop.tolerance_um + shop.wear_um <= job.sweep().to
      and (if shop.maker_um is some(maker_um) {
        job.sweep().from <= maker_um
          and maker_um + shop.tolerance_um + shop.wear_um <= job.sweep().to
      })
      and F64(job.sweep().to) <= 20.0 * job.bearing.diameter_mm)

  claim if succeeds and job.shop is some(shop) {
    found = boring.choose(job, Plan(job, shop))
    result.report == report.bore_order(shop, found)
      and result.is_acceptable == (found.best is not none)
  }

  shop = job.shop else fail Mistake { message: "bore needs a job that has a `shop`" }
  sweep = job.sweep()
  check_thin_film(job, sweep.to)
  plan = Plan(job, shop)
  if plan.usual.is_empty() {
    fail Mistake {
      message: "shop.tolerance_um of {shop.tolerance_um} and wear_um of {shop.wear_um} leave no fit between {sweep.from} and {sweep.to} um",
    }
  }

  if shop.maker_um is some(maker_um) and plan.makers is none {
    fail Mistake {
      message: "shop.maker_um of {maker_um} starts a fit of {shop.tolerance_um + shop.wear_um} um that doesn't lie between {sweep.from} and {sweep.to} um",
    }
  }

  found = boring.choose(job, plan)
  Answer { report: report.bore_order(shop, found), is_acceptable: found.best is not none }
}

// Either the report is all that was printed and the code agrees with it, or the code is 3.
spec fn Answer.is_told_by(self, printed: [u8]?, code: u8) -> Bool {
  code == 3 or (printed == @report.bytes and code == if @is_acceptable { 0 } else { 1 })
}

fn main() -> u8 {
  claim every choose(_) returned answer { answer.is_told_by(io.printed(), result) }
  claim every solve(_, _) returned answer { answer.is_told_by(io.printed(), result) }
  claim every bore(_) returned answer { answer.is_told_by(io.printed(), result) }
  claim result != 3 or read_job never called or io.with_stdout failed _

  // Nothing is printed without an answer, and a mistake never exits as an answer does.
  claim before io.with_stdout(_) { choose returned _ or solve returned _ or bore returned _ }
  claim result == 2
    or read_job never called
    or choose returned _
    or solve returned _
    or bore returned _

  claim before choose(job) {
    any read_job(_) returned asked { identical(job, asked) }
  }

  claim before solve(job, _) {
    any read_job(_) returned asked { identical(job, asked) }
  }

  claim before bore(job) {
    any read_job(_) returned asked { identical(job, asked) }
  }

  command = cli.read<Command>("oilfilm") catch e { return cli.report(e) }
  answer = match command {
    :choose(file) => choose(read_job(file))
    :solve(file, pick) => solve(read_job(file), pick)
    :bore(file) => bore(read_job(file))
  } catch mistake {
    return io.report(2, "oilfilm: {system.unquoted_line(mistake.message)}")
  }

  io.with_stdout(print => print(answer.report)) catch e {
    return io.report(3, "oilfilm: the report is incomplete: {e}")
  }

  if answer.is_acceptable { 0 } else { 1 }
}
