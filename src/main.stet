// cheapest plan --jobs FILE --budget SIZE
import cli
import io
import settings
import ./choice
import ./job_list { JobList }
import ./jobs { Jobs }
import ./report

// Keeps a list of jobs within a memory budget, by stopping those with the least work to lose.
type Command =
  | plan(Plan)  // measure once, and show what would be stopped

Command is cli.Cli

data Plan {
  jobs: cli.File,  // the list of jobs, in JSON
  budget: Budget,  // how much memory they may hold in all, such as 48G
}

Plan is cli.Cli { budget as "--budget SIZE" }

data Budget { bytes: Size }

Budget is Shown, FromText {
  misfit = "must be a size with a unit, such as 48G"

  fn text(self) -> Text { "{@bytes}B" }

  // A bare 48 is refused. It would mean bytes, and get every job stopped.
  fn read(text: Str) -> Budget? {
    if not (try text.bytes.last()).is_letter() { return none }
    Budget { bytes: try Size.of(try settings.SizeBase.binary.parse_size(text)) }
  }
}

fn Command.list_path(self) -> Path {
  match self {
    :plan(options) => options.jobs.path()
  }
}

fn find_jobs(path: Path) -> Jobs {
  stat = io.stat(path) else fail io.error(path, :missing)
  list = settings.load(() => settings.read_json<JobList>(cli.given<Command>().list_path()))
  Jobs.find(list.jobs, stat.modified.moment())
}

fn print_plan(watched: Jobs, budget_bytes: Size) {
  measured = watched.measure()
  decision = choice.decide(measured.map(job => job.reading), budget_bytes)
  io.write_stdout(report.describe(measured, budget_bytes, decision))
}

fn main() -> u8 {
  command = cli.read<Command>("cheapest") catch e { return cli.report(e) }
  watched = find_jobs(command.list_path()) catch e { return io.report(2, "cheapest: {e}") }
  match command {
    :plan(options) => print_plan(watched, options.budget.bytes)
  } catch e {
    return io.report(1, "cheapest: {e}")
  }

  0
}
