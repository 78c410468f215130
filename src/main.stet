// cheapest plan --jobs FILE --budget SIZE
// cheapest watch --jobs FILE --budget SIZE --records FOLDER [--interval TIME] [--grace TIME]
//                [--follow]
import cli
import io
import settings
import ./checkpoints
import ./choice
import ./guard { Policy }
import ./job_list { JobList }
import ./jobs { Jobs, Readings }
import ./kernel
import ./list_file
import ./receipt
import ./record { Record }
import ./report
import ./stopping

// Signals are only sent to stop the victims that a round of the guard has chosen.
claim never uses ProcessControl except [jobs.Job.signal, jobs.Job.ask_to_save]
claim never uses jobs.Job.signal except [stopping.stop]
claim never uses jobs.Job.ask_to_save except [stopping.stop]
claim never uses jobs.Job.signal except [Jobs.signal, Jobs.terminate, Jobs.ask_to_save]
claim never uses jobs.Job.ask_to_save except [Jobs.ask_to_save]
claim never uses stopping.stop except [guard.run_round]

// The limit on what the guard may read. It touches files only through these, and their own claims
// say what each may do.
claim never uses files except [
  kernel.read,
  kernel.list_names,
  load_list,
  list_file.stat_of,
  checkpoints.examine,
  record.Record.open,
  receipt.append,
  FileInfo.forget_causes,  // These two only say why a call failed.
  FileInfo.take_cause,
]

// Keeps a list of jobs within a memory budget, by stopping those with the least work to lose.
type Command =
  | plan(Plan)    // measure once, and show what would be stopped
  | watch(Watch)  // keep measuring, and stop jobs when they're over budget

Command is cli.Cli

data Plan {
  jobs: cli.File,  // the list of jobs, in JSON
  budget: Budget,  // how much memory they may hold in all, such as 48G
}

Plan is cli.Cli { budget as "--budget SIZE" }

data Watch {
  jobs: cli.File,           // the list of jobs, in JSON
  budget: Budget,           // how much memory they may hold in all, such as 48G
  records: cli.File,        // where to keep decisions.jsonl
  interval: Interval = 1s,  // the pause between measurements
  grace: Grace = 10s,       // how long a victim has to save and exit before SIGKILL
  follow: Bool,             // take up changes to the list, and keep running when it has no jobs
}

Watch is cli.Cli {
  budget as "--budget SIZE"
  records as "--records FOLDER"
  interval as "--interval TIME"
  grace as "--grace TIME"
}

type Interval = Duration where it > 0s, "must be more than 0s"
type Grace = Duration where it >= 0s, "can't be negative"

data Budget { bytes: Size }

Budget is Shown, FromText {
  misfit = "must be a size with a unit, such as 48G"

  fn text(self) -> Text { "{@bytes}B" }

  // A bare 48 is refused. It would mean bytes, and get every job stopped.
  fn read(text: Str) -> Budget? {
    if not (try text.bytes.last()).is_letter() { return none }
    Budget { bytes: try Size.of(try settings.SizeBase.binary.parse_size(text)) }
  }
}

fn Command.list_path(self) -> Path {
  match self {
    :plan(options) => options.jobs.path()
    :watch(options) => options.jobs.path()
  }
}

fn load_list() -> JobList {
  claim never uses files except [settings.read_json]
  claim before settings.read_json<JobList>(path, _) {
    any cli.given<Command>() returned command { path == command.list_path() }
  }

  settings.load(() => settings.read_json<JobList>(cli.given<Command>().list_path()))
}

fn find_jobs(path: Path) -> Jobs {
  stat = list_file.stat_of(path)
  Jobs.find(load_list().jobs, stat.modified.moment())
}

fn print_plan(take watched: Jobs, budget_bytes: Size) {
  measured = watched.recheck(Readings.of(watched.measure()))
  decision = choice.decide(measured.map(job => job.reading), budget_bytes)
  io.write_stdout(report.describe(measured, budget_bytes, decision))
}

fn watch(watched: Jobs, options: Watch) -> u8 {
  Watch { records, budget, interval, grace, follow, .. } = options
  spare_files = kernel.spare_files() catch e { return io.report(2, "cheapest: {e}") }
  log = Record.open(records.path(), budget.bytes) catch e {
    if e.reason is :busy {
      return io.report(2, "cheapest: another guard is using {records}")
    }

    return io.report(2, "cheapest: {e}")
  }

  policy = Policy { budget_bytes: budget.bytes, interval, grace, follows: follow, spare_files }
  guard.watch(watched, policy, log, options.jobs.path(), load_list)
  Log.line("every job has ended")
  log.close()
  0
}

fn run(command: Command) -> u8 {
  claim if command is :plan(_) { ProcessControl.signal_exact never called }

  watched = find_jobs(command.list_path()) catch e { return io.report(2, "cheapest: {e}") }
  match command {
    :plan(options) => print_plan(watched, options.budget.bytes)
    :watch(options) => return watch(watched, options)
  }

  0
}

fn main() -> u8 {
  command = cli.read<Command>("cheapest") catch e { return cli.report(e) }
  run(command) catch e { io.report(1, "cheapest: {e}") }
}
