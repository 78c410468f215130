// Keeps a record of what the guard decides and does, as a line of JSON for each event.
import cores
import io
import json { Json }
import tasks
import ./choice { Choice, Objection, Plan }
import ./job_list { Change, Name }
import ./jobs { Measurement }
import ./progress { Basis }
import ./receipt
import ./scribe
import ./stopping { Outcome }
import ./victims

data JobLine {
  name: Text,
  pid: Int,
  memory_bytes: Int,
  unsaved_ms: Int,
  basis: Basis,
  importance: Int,
  protected: Bool,
  can_signal: Bool,
}

data PlanLine { victims: List<Text>, freed_bytes: Int, cost: Int, objection: Objection? = none }

data Started { time: Moment, budget_bytes: Int }
data CannotFit { time: Moment, budget_bytes: Int, jobs: List<JobLine> }

data Chosen {
  time: Moment,
  budget_bytes: Int,
  jobs: List<JobLine>,
  chosen: PlanLine,
  rejected: List<PlanLine>,
  is_exact: Bool,
}

data Stopped {
  time: Moment,
  victims: List<Text>,
  killed: List<Text>,
  survivors: List<Text>,
  spared: List<Text>? = none,
  saved: List<Text>? = none,
}

data ListChanged { time: Moment, added: List<Name>, removed: List<Name>, changed: List<Name> }
data ListRefused { time: Moment, reason: Text }

type Event =
  | started(Started)
  | cannot_fit(CannotFit)
  | chosen(Chosen)
  | stopped(Stopped)
  | list_changed(ListChanged)
  | list_refused(ListRefused)

Event is Json { tag = :member("event") }

fn job_line(job: Measurement) -> JobLine {
  reading = job.reading
  JobLine {
    name: reading.name,
    pid: job.pid,
    memory_bytes: reading.memory_bytes,
    unsaved_ms: reading.unsaved_ms,
    basis: job.basis,
    importance: reading.importance,
    protected: reading.is_protected,
    can_signal: reading.can_signal,
  }
}

spec fn PlanLine.describes(self, plan: Plan) -> Bool {
  @victims == plan.names()
    and @freed_bytes == victims.memory_of(plan.victims)
    and @cost == plan.cost
}

fn plan_line(plan: Plan, objection: Objection?) -> PlanLine {
  freed_bytes = victims.total_memory(plan.victims)
  PlanLine { victims: plan.names(), freed_bytes, cost: plan.cost, objection }
}

pub type Record { pub readonly file: Path, lock: io.Lock }

// Fails with `busy` if another guard is using the folder. Two guards would each choose victims for
// the same shortage.
pub fn Record.open(folder: Path, budget_bytes: Size) -> Record {
  claim never uses files except [io.make_folders, io.lock, receipt.append]

  io.make_folders(folder)
  record = Record { file: "{folder}/decisions.jsonl", lock: io.lock("{folder}/", 0s) }
  started = Event.started(Started { time: Clock.now(), budget_bytes })
  _ = receipt.append(record.file, json.encode(started))
  record
}

// A task can't drop what it captures, so `close` hands the lock over through this port.
type Holder { lock: io.Lock? }

locked port Held = Holder { give_up }

fn Holder.give_up(edit self) -> io.Lock? { @lock.take() }

// Unlocking the folder is a call on it too. If that isn't answered, the guard's exit unlocks it.
pub fn Record.close(take self) {
  with Held = Holder { lock: take @lock } {
    tasks.limit_waits(
      scribe.write_limit,
      () => cores.without_blocking(unlock),
    ) catch cores.Interrupted(_) {}
  }
}

fn unlock() {
  lock = Held.give_up()
  _ = take lock
}

spec fn has_receipt_for(line: Str) -> Bool {
  any scribe.append_in_time(_) returned :written(written) { written.line == line }
}

// A full or silent disk mustn't leave the choice to the kernel, so the guard carries on without the
// file.
fn Record.append_or_print(self, event: Event) {
  // Each event is written or printed. This takes nothing on trust from the task that writes.
  claim any json.encode<Event>(encoded) returned text {
    encoded == event and (has_receipt_for(text) or io.print_error(text) called)
  }

  line = json.encode(event)
  match scribe.append_in_time(line) {
    :written(written) => if written.line == line { return }
    :failed(e) => Log.line("can't add to the record: {e}")
    :overdue => Log.line("can't add to the record: {@file} isn't answering")
  }

  io.print_error(line)
}

pub fn Record.add_cannot_fit(self, measured: [Measurement], budget_bytes: Size) {
  lines = measured.map(job => job_line(job))
  @append_or_print(:cannot_fit(CannotFit { time: Clock.now(), budget_bytes, jobs: lines }))
}

pub fn Record.add_choice(self, measured: [Measurement], budget_bytes: Size, choice: Choice) {
  claim any Record.append_or_print(_, given) returned _ {
    given is :chosen(event)
      and event.is_exact == choice.is_exact
      and event.chosen.describes(choice.chosen)
      and event.rejected.size == choice.rejected.size
      and every at, line in event.rejected { line.describes(choice.rejected[at]) }
  }

  event = Chosen {
    time: Clock.now(),
    budget_bytes,
    jobs: measured.map(job => job_line(job)),
    chosen: plan_line(choice.chosen, none),
    rejected: choice.rejected.map(plan => plan_line(plan, choice.objection_to(plan))),
    is_exact: choice.is_exact,
  }

  @append_or_print(:chosen(event))
}

pub fn Record.add_outcome(self, names: [Text], outcome: Outcome) {
  claim any Record.append_or_print(_, given) returned _ {
    given is :stopped(event)
      and event.victims == names
      and event.killed == outcome.killed
      and event.survivors == outcome.survivors
      and event.spared == outcome.spared
      and event.saved == outcome.saved
  }

  Outcome { killed, survivors, spared, saved } = outcome
  @append_or_print(:stopped(Stopped {
    time: Clock.now(),
    victims: names,
    killed,
    survivors,
    spared,
    saved,
  }))
}

pub fn Record.add_change(self, time: Moment, change: Change) {
  claim any Record.append_or_print(_, given) returned _ {
    given is :list_changed(event)
      and event.added == change.added
      and event.removed == change.removed
      and event.changed == change.changed
  }

  Change { added, removed, changed } = change
  @append_or_print(:list_changed(ListChanged { time, added, removed, changed }))
}

pub fn Record.add_refusal(self, time: Moment, reason: Str) {
  @append_or_print(:list_refused(ListRefused { time, reason }))
}
