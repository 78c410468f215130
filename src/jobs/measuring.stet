// Takes the readings that a choice goes by.
part of jobs

pub data Measurement { reading: Reading, pid: Int, basis: Basis }

spec fn resident_bytes(jobs: [Job], resident: Residency) -> Int {
  jobs.sum(job => resident.of_all(job.family.living()))
}

// A quick figure that's never less than the total of `measure`. The two claims meet at
// `resident_bytes`.
pub fn Jobs.memory_ceiling(self) -> Int {
  claim every resident: Residency {
    if succeeds and kernel.ceilings_cover(resident) { result >= resident_bytes(@running, resident) }
  }

  var total = 0
  for job in @running { total += memory.ceiling_bytes(job.family.living()) }

  total
}

spec fn Measurement.is_of(self, entry: Entry) -> Bool {
  @reading.name == entry.name
    and @reading.importance == entry.importance
    and @reading.is_protected == entry.is_protected
}

fn Job.measure(self, processes: ProcessTable) -> Measurement {
  claim if succeeds { result.is_of(@entry) and result.pid == @entry.pid }
  claim every resident: Residency {
    if succeeds and kernel.shares_are_within(resident) {
      result.reading.memory_bytes <= resident.of_all(@family.living())
    }
  }

  living = @family.living()
  memory_bytes = memory.private_bytes(living, processes)
  can_signal = living.all(it => not @out_of_reach.has(it.id) and kernel.can_signal(it))
  @measurement(memory_bytes, can_signal)
}

fn Job.measurement(self, memory_bytes: Size, can_signal: Bool) -> Measurement {
  (unsaved_ms, basis) = @progress.unsaved()
  reading = Reading {
    name: @entry.name,
    memory_bytes,
    unsaved_ms,
    importance: @entry.importance,
    is_protected: @entry.is_protected,
    can_signal,
  }

  Measurement { reading, pid: @entry.pid, basis }
}

pub fn Jobs.measure(self) -> List<Measurement> {
  // Each job has one reading, under the name by which it would be stopped.
  claim if succeeds {
    result.size == @running.size and every at, job in @running { result[at].is_of(job.entry) }
  }

  claim every resident: Residency {
    if succeeds and kernel.shares_are_within(resident) {
      result.sum(job => job.reading.memory_bytes) <= resident_bytes(@running, resident)
    }
  }

  var measured = List<Measurement>()
  for job in @running { measured.push(job.measure(@processes)) }

  measured
}

spec fn has_reading_for(measured: [Measurement], entry: Entry) -> Bool {
  any it in measured { it.reading.name == entry.name and it.pid == entry.pid }
}

fn by_name_and_pid(measured: [Measurement]) -> Map<(Text, Int), Reading> {
  claim every it in measured { result.has((it.reading.name, it.pid)) }
  claim every key, reading in result {
    any it in measured { it.reading == reading and key == (it.reading.name, it.pid) }
  }

  Map.of(measured, it => ((it.reading.name, it.pid), it.reading))
}

// Measures the jobs that the list has added since the others were.
pub fn Jobs.measure_added(self, measured: [Measurement]) -> List<Measurement> {
  // Between them, the two lists cover every job.
  claim if succeeds {
    every job in @running {
      has_reading_for(measured, job.entry) or has_reading_for(result, job.entry)
    }
  }

  readings = by_name_and_pid(measured)
  var added = List<Measurement>()
  for job in @running {
    if not readings.has((job.entry.name, job.entry.pid)) { added.push(job.measure(@processes)) }
  }

  added
}

spec fn is_lowered(current: Measurement, job: Job, measured: [Measurement]) -> Bool {
  any memory.ceiling_bytes(members) returned ceiling {
    members == job.family.living() and any earlier in measured {
      earlier.reading.name == job.entry.name
        and current.reading.memory_bytes == min(earlier.reading.memory_bytes, ceiling)
    }
  }
}

// Measuring a large pool takes seconds, so its readings may be out of date by the end, and another
// try would be no better. This is quick. It leaves out the jobs that have ended or been dropped,
// and holds each of the others to its ceiling and to its entry in the list in force.
pub fn Jobs.recheck(edit self, measured: [Measurement]) -> List<Measurement> {
  claim before memory.ceiling_bytes(_) { Jobs.update_processes returned _ }

  // Each job that's left keeps its one reading, under the name by which it would be stopped.
  claim if succeeds {
    result.map(it => it.reading.name)
      == @running.filter(job => has_reading_for(measured, job.entry)).map(job => job.entry.name)
  }

  // The harm: no reading is of a job that has ended, goes by an older list, or has more memory than
  // its job's processes were just found to have.
  claim if succeeds {
    every it in result {
      any job in @running {
        not job.has_ended() and it.is_of(job.entry) and is_lowered(it, job, measured)
      }
    }
  }

  @update_processes()  // The ceiling has to cover a worker that has replaced a measured one.

  readings = by_name_and_pid(measured)
  var current = List<Measurement>()
  for job in @running {
    earlier = readings.get((job.entry.name, job.entry.pid)) else continue
    memory_bytes = min(earlier.memory_bytes, memory.ceiling_bytes(job.family.living()))
    current.push(job.measurement(Size(memory_bytes), earlier.can_signal))
  }

  current
}
