// Words a decision for a person to read.
import unicode
import ./choice { Choice, Decision, Plan }
import ./jobs { Measurement }
import ./victims

pub fn size_text(bytes: Int) -> Text {
  if bytes < 1024 { return "{bytes} B" }
  var amount = F64(bytes) / 1024.0
  for unit in ["KiB", "MiB", "GiB"] {
    if amount < 1023.95 { return "{amount.to_fixed(1)} {unit}" }
    amount /= 1024.0
  }

  "{amount.to_fixed(1)} TiB"
}

fn time_text(ms: Int) -> Text {
  minutes = ms / 60_000
  if minutes >= 60 { return "{minutes / 60}h{(minutes % 60).zero_pad(2)}m" }
  if minutes >= 1 { return "{minutes}m{(ms / 1000 % 60).zero_pad(2)}s" }
  "{ms / 1000}.{(ms % 1000 / 10).zero_pad(2)}s"
}

fn job_row(job: Measurement) -> List<Text> {
  reading = job.reading
  [
    reading.name,
    "{job.pid}",
    size_text(reading.memory_bytes),
    "{time_text(reading.unsaved_ms)} ({job.basis.text})",
    "{reading.importance}",
    if reading.is_protected {
      "protected"
    } else if not reading.can_signal {
      "can't be signaled"
    } else {
      time_text(reading.cost())
    },
  ]
}

fn plan_text(plan: Plan) -> Text {
  freed = size_text(victims.total_memory(plan.victims))
  "{plan.names().join(", ")} (frees {freed}, costs {time_text(plan.cost)})"
}

fn choice_lines(choice: Choice) -> List<Text> {
  var lines: List<Text> = ["Stop:     {plan_text(choice.chosen)}"]
  for plan in choice.rejected {
    lines.push("Rejected: {plan_text(plan)}: {choice.objection_to(plan).text}")
  }

  if not choice.is_exact {
    lines.push("The search was cut short, so a cheaper set may exist.")
  }

  lines
}

pub fn describe(measured: [Measurement], budget_bytes: Size, decision: Decision) -> Text {
  var rows: List<List<Text>> = [["JOB", "PID", "MEMORY", "UNSAVED WORK", "IMPORTANCE", "COST"]]
  for job in measured { rows.push(job_row(job)) }

  used = size_text(measured.sum(job => job.reading.memory_bytes))
  verdict: List<Text> = match decision {
    :fits => ["Nothing has to stop."]
    :cannot_fit => ["Stopping jobs can't free enough, so none is chosen."]
    :stop(choice) => choice_lines(choice)
  }

  usage = "The jobs hold {used}, and the budget is {size_text(budget_bytes)}."
  "{unicode.format_table(rows, [])}\n{usage}\n{verdict.join("\n")}\n"
}
