// Logs a trouble that lasts, without repeating it each time that it's met.
import system

pub type Warnings { given: Set<Text> = Set() }

pub fn Warnings.new() -> Warnings { Warnings {} }

pub fn Warnings.give(edit self, message: Str) {
  if @given.add(message) { Log.line("{system.unquoted_line(message)}") }
}
