// A receipt shows that a line was written, whichever tasks it has passed through since. It can't be
// copied, and only this module can make one, so keep `append` as its only function.
import io

const lock_wait = 1s  // Someone who locks the file to read it mustn't hold up a stop.

pub unique type Receipt { pub readonly line: Text }

// This blocks for as long as the disk does.
pub fn append(file: Path, line: Str) -> Receipt {
  claim never uses files except [io.append_lines]
  claim if succeeds {
    any io.append_lines(path, lines, _, _) returned _ {
      path == file and lines == "{result.line}\n".bytes
    }
  }

  io.append_lines(file, "{line}\n", wait: lock_wait)
  Receipt { line }
}
