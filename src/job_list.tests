fn change(before: [Entry], after: [Entry]) -> Change { Roster(before).change_to(Roster(after)) }

test "a change names the entries that differ, in order" {
  a = Entry { name: "a", pid: 10, checkpoint: "saved" }
  b = Entry { name: "b", pid: 20 }
  expect change([a, b], [b, a]).is_empty() and change([], []).is_empty()
  expect change([], [b, a]) == Change { added: ["a", "b"] }
  expect change([b, a], []) == Change { removed: ["a", "b"] }

  moved = Entry { ..a, pid: 11, importance: 2 }
  expect change([a, b], [moved, b]) == Change { added: ["a"], removed: ["a"] }

  edited = each(
    Entry { ..a, importance: 2 },
    Entry { ..a, is_protected: true },
    Entry { ..a, checkpoint: "other" },
    Entry { ..a, checkpoint: none },
    Entry { ..a, save_signal: :usr1 },
  )
  expect change([a, b], [b, edited]) == Change { changed: ["a"] }
}
