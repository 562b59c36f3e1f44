const output = "@a 1:N:0:AC split=3,1,60\nAC\n+\nII\n"

test "whatever a kill or a power cut leaves of a plain output is taken for one" {
  kept = output[..each(0..=output.size)]
  expect may_begin_output(kept + each("", "\u{0}", "\u{0}\u{0}II\n"))
}

test "notes and unmarked reads aren't taken for a plain output" {
  expect not may_begin_output(each("notes", "notes\n", "\n", "@a 1:N:0:AC\nAC\n+\nII\n"))
}
