// Resuming after a kill, from outputs that may be torn anywhere.
import server/scenarios {
  CommandResult, read_file, read_file_bytes, remove_file, run_command, write_file,
}
import ../job { Format }
import ../model { Kinds, Style, awkward, mixed }
import ./helpers {
  Runs, command, command_for, expect_finished, expect_refusal, expect_same_as_new_split,
  expected_greeting, kill_at, kill_midway, leave_unfinished, max_operations, touch, with_input,
  with_long_input, with_styled_input,
}

fn expect_to_survive_each_kill(style: Style) {
  with_styled_input(mixed, style, () => {
    others = ["out/a.fastq", "out/z_R1.fastq", "out/a_R1.fastq.tmp", "out/job.txt.tmp"]
    for path in others { write_file(path, "mine") }
    operation = each(1..=max_operations)
    was_killed = kill_at(operation, "{command} --buffer 100")
    if operation == 1 { expect was_killed }
    if operation == max_operations { expect not was_killed }  // So no operation was left out.
    expect run_command(command).stdout == model.summary(mixed)
    expect_finished(mixed, style)
    expect others.all(path => read_file(path) == "mine")
  })
}

test "a run goes on from just before the first torn read" with scenarios {
  style = each(Style {}, awkward)
  with_styled_input(mixed, style, () => {
    leave_unfinished(each("b_R1.fastq", "b_R2.fastq"), each(1, 9, 30))
    expect run_command(command) == CommandResult {
      stdout: model.summary(mixed),
      stderr: "pairsplit: resuming after pair 7\n",
    }

    expect_finished(mixed, style)
  })
}

test "a kill before any one file operation changes nothing in the result" with scenarios {
  expect_to_survive_each_kill(Style {})
}

test "no one kill changes the result with CR LF, blank lines, two indexes and old marks"
    with scenarios {
  expect_to_survive_each_kill(awkward)
}

test "every pair comes out once, however often the run is killed" (
  kinds: Kinds,
  style: Style,
  runs: Runs,
) with scenarios {
  with_styled_input(kinds, style, () => {
    for run in runs {
      _ = kill_at(run.operation, "{command} --buffer {run.buffer}")
    }

    expect run_command(command).stdout == model.summary(kinds)
    expect_finished(kinds, style)
  })
}

test "the unassigned files can be split again, and resumed from any byte" with scenarios {
  with_input(mixed, () => {
    expect run_command(command).exit_code == 0
    write_file("more", "late CCTT\n")
    again = "more out/unassigned_R1.fastq out/unassigned_R2.fastq again"
    expect run_command(again).exit_code == 0

    late = "@p6 1:N:0:CCTT split=7,2,157 split=2,1,71\nACG\n+\n@+@\n"
    remove_file("again/summary.tsv")
    write_file("again/late_R1.fastq", late[..each(0..late.size)])
    expect run_command(again) == CommandResult {
      stdout: "sample\tpairs\nlate\t1\nunassigned\t1\n",
      stderr: "pairsplit: resuming after pair 1\n",
    }

    expect read_file("again/late_R1.fastq") == late
  })
}

test "a read that's torn in its qualities is written again, though an editor has ended the line"
    with scenarios {
  with_input([], () => {
    write_file("samples", "liver AAAA\n")
    for mate, last in ["c", "other"] {
      long = "{mate + 1}:N:0:AAAA\nACGTACGT\n+\nIIIIIIII\n"
      write_file("r{mate + 1}", "@a {long}@b {long}@{last} {mate + 1}:N:0:AAAA\nGG\n+\nII\n")
    }

    problem = `"r2": read 3: its name differs from that of its mate`
    expect_refusal("{command} --buffer 1", problem)
    whole = read_file("out/liver_R2.fastq") else panic("the run has written two pairs")
    write_file("out/liver_R2.fastq", "{whole.trim_suffix("III\n")}\n")
    expect_refusal("{command} --buffer 1", "resuming after pair 1\npairsplit: {problem}")
    expect read_file("out/liver_R2.fastq") == whole
  })
}

test "wherever an output is torn, a line ending that's added to it changes no finished file"
    with scenarios {
  with_input(mixed, () => {
    format = each(Format.all)
    expect run_command("{command_for(format)} --buffer 100").exit_code == 0
    remove_file("out/summary.tsv")

    // The first has the input's first pair. The second begins later, and has an empty read.
    path = "out/{each("c_R1.fastq", "b_R2.fastq")}{format.extension}"
    file = read_file_bytes(path) else panic("the run wrote every file")
    write_file(path, concat([file[..each(0..=file.size)], each("\n", "\r\n")]))
    expect run_command(command_for(format)).stdout == model.summary(mixed)
    expect_finished(mixed, format: format)
  })
}

test "a line of .boot-id that a kill has cut short is passed over" with scenarios {
  with_long_input(() => {
    kill_midway()
    record = read_file("out/.boot-id") else panic("the run has written reads")
    expect record.lines().size > 1
    line = record.lines()[1]
    write_file("out/.boot-id", record + line[..each(1, 50, line.size)])
    touch(1, :protect)
    greeting = expected_greeting()
    expect run_command(command).stderr == greeting
    expect_same_as_new_split()
  })
}
