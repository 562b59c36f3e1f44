// A file of the user's is never overwritten, even if it has one of the split's names.
import server/scenarios {
  CommandResult, read_file, read_file_bytes, remove_file, run_command, write_file,
}
import ../gzip/stored
import ../model { Kind, Kinds, Style, mixed }
import ./helpers {
  Operation, boot_id, changed_message, command, expect_finished, expect_refusal, gzip_command,
  interrupt_at, kill_at, leave_unfinished, long_command, long_midway, midway, rename, six_barcodes,
  three_counts, three_samples, with_barcodes, with_input, with_long_input, with_styled_input,
  write_with_fixed_time,
}

type UsersFile = notes(Text) | reads(Kinds, Style) | compressed(List<u8>)

fn UsersFile.contents(self) -> List<u8> {
  match self {
    :notes(text) => concat(["#", text])
    :reads(kinds, style) =>
      concat([model.input([Kind.a] + kinds, 1, Style { ..style, has_old_marks: false })])
    :compressed(bytes) => concat([[0x1f, 0x8b, 8, 0], bytes])
  }
}

type Event = nothing | restart | input_rewritten

// The last is an output of a plain split, which the user has compressed.
const users_files: List<List<u8>> = [
  concat(["my own file\n"]),
  concat(["@a"]),
  stored.member(""),
  stored.member(model.input(mixed, 1)),
  stored.member(model.outputs(mixed)[0].1),
]

test "a file that was in the folder already isn't overwritten" with scenarios {
  with_input(mixed, () => {
    path = each("out/b_R2.fastq", "out/unassigned_R1.fastq", "out/summary.tsv", "out/.boot-id")
    write_file(path, "mine")
    expect_refusal(command, "\"{path}\": it already exists")
    expect read_file(path) == "mine"
  })
}

test "a file with a gzip output's name stops a new gzip split, and not a plain one" with scenarios {
  with_barcodes(three_samples, six_barcodes, () => {
    write_file("out/lung_R2.fastq.gz", "my own file\n")
    expect_refusal(gzip_command, `"out/lung_R2.fastq.gz": it already exists`)
    expect run_command(command) == CommandResult { stdout: three_counts }
    expect read_file("out/lung_R2.fastq.gz") == "my own file\n"
  })
}

test "reads that another program puts in an output's place aren't overwritten" with scenarios {
  with_input(mixed, () => {
    mine = model.input(mixed, 1)
    run = interrupt_at(midway, "{command} --buffer 100", () => write_file("out/a_R1.fastq", mine))
    message = changed_message("out/a_R1.fastq")
    expect run.result == CommandResult { exit_code: 1, stderr: "pairsplit: {message}\n" }
    expect_refusal(command, message)
    expect read_file("out/a_R1.fastq") == mine

    remove_file("out/a_R1.fastq")
    expect run_command(command).exit_code == 0
    expect_finished(mixed)
  })
}

test "reads that another program put in an output's place aren't overwritten after a restart"
    with scenarios {
  with_input(mixed, () => {
    leave_unfinished("b_R1.fastq", 1)
    write_file("out/a_R1.fastq", model.input(mixed, 1))
    write_file(boot_id, "second")
    expect_refusal(command, changed_message("out/a_R1.fastq"))
    expect read_file("out/a_R1.fastq") == model.input(mixed, 1)
  })
}

test "a short file in an output's place isn't taken for a torn read" with scenarios {
  with_input(mixed, () => {
    leave_unfinished("b_R1.fastq", 1)
    write_file("out/a_R1.fastq", "my notes\n")
    expect_refusal(command, changed_message("out/a_R1.fastq"))
    expect read_file("out/a_R1.fastq") == "my notes\n"
  })
}

test "a user's file of one line isn't taken for a torn header that an editor has saved"
    with scenarios {
  with_input(mixed, () => {
    leave_unfinished("b_R1.fastq", 1)
    if each(false, true) { write_file(boot_id, "second") }
    path = each("out/a_R1.fastq", "out/rare_R1.fastq")
    mine = each("@lab: see my notes\n", "@p0 1:N:0:GGGG\n", "@p1 2:N:0:AAAA\n", "@p1\n@p2\n")
    write_file(path, mine)
    expect_refusal(command, changed_message(path))
    expect read_file(path) == mine
  })
}

test "a split that stops at a bad read still tells a user's line from its own torn header"
    with scenarios {
  with_input([], () => {
    write_file("samples", "liver AAAA\n")
    write_file(
      "r1",
      "@a 1:N:0:AAAA\nGG\n+\nII\n@b 1:N:0:AAAT\nGG\n+\nII\n@c 1:N:0:GGGG\nGG\n+\nII\n",
    )
    write_file("r2", "@a 2:N:0:AAAA\nGG\n+\nII\n@b 2:N:0:AAAT\nGG\n+\nII\n")
    (arguments, path) = ("{command} --buffer 1", "out/liver_R1.fastq")
    bad_read = `"r2": read 3: the file has ended, but the other has more reads`
    expect_refusal(arguments, bad_read)

    write_file("out/.boot-id", "pairsplit, in boot another\n")
    restarted = "starting again, since the machine has restarted or is another one"
    expect_refusal(arguments, "{restarted}\npairsplit: {bad_read}")

    write_file(path, "@lab: see my notes\n")
    expect_refusal(arguments, changed_message(path))
    expect read_file(path) == "@lab: see my notes\n"

    write_file(path, "@a 1:N:0:AA\n")
    expect_refusal(arguments, bad_read)
    expect read_file(path)
      == "@a 1:N:0:AAAA split=1,1,22\nGG\n+\nII\n@b 1:N:0:AAAT split=2,2,44\nGG\n+\nII\n"
  })
}

test "a user's file that takes a gzip output's name is left alone" with scenarios {
  with_input(mixed, () => {
    expect kill_at(each(1, midway, 200), "{gzip_command} --buffer 100")
    if each(false, true) { write_file(boot_id, "second") }
    path = each("out/a_R1.fastq.gz", "out/rare_R2.fastq.gz")
    mine = users_files[each(0..users_files.size)]
    write_file(path, mine)
    result = run_command(gzip_command)
    expect result.exit_code == 1 and result.stderr.contains(path) and read_file_bytes(path) == mine

    remove_file(path)
    expect run_command(gzip_command).exit_code == 0
    expect_finished(mixed, format: :gzip)
  })
}

test "a user's file that's added to a gzip output, or replaces it during a run, is left alone"
    with scenarios {
  with_input(mixed, () => {
    path = "out/a_R1.fastq.gz"
    mine = users_files[each(0..users_files.size)]
    is_added = each(false, true)
    run = interrupt_at(midway, "{gzip_command} --buffer 100", () => {
      output = read_file_bytes(path) else panic("the run has made it")
      write_file(path, if is_added { output + mine } else { mine })
    })

    expect run.result.exit_code == 1
    expect_refusal(gzip_command, changed_message(path))
    expect read_file_bytes(path) is some(left) and left.ends_with(mine)
  })
}

test "an input that's moved into an output's place isn't emptied" with scenarios {
  // With old marks, it's like an earlier split's unassigned files, and looks like an output.
  style = Style { has_old_marks: each(false, true) }
  with_styled_input(mixed, style, () => {
    mate = each(1, 2)
    path = "out/unassigned_R{mate}.fastq"
    write_with_fixed_time("./r{mate}", model.input(mixed, mate, style))
    leave_unfinished("b_R1.fastq", 1)
    write_with_fixed_time("out/unassigned_R{mate}.fastq", model.input(mixed, mate, style))
    expect_refusal(
      command.replace("r{mate}", path),
      "\"{path}\": it's an input, and has an output's name. Move it out of the folder",
    )
    expect read_file(path) == model.input(mixed, mate, style)
  })
}

test "an earlier split's gzip output isn't emptied if it's an input with an output's name"
    with scenarios {
  with_input(mixed, () => {
    expect run_command(gzip_command).exit_code == 0
    first = read_file_bytes("out/a_R1.fastq.gz") else panic("the run wrote every file")
    write_with_fixed_time("./r1", first)
    expect run_command("samples r1 out/a_R2.fastq.gz again --gzip").exit_code == 0
    remove_file("again/summary.tsv")
    rename("./r1", "again/a_R1.fastq.gz")
    expect run_command("samples again/a_R1.fastq.gz out/a_R2.fastq.gz again --gzip").stderr
      .contains("it's an input")
    expect read_file_bytes("again/a_R1.fastq.gz") == first
  })
}

test "a summary.tsv that the user makes during a run isn't overwritten" with scenarios {
  with_input(mixed, () => {
    path = "out/summary.tsv"
    run = interrupt_at(midway, "{command} --buffer 100", () => write_file(path, "mine"))
    expect read_file(path) == "mine"
    expect run.result.exit_code == 1 and run.result.stderr.contains(path)
  })
}

test "a .boot-id or a job.txt that the user makes during a run isn't overwritten" with scenarios {
  with_long_input(() => {
    name = each(".boot-id", "job.txt")
    run = interrupt_at(long_midway / 2, long_command(), () => write_file("out/{name}", "mine"))
    expect read_file("out/{name}") == "mine"
    expect run.result.exit_code == 1 and run.result.stderr.contains(name)
  })
}

test "whatever happened after a kill, a user's file with one of the split's names is left alone" (
  operation: Operation,
  event: Event,
  choice: u8,
  file: UsersFile,
) with scenarios {
  with_input(mixed, () => {
    write_with_fixed_time("r1", model.input(mixed, 1))
    _ = kill_at(operation, "{command} --buffer 100")
    if read_file("out/summary.tsv") is not none { remove_file("out/summary.tsv") }
    match event {
      :nothing => {}
      :restart => write_file(boot_id, "second")
      :input_rewritten => write_with_fixed_time("r1", model.input(mixed, 1))
    }

    names = model.outputs([]).map(output => output.0) + ["job.txt", ".boot-id", "summary.tsv"]
    path = "out/{names[Int(choice) % names.size]}"
    write_file(path, file.contents())
    expect run_command(command).exit_code == 1
    expect read_file_bytes(path) == file.contents()

    if path == "out/job.txt" { return }  // Nothing says whose the outputs are any more.
    remove_file(path)
    expect run_command(command).exit_code == 0
    expect_finished(mixed)
  })
}
