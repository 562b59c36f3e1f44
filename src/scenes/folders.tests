// Which job a folder is for, and whether that job is finished.
import server/scenarios {
  CommandResult, check_concurrent, read_file, remove_file, run_command, write_file,
}
import ../model { Kinds, mixed }
import ./helpers {
  Operation, changed_message, command, expect_finished, expect_other_job, expect_refusal,
  finished_already, folder_contents, gzip_command, kill_at, leave_unfinished, max_operations,
  midway, other_job, with_barcodes, with_input,
}

// Texts that are more or less like a finished split's summary.
type NotSummary = other(Text) | cut(u8) | longer(Text) | without_line(u8) | other_samples | signed

fn NotSummary.text(self) -> Text {
  summary = model.summary(mixed)
  match self {
    :other(text) => text
    :cut(size) => summary[..Int(size) % summary.size]
    :longer(more) => "{summary}{more}\n"
    :without_line(n) => summary.replace("{summary.lines()[Int(n) % summary.lines().size]}\n", "")
    :other_samples => summary.replace("rare", "common")
    :signed => summary.replace("\t0", "\t-1")
  }
}

test "a finished split is left alone" with scenarios {
  with_input(mixed, () => {
    expect run_command(command).exit_code == 0
    remove_file("out/a_R1.fastq")  // The user has taken it away.
    expect run_command(command)
      == CommandResult { stdout: model.summary(mixed), stderr: finished_already }

    expect read_file("out/a_R1.fastq") is none
    expect read_file("out/a_R2.fastq") == model.outputs(mixed)[1].1
  })
}

test "a finished split prints its summary again" (kinds: Kinds) with scenarios {
  with_input(kinds, () => {
    for _ in 0..2 { expect run_command(command).stdout == model.summary(kinds) }
  })
}

test "the empty file that `> out/summary.tsv` makes doesn't finish a split" with scenarios {
  with_input(mixed, () => {
    expect kill_at(midway, "{command} --buffer 100")
    expect read_file("out/a_R1.fastq") != "" and read_file("out/unassigned_R2.fastq") == ""
    write_file("out/summary.tsv", "")
    expect_refusal(command, changed_message("out/summary.tsv"))
  })
}

test "wherever a run is killed, nothing but its own summary finishes the split" (
  operation: Operation,
  other: NotSummary,
) with scenarios {
  with_input(mixed, () => {
    _ = kill_at(operation, "{command} --buffer 100")
    write_file("out/summary.tsv", other.text())
    result = run_command(command)
    expect result.exit_code == 1 and result.stdout == "" and result.stderr.contains("summary.tsv")
    expect read_file("out/summary.tsv") == other.text()

    remove_file("out/summary.tsv")
    expect run_command(command).stdout == model.summary(mixed)
    expect_finished(mixed)
  })
}

test "a split isn't continued with other inputs, samples or mismatches" with scenarios {
  with_input(mixed, () => {
    leave_unfinished("b_R1.fastq", 1)
    before = read_file("out/b_R1.fastq")
    write_file("fewer", "a AAAA\n")
    write_file("longer", model.input(mixed + [:a], 1))
    expect_refusal(
      each("samples r2 r1 out", "samples longer r2 out", "fewer r1 r2 out", "{command} -m 2"),
      other_job,
    )
    expect read_file("out/b_R1.fastq") == before
  })
}

test "a finished split answers for its own samples and inputs, and no others" with scenarios {
  with_barcodes("liver AAAA\nlung CCCC\n", ["AAAA", "CCCC", "AAAT", "GGGG"], () => {
    write_file("barcodes-exchanged", "liver CCCC\nlung AAAA\n")
    write_file("names-exchanged", "lung AAAA\nliver CCCC\n")
    write_file("respelled", "# the same samples\nliver,aaaa\nlung,cccc\n")
    write_file("other-r2", (read_file("r2") else panic("it was written")).replace("TTGA", "TTGC"))
    stdout = "sample\tpairs\nliver\t2\nlung\t1\nunassigned\t1\n"
    finished = CommandResult { stdout, stderr: finished_already }

    expect run_command(command) == CommandResult { stdout }
    expect_other_job("barcodes-exchanged r1 r2 out")
    expect_other_job("names-exchanged r1 r2 out")
    expect run_command("respelled r1 r2 out") == finished
    expect_other_job("samples r1 other-r2 out")
    expect run_command(command) == finished
  })
}

test "a split isn't continued if any one name or barcode in the sheet differs" with scenarios {
  with_input(mixed, () => {
    if each(false, true) { leave_unfinished("b_R1.fastq", 1) } else { _ = run_command(command) }
    var lines = model.sheet().lines().map(line => "{line}\n")
    edit line = lines[each(0..lines.size)]
    line = each("x{line}", line.replace(" ", " C"), line.replace("\n", "+A\n"))
    write_file("samples", lines.join(""))
    expect_other_job(command)
  })
}

test "a sheet that lacks just its last samples is another job's" with scenarios {
  with_input(mixed, () => {
    expect kill_at(midway, "{command} --buffer 100")
    write_file("samples", model.sheet().lines()[..each(1..4)].join("\n"))
    expect_other_job(command)
  })
}

test "a folder is refused with the other choice of --gzip, finished or not" with scenarios {
  with_input(mixed, () => {
    (first, second, how) = each((gzip_command, command, "with"), (command, gzip_command, "without"))
    _ = kill_at(each(midway, max_operations), "{first} --buffer 100")
    before = folder_contents()
    expect_refusal(
      second,
      "the folder holds a split of other inputs or settings: it was begun {how} --gzip",
    )
    expect folder_contents() == before
  })
}

test "a folder that `rm *` has cleared can be used again" with scenarios {
  with_input(mixed, () => {
    expect run_command("{command} -m 0").exit_code == 0
    for name in model.outputs([]).map(file => file.0) + ["job.txt", "summary.tsv"] {
      remove_file("out/{name}")
    }

    expect run_command(command) == CommandResult { stdout: model.summary(mixed) }
    expect_finished(mixed)
  })
}

test "a folder whose .boot-id lost its contents in a power cut can be used again" with scenarios {
  with_input(mixed, () => {
    write_file("out/.boot-id", each("", "\u{0}\u{0}"))
    expect run_command(command) == CommandResult {
      stdout: model.summary(mixed),
      stderr: "pairsplit: starting again, since the machine has restarted or is another one\n",
    }
  })
}

test "two runs in one folder act as if one ran after the other" with scenarios {
  with_input(mixed, () => {
    check_concurrent(command, each(command, "{command} -m 0"), busy: ["another run is using"])
  })
}

test "a plain run and a gzip one in one folder act as if one ran after the other" with scenarios {
  with_input(mixed, () => {
    check_concurrent(gzip_command, each(gzip_command, command), busy: ["another run is using"])
  })
}
