// Reading gzip inputs, whole or damaged, and writing gzip outputs. Other subjects have their own
// cases with gzip.
import server/scenarios { CommandResult, read_file, run_command, write_file }
import ../gzip/stored
import ../job { Format }
import ../model { Kinds, Style, mixed }
import ./helpers {
  Packing, Runs, command, expect_finished, expect_other_job, expect_refusal, finished_already,
  gzip_command, kill_at, leave_unfinished, long_command, long_inputs, long_pairs, max_operations,
  output_text, pack_inputs, pairs_reached, resumed_pairs, six_barcodes, stored_as, three_counts,
  three_samples, with_barcodes, with_input, with_long_input, with_long_input_as, with_styled_input,
}

// Each of these is in the second of two members, so reads are written before a run meets it.
type Harm = cut_short | bad_block | other_name | other_base | other_length | trailing_text

fn damaged_input(mate: Int, harm: Harm) -> List<u8> {
  var file = stored_as(:gzip, long_inputs[mate - 1])
  read_at = file.find_bytes("@p1000 ") else panic("the input has that pair")
  match harm {
    :cut_short => file.truncate(file.size - 1)
    :bad_block => file[file.size - 13] = 7
    :other_name => file[read_at + 1] = 'q'
    :other_base => file[read_at + 30] = 'C'
    :other_length => file[file.size - 1] = 1
    :trailing_text => file.extend("\u{0}more")
  }

  file
}

fn expect_damage_reported(mate: Int) {
  result = run_command(long_command())
  expect result.exit_code == 1 and result.stdout == "" and read_file("out/summary.tsv") is none
  expect result.stderr.contains("pairsplit: \"r{mate}\": it's a damaged gzip file")
}

// With `--buffer 100`, the buffers of `mixed` end after these pairs.
const buffer_ends: List<Int> = [0, 2, 4, 6, 8, 9]

// Returns the end of the last buffer that's whole in the gzip outputs.
fn last_whole_buffer() -> Int {
  found = buffer_ends.last_where(
    pairs => model.outputs_up_to(pairs, mixed, Style {})
      .all(((name, text)) => (output_text(name, :gzip) else "").starts_with(text))
  )
  found else panic("every file has the first 0 pairs")
}

test "gzip inputs give the files that their texts would, however often the run is killed" (
  kinds: Kinds,
  style: Style,
  packings: [Packing; 2],
  runs: Runs,
) with scenarios {
  with_styled_input(kinds, style, () => {
    pack_inputs(kinds, style, packings)
    for run in runs {
      _ = kill_at(run.operation, "{command} --buffer {run.buffer}")
    }

    expect run_command(command).stdout == model.summary(kinds)
    expect_finished(kinds, style)
  })
}

test "a split of gzip inputs resumes" with scenarios {
  with_input(mixed, () => {
    pack_inputs(mixed, Style {}, [:gzip([7, 0, 100], 3), each(Packing.plain, :gzip([], 0))])
    leave_unfinished("b_R1.fastq", 1)
    expect run_command(command).stderr == "pairsplit: resuming after pair 7\n"
    expect_finished(mixed)
  })
}

test "a gzip input and its unpacked copy are different inputs" with scenarios {
  with_input(mixed, () => {
    write_file("r1.gz", stored.member(model.input(mixed, 1)))
    if each(false, true) { leave_unfinished("b_R1.fastq", 1) } else { _ = run_command(command) }
    expect_other_job("samples r1.gz r2 out")
  })
}

test "each run on a damaged gzip input names it, wherever an earlier one was killed"
    with scenarios {
  with_long_input_as(each(Format.all), () => {
    mate = each(1, 2)
    write_file("r{mate}", damaged_input(mate, each(Harm.all)))
    _ = kill_at(each(1, 160, 240), long_command())
    for _ in 0..2 { expect_damage_reported(mate) }
  })
}

test "a run names a damaged gzip input even if it finds every pair in the outputs already"
    with scenarios {
  with_long_input(() => {
    // With enough blank lines, the last pair is written before the damage is met.
    var file = stored.member(long_inputs[0] + "\n".repeat(300_000))
    file[file.size - 5] ^= 1
    write_file("r1", file)
    expect run_command("{command} --buffer 1").exit_code == 1 and pairs_reached() == long_pairs
    expect_damage_reported(1)
  })
}

test "a bad read in a whole gzip input is reported as a bad read" with scenarios {
  with_input(mixed, () => {
    write_file("r2", stored.member(model.input(mixed[..5], 2)))
    expect_refusal(command, `"r2": read 6: the file has ended, but the other has more reads`)
  })
}

test "an input is called compressed if it was packed twice, or has gzip after its plain reads"
    with scenarios {
  with_input(mixed, () => {
    packed = stored.member(model.input(mixed, 1))
    (file, number) =
      each((stored.member(packed), 1), (concat([model.input(mixed[..2], 1), packed]), 3))
    write_file("r1", file)
    expect_refusal(
      command,
      "\"r1\": read {number}: the file is compressed, and has to be unpacked first",
    )
  })
}

test "gzip outputs unpack to the model's files, however often the run is killed" (
  kinds: Kinds,
  style: Style,
  packings: [Packing; 2],
  runs: Runs,
  buffer: u16,
) with scenarios {
  with_styled_input(kinds, style, () => {
    pack_inputs(kinds, style, packings)
    for run in runs {
      _ = kill_at(run.operation, "{gzip_command} --buffer {run.buffer}")
    }

    expect run_command("{gzip_command} --buffer {buffer}").stdout == model.summary(kinds)
    expect_finished(kinds, style, :gzip)
  })
}

test "a kill before any one file operation costs a gzip split only the buffer being written"
    with scenarios {
  with_input(mixed, () => {
    others = ["out/a_R1.fastq", "out/rare_R2.fastq", "out/z_R1.fastq.gz"]
    for path in others { write_file(path, "mine") }
    operation = each(1..=max_operations)
    was_killed = kill_at(operation, "{gzip_command} --buffer 100")
    if operation == max_operations { expect not was_killed }  // So no operation was left out.
    (reached, was_finished) = (last_whole_buffer(), read_file("out/summary.tsv") is not none)
    result = run_command("{gzip_command} --buffer 300")
    expect result.stdout == model.summary(mixed)
      and (was_finished or resumed_pairs(result) >= reached)
    expect_finished(mixed, format: :gzip)
    expect others.all(path => read_file(path) == "mine")
  })
}

test "gzip outputs can be split again, and an input's name doesn't say what kind it is"
    with scenarios {
  with_barcodes(three_samples, six_barcodes, () => {
    expect run_command(gzip_command) == CommandResult { stdout: three_counts }
    write_file("finer", "exact AAAA\nnear AAAT\n")
    livers = [(1, "AAAA"), (3, "AAAT"), (5, "AAAT")]
    write_file(
      "really-plain.fastq.gz",
      livers.map(((pair, barcode)) => "@p{pair} 2:N:0:{barcode}\nTTGA\n+\nIIII\n").join(""),
    )

    finer = CommandResult { stdout: "sample\tpairs\nexact\t1\nnear\t2\nunassigned\t0\n" }
    expect run_command("finer out/liver_R1.fastq.gz out/liver_R2.fastq.gz again") == finer
    expect run_command("finer out/liver_R1.fastq.gz really-plain.fastq.gz mixed --gzip --buffer 1")
      == finer
    expect run_command("finer out/skin_R1.fastq.gz out/skin_R2.fastq.gz empty")
      == CommandResult { stdout: "sample\tpairs\nexact\t0\nnear\t0\nunassigned\t0\n" }
    expect_refusal(
      command,
      "the folder holds a split of other inputs or settings: it was begun with --gzip",
    )
    expect run_command(gzip_command)
      == CommandResult { stdout: three_counts, stderr: finished_already }
  })
}
