// An output that something else removes, cuts or adds to is written again.
import server/scenarios { read_file, read_file_bytes, remove_file, run_command, write_file }
import ../job { Format }
import ../model { mixed }
import ./helpers {
  command_for, expect_finished, gzip_command, interrupt_anywhere, leave_unfinished, output_text,
  resumed_pairs, with_input,
}

type Meddling = remove | empty | shorten | repeat

// Changes an output's size, as another program might, unless all the writing is done.
fn meddle(path: Str, meddling: Meddling, format: Format) {
  if model.outputs(mixed).all(((name, text)) => output_text(name, format) == text) { return }
  text = read_file_bytes(path) else return
  match meddling {
    :remove => remove_file(path)
    :empty => write_file(path, "")
    // A member's last few bytes are zeros, so a hole there would do no harm.
    :shorten => write_file(path, text[..max(text.size - if format is :gzip { 5 } else { 1 }, 0)])
    :repeat => write_file(path, text + text)
  }
}

fn expect_to_survive_meddling(path: Str, meddling: Meddling, format: Format = :plain) {
  arguments = "{command_for(format)} --buffer 100"
  result = interrupt_anywhere(arguments, () => meddle(path, meddling, format))
  if result.exit_code != 0 {
    expect result.exit_code == 1 and result.stderr.contains(path)
    expect read_file("out/summary.tsv") is none
    expect run_command(command_for(format)).exit_code == 0
  }

  expect_finished(mixed, format: format)
}

test "an output that's changed between its writes is written again" with scenarios {
  with_input(mixed, () => expect_to_survive_meddling("out/a_R1.fastq", each(Meddling.all)))
}

test "an output that's changed after its last write is written again" with scenarios {
  with_input(mixed, () => expect_to_survive_meddling("out/c_R2.fastq", each(Meddling.all)))
}

test "an output that's cut during a recovery is written again" with scenarios {
  with_input(mixed, () => {
    leave_unfinished("b_R1.fastq", 1)
    expect_to_survive_meddling("out/a_R2.fastq", each(Meddling.remove, :empty, :shorten))
  })
}

test "a gzip output that's changed between its writes is written again" with scenarios {
  with_input(
    mixed,
    () => expect_to_survive_meddling("out/a_R1.fastq.gz", each(Meddling.all), :gzip),
  )
}

test "a gzip output that's removed, or cut at any byte, is written again" with scenarios {
  with_input(mixed, () => {
    expect run_command("{gzip_command} --buffer 100").exit_code == 0
    remove_file("out/summary.tsv")
    path = each("out/b_R2.fastq.gz", "out/rare_R1.fastq.gz")
    file = read_file_bytes(path) else panic("the run wrote every file")
    kept = each(-1..file.size)
    if kept < 0 { remove_file(path) } else { write_file(path, file[..kept]) }

    // Sample b's last pair is the 8th, and its first is the 3rd.
    wanted = if path.contains("rare") {
      9
    } else if file[1..max(kept, 1)].contains(file[..3]) {
      7
    } else {
      2
    }

    expect resumed_pairs(run_command(gzip_command)) >= wanted
    expect_finished(mixed, format: :gzip)
  })
}
