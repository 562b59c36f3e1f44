// The list that --unknown prints.
import tasks
import server/scenarios { CommandResult, read_file, remove_file, run_command, write_file }
import ../job { Format }
import ../model { Kinds, Style, mixed }
import ./helpers {
  Allowance, Handling, Interrupted, Packing, Runs, command, command_for, expect_finished,
  expect_refusal, finished_already, folder_contents, interrupt_anywhere, interrupt_at, kill_at,
  listing, long_inputs, long_report, pack_inputs, touch, with_barcodes, with_input, with_long_input,
  with_long_input_as, with_styled_input, write_with_fixed_time,
}

const two_samples = "liver AAAA\nlung AACC\n"

const eleven: List<Text?> = [
  "TTTT", "GGGG", "AAAA", "AAAC", "gggg", "CCCC", "TTTT", "AAAT", "AAAC", "GGGG", "AACC",
]

const eleven_counts = "sample\tpairs\nliver\t2\nlung\t1\nunassigned\t8\n"
const eleven_listed = "{eleven_counts}\nbarcode\tpairs\nGGGG\t3\nAAAC\t2\nTTTT\t2\nCCCC\t1\n"

// Neither changes the first 64 KiB, and the first keeps the size and the number of unassigned
// pairs.
const altered_inputs: List<Text> = [
  long_inputs[0].replace("@p1005 1:N:0:CCTT", "@p1005 1:N:0:GGTT"),
  long_inputs[0].cut_text("@p1990 ").0,
]

test "the commonest unknown barcodes are listed, as many as each run asks for" with scenarios {
  with_barcodes(two_samples, eleven, () => {
    expect run_command("{command} --unknown 2")
      == CommandResult { stdout: "{eleven_counts}\nbarcode\tpairs\nGGGG\t3\nAAAC\t2\n" }
    before = folder_contents()
    for arguments in [command, "{command} --unknown 0"] {
      expect run_command(arguments)
        == CommandResult { stdout: eleven_counts, stderr: finished_already }
    }

    expect run_command("{command} --unknown {each("4", "10", "9".repeat(18), "9".repeat(30))}")
      == CommandResult { stdout: eleven_listed, stderr: finished_already }
    expect read_file("out/summary.tsv") == eleven_counts and folder_contents() == before
  })
}

test "--unknown lists as many as 150 barcodes, if it's asked to" with scenarios {
  // These are the first 160 barcodes of five letters with no A, in byte order.
  unknown = List.filled_by(160, n => {
    [81, 27, 9, 3, 1].map(unit => ["C", "G", "T"][n / unit % 3]).join("")
  })

  barcodes = unknown.reversed() + ["GTTTC", "GTTTC", "GTTCT", "AAAAA"]
  with_barcodes("liver AAAAA\n", barcodes.map(barcode => some(barcode)), () => {
    stdout = "sample\tpairs\nliver\t1\nunassigned\t163\n\nbarcode\tpairs\nGTTTC\t3\nGTTCT\t2\n"
      + unknown[..148].map(barcode => "{barcode}\t1\n").join("")
    expect run_command("{command} --unknown 150") == CommandResult { stdout }
  })
}

test "--unknown takes only a whole number from 0 up" with scenarios {
  with_barcodes(two_samples, eleven, () => {
    result = run_command("{command} --unknown{each(" many", " -1", " 1.5", " 1e3", " +", "=", "")}")
    expect result.exit_code == 2 and result.stdout == "" and folder_contents().is_empty()
  })
}

test "--unknown adds just a heading if no pair is unassigned" with scenarios {
  with_barcodes(two_samples, ["AAAA", "AACG"], () => {
    expect run_command("{command} --unknown 5").stdout
      == "sample\tpairs\nliver\t1\nlung\t1\nunassigned\t0\n\nbarcode\tpairs\n"
  })
}

test "two indexes are listed together, and a missing or empty barcode as none" with scenarios {
  barcodes: List<Text?> = [
    "AAAA+ACGG",
    none,
    "GGGG+TGAA",
    "AAAA+CCGT",
    "AAAA+ACGG",
    "",
    "GGGG+TGAA",
    "AAAA+CCGN",
    "aaaa+acgg",
  ]
  with_barcodes("liver AAAA+CCGT\nlung GGGG+TTCA\n", barcodes, () => {
    expect run_command("{command_for(each(Format.all))} -m 0 --unknown 5").stdout
      == "sample\tpairs\nliver\t1\nlung\t0\nunassigned\t8\n"
        + "\nbarcode\tpairs\nAAAA+ACGG\t3\nGGGG+TGAA\t2\nnone\t2\nAAAA+CCGN\t1\n"
  })
}

test "an empty barcode is ranked as `none`, and isn't counted with one that's spelled so"
    with scenarios {
  with_barcodes(two_samples, ["~", "", "none", "é", "z"], () => {
    expect run_command("{command} --unknown 5").stdout
      .ends_with("pairs\nNONE\t1\nZ\t1\nnone\t1\n~\t1\né\t1\n")
  })
}

test "pairs with no barcode are listed as none when their files are split again" with scenarios {
  with_input([], () => {
    write_file("samples", "liver AAAA\n")
    for mate in 1..=2 {
      write_file("r{mate}", [0, 1, 2].map(n => "@r{n}/{mate}\nAC\n+\nII\n").join(""))
    }

    stdout = "sample\tpairs\nliver\t0\nunassigned\t3\n\nbarcode\tpairs\nnone\t3\n"
    expect run_command(listing) == CommandResult { stdout }
    expect run_command("samples out/unassigned_R1.fastq out/unassigned_R2.fastq again --unknown 5")
      == CommandResult { stdout }
  })
}

test "a header's second word is listed as none only if it's a whole mark" with scenarios {
  with_input([], () => {
    write_file("samples", "liver AAAA\n")
    for mate in 1..=2 {
      headers: List<Text> = [
        "a split=1,1,14 split=1,1,27",
        "b",
        "c split=1,2",
        "d {mate}:N:0:ACGTACGTAC+TTGATTGATC split=4,4,99",
        "e {mate}:N:0:AAAA split=5,1,130",
      ]
      write_file("r{mate}", headers.map(header => "@{header}\nGG\n+\nII\n").join(""))
    }

    expect run_command(listing).stdout
      == "sample\tpairs\nliver\t1\nunassigned\t4\n"
        + "\nbarcode\tpairs\nnone\t2\nACGTACGTAC+TTGATTGATC\t1\nSPLIT=1,2\t1\n"
  })
}

test "a barcode with fewer than one in a thousand of the unassigned pairs isn't listed"
    with scenarios {
  var barcodes = List<Text?>()
  for (barcode, pairs) in [("AAAA", 3), ("GGGG", 1997), ("TTTT", 2), ("CCCC", 1)] {
    barcodes.grow_by(pairs, barcode)
  }

  with_barcodes(two_samples, barcodes, () => {
    expect run_command("{command} --unknown 5").stdout
      == "sample\tpairs\nliver\t3\nlung\t0\nunassigned\t2000\n"
        + "\nbarcode\tpairs\nGGGG\t1997\nTTTT\t2\n"
  })
}

test "--unknown counts exactly among more barcodes than are ever remembered" with scenarios {
  var barcodes = List.filled_by(3000, at => "noise{at}")
  for at in [0, 1500, 2999] { barcodes[at] = "CCCC" }
  for at in [1, 2998] { barcodes[at] = "TTTT" }
  for at in 1..=20 { barcodes[at * 101] = "GGGG" }
  with_barcodes(two_samples, barcodes.map(barcode => some(barcode)), () => {
    expect run_command("{command} --unknown 5").stdout.ends_with("pairs\nGGGG\t20\nCCCC\t3\n")
  })
}

test "the unknown barcodes and the files match the model's, with any gzip and after any kills" (
  kinds: Kinds,
  style: Style,
  packings: [Packing; 2],
  format: Format,
  runs: Runs,
  limit: Allowance,
) with scenarios {
  with_styled_input(kinds, style, () => {
    pack_inputs(kinds, style, packings)
    for index, run in runs {
      _ = kill_at(run.operation, "{command_for(format)} --buffer {run.buffer} --unknown {index}")
    }

    expect run_command("{command_for(format)} --unknown {limit}").stdout
      == model.report(kinds, limit, style)
    expect_finished(kinds, style, format)
  })
}

test "a run that fails lists no unknown barcodes" with scenarios {
  with_barcodes(two_samples, eleven, () => {
    write_file("r2", (read_file("r2") else panic("it was written")).replace("@p9", "@q9"))
    expect_refusal("{command} --unknown 5", `"r2": read 9: its name differs from that of its mate`)
  })
}

test "--unknown is right though the outputs were moved away, cut short or edited" with scenarios {
  with_input(mixed, () => {
    expect run_command(command).exit_code == 0
    path = "out/unassigned_R1.fastq"
    text = read_file(path) else panic("the run wrote every file")
    write_file(path, each(text[..text.size / 2], text.replace("CCTT", "GGTT")))
    if each(false, true) {
      for (name, _) in model.outputs([]) { remove_file("out/{name}") }
    }

    before = folder_contents()
    expect run_command("{command} --unknown 5").stdout == model.report(mixed, 5)
    expect folder_contents() == before
  })
}

test "a touch of R1 while its barcodes are counted does no harm" with scenarios {
  with_long_input_as(each(Format.all), () => {
    expect run_command(command).exit_code == 0
    handling = each(Handling.protect, :replace, :rewrite)
    expect interrupt_anywhere(listing, () => touch(1, handling), limit: 60)
      == CommandResult { stdout: long_report, stderr: finished_already }
  })
}

test "--unknown is right or refused, whenever R1 is changed, and whenever it's put back"
    with scenarios {
  set_time_limit(120s)
  with_long_input(() => {
    expect run_command(command).exit_code == 0
    altered = altered_inputs[each(0, 1)]
    expect altered != long_inputs[0]
    (operation, restoration) = (each(1..=60), 3ms * each(6..=18))
    (Interrupted { result, has_acted }, _) = tasks.all(
      () => interrupt_at(operation, listing, () => {
        write_with_fixed_time("r1", altered, at_once: true)
      }),
      () => {
        _ = tasks.sleep(restoration)
        write_with_fixed_time("r1", long_inputs[0], at_once: true)
      },
    )

    // So none was left out.
    if operation == 60 and restoration == 54ms { expect not has_acted }
    expect if result.exit_code == 0 {
      result.stdout == long_report
    } else {
      result.exit_code == 1 and result.stdout == "" and not result.stderr.contains("summary.tsv")
    }
  })
}

test "a failing disk never gives a wrong list of unknown barcodes" with scenarios {
  with_input(mixed, () => {
    expect run_command(command).exit_code == 0
    result = simulate(() => run_command(listing))
    if result.exit_code == 0 { expect result.stdout == model.report(mixed, 5) }
    expect_finished(mixed)
  })
}
