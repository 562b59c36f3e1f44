// What a split writes when nothing interrupts it, and which inputs it refuses.
import server/scenarios { CommandResult, read_file, run_command, write_file }
import ../job { Format }
import ../model { Indexes, Kinds, Style, mixed }
import ./helpers {
  Allowance, command, command_for, expect_finished, expect_refusal, output_text, with_barcodes,
  with_input, with_styled_input,
}

type Samples = List<Indexes> where 1 <= it.size <= 5

test "the files match the model's, whatever the buffer's size" (
  kinds: Kinds,
  style: Style,
  buffer: u16,
) with scenarios {
  with_styled_input(kinds, style, () => {
    expect run_command("{command} --buffer {buffer}")
      == CommandResult { stdout: model.summary(kinds) }
    expect_finished(kinds, style)
  })
}

test "each read's third line is written as a bare +" with scenarios {
  with_input([], () => {
    write_file("samples", "liver AAAA\n")
    for mate in 1..=2 {
      (a, b, c) = ("a {mate}:N:0:AAAA", "b {mate}:N:0:AAAT", "c {mate}:N:0:GGGG")
      write_file("r{mate}", "@{a}\nGG\n+{a}\nII\n@{b}\nGG\n+\nII\n@{c}\nGG\n+a note\nII\n")
    }

    format = each(Format.all)
    expect run_command(command_for(format))
      == CommandResult { stdout: "sample\tpairs\nliver\t2\nunassigned\t1\n" }
    for mate in 1..=2 {
      expect output_text("liver_R{mate}.fastq", format)
        == "@a {mate}:N:0:AAAA split=1,1,34\nGG\n+\nII\n@b {mate}:N:0:AAAT split=2,2,56\nGG\n+\nII\n"
      expect output_text("unassigned_R{mate}.fastq", format)
        == "@c {mate}:N:0:GGGG split=3,1,84\nGG\n+\nII\n"
    }
  })
}

test "the user chooses how many mismatches to allow" with scenarios {
  with_input([:a, :near_a], () => {
    expect run_command("{command} -m 0").stdout == model.summary([:a, :far])
  })
}

test "a barcode in small letters goes to the sample that's spelled the same way" with scenarios {
  with_input([], () => {
    write_file("samples", "liver acgt\n")
    for mate in 1..=2 { write_file("r{mate}", "@p {mate}:N:0:acgt\nA\n+\nI\n") }
    expect run_command(command).stdout == "sample\tpairs\nliver\t1\nunassigned\t0\n"
  })
}

test "two indexes share their mismatches, in a spreadsheet's sheet and inputs with CR LF"
    with scenarios {
  sheet = "\u{feff}# plate 1\r\nliver,AAAA+CCCC\r\n\r\nlung-2\taaaa+gggg\r\nskin.b TTTT+AAAA"
  barcodes = ["AAAA+CCCC", "AAAT+CCCG", "AAAA+CCGG", "aaaaa+cccc", "NAAA+GGGN", "TTTT+TTTT"]
  with_input([], () => {
    write_file("samples", sheet)
    for mate in 1..=2 {
      reads = List.filled_by(6, at => "@p{at}/{mate} {mate}:N:0:{barcodes[at]}\r\nGG\r\n+\r\nII")
      write_file("r{mate}", reads.join("\r\n\r\n"))
    }

    expect run_command("{command} -m 2")
      == CommandResult { stdout: "sample\tpairs\nliver\t3\nlung-2\t1\nskin.b\t0\nunassigned\t2\n" }
  })
}

test "each pair goes to the closest sample, whatever its indexes' lengths and letter case" (
  drawn: Samples,
  others: Samples,
  allowed: Allowance,
  sheet_case: u16,
  header_case: u16,
) with scenarios {
  var samples = List<Indexes>(), sheet = "", reads = ""
  for sample in drawn { _ = samples.push_unique(sample) }
  for index, sample in samples { sheet.add("s{index} {sample.text(sheet_case)}\n") }
  barcodes = samples + others
  for index, seen in barcodes {
    reads.add("@p{index} 1:N:0:{seen.text(header_case)}\nA\n+\nI\n")
  }

  with_input([], () => {
    for (path, text) in [("samples", sheet), ("r1", reads), ("r2", reads)] {
      write_file(path, text)
    }

    expect run_command("{command} -m {allowed}").exit_code == 0
    for index, seen in barcodes {
      bin = model.destination(samples, seen, allowed)
      name = if bin < samples.size { "s{bin}" } else { "unassigned" }
      expect read_file("out/{name}_R1.fastq") is some(text) and text.contains("@p{index} ")
    }
  })
}

test "a pair with a mark for its second word is sorted as one with an empty barcode is"
    with scenarios {
  with_input([], () => {
    write_file("samples", "liver AAAA\n")
    for mate in 1..=2 {
      write_file("r{mate}", "@a\nA\n+\nI\n@b split=1,1,14\nA\n+\nI\n")
    }

    expect run_command("{command} -m 4").stdout == "sample\tpairs\nliver\t2\nunassigned\t0\n"
  })
}

test "unusable inputs are refused" with scenarios {
  with_input(mixed, () => {
    expect_refusal("samples r1 r3 out", `"r3": no such file or folder`)
    expect_refusal("samples r1 ./r1 out", "R1 and R2 are the same file")
    write_file("empty", "")
    expect_refusal("empty r1 r2 out", "the sample sheet lists no samples")
    expect_refusal(
      "r1 r1 r2 out",
      "sample sheet: line 1: a name may only have letters, digits, _, - and ., and can't begin with .",
    )
    expect run_command("samples r1 r2").exit_code == 2
  })
}

test "a sheet's bad line is named by its number, with comments counted" with scenarios {
  with_barcodes("liver AAAA\n# a note\nLiver CCCC\n", ["AAAA"], () => {
    expect_refusal(command, "sample sheet: line 3: an earlier sample has that name")
  })
}

test "a split that meets a bad read isn't called finished" with scenarios {
  with_input(mixed, () => {
    write_file("r2", model.input(mixed[..5], 2))
    expect_refusal(command, `"r2": read 6: the file has ended, but the other has more reads`)
    expect read_file("out/summary.tsv") is none
  })
}

test "a read with a zero byte in its header or its third line is malformed" with scenarios {
  with_input([], () => {
    write_file("samples", "liver AAAA\n")
    for mate in 1..=2 {
      write_file("r{mate}", "@a {mate}:N:0:AAAA\nGG\n+\nII\n@b {mate}:N:0:AAAA\nGG\n+\nII\n")
    }

    (path, reads) = each(
      ("r1", "@a 1:N:0:AAAA\nGG\n+\nII\n@b 1:N:0:AAAA \u{0}\nGG\n+\nII\n"),
      ("r2", "@a 2:N:0:AAAA\nGG\n+\nII\n@b 2:N:0:AAAA\nGG\n+\u{0}\u{0}\nII\n"),
    )
    write_file(path, reads)
    expect_refusal(command, "\"{path}\": read 2: it has a zero byte")
  })
}
