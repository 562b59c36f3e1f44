// These tests run the real main on a simulated machine.
import server/scenarios { CommandResult, read_file, run_command, write_file }
import ./model { Kind, Kinds, mixed }

const command = "samples r1 r2 out"

fn with_input(kinds: [Kind], scene: fn()) {
  (first, second) = (model.input(kinds, 1), model.input(kinds, 2))
  files: List<(Str, [u8])> = [("samples", model.sheet), ("r1", first), ("r2", second)]
  scenarios.run(main, autostart: false, files: files, scene)
}

fn expect_finished(kinds: [Kind]) {
  for (name, text) in model.outputs(kinds) { expect read_file("out/{name}") == text }
  expect read_file("out/summary.tsv") == model.summary(kinds)
}

fn expect_refusal(arguments: Str, message: Str) {
  expect run_command(arguments) == CommandResult { exit_code: 1, stderr: "pairsplit: {message}\n" }
}

test "the files match the model's, whatever the buffer's size" (kinds: Kinds, buffer: u16)
    with scenarios {
  with_input(kinds, () => {
    expect run_command("{command} --buffer {buffer}")
      == CommandResult { stdout: model.summary(kinds) }
    expect_finished(kinds)
  })
}

test "the user chooses how many mismatches to allow" with scenarios {
  with_input([:a, :near_a], () => {
    expect run_command("{command} -m 0").stdout == model.summary([:a, :far])
  })
}

test "unusable inputs are refused" with scenarios {
  with_input(mixed, () => {
    expect_refusal("samples r1 r3 out", `"r3": no such file or folder`)
    expect_refusal("samples r1 ./r1 out", "R1 and R2 are the same file")
    write_file("empty", "")
    expect_refusal("empty r1 r2 out", "the sample sheet lists no samples")
    expect_refusal(
      "r1 r1 r2 out",
      "sample sheet: line 1: a name may only have letters, digits, _, - and ., and can't begin with .",
    )
    expect run_command("samples r1 r2").exit_code == 2
  })
}

test "a split that meets a bad read isn't called finished" with scenarios {
  with_input(mixed, () => {
    write_file("r2", model.input(mixed[..5], 2))
    expect_refusal(command, `"r2": read 6: the file has ended, but the other has more reads`)
    expect read_file("out/summary.tsv") is none
  })
}

test "a file that was in the folder already isn't overwritten" with scenarios {
  with_input(mixed, () => {
    path = each("out/b_R2.fastq", "out/unassigned_R1.fastq", "out/summary.tsv")
    write_file(path, "mine")
    expect_refusal(command, "\"{path}\": it already exists")
    expect read_file(path) == "mine"
  })
}
