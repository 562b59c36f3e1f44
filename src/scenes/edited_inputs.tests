// An input whose bytes have changed is noticed, even if it has kept its size and its time.
import server/scenarios {
  CommandResult, power_loss, read_file, remove_file, run_command, write_file,
}
import ../job { Format }
import ../model { Kind, mixed }
import ./helpers {
  Handling, Interrupted, LongOperation, Mate, Touch, boot_id, change_base, command,
  expect_other_job, expect_refusal, expect_right_answer, expect_same_as_new_split, finished_already,
  interrupt_at, kill_at, leave_unfinished, long_command, long_inputs, long_midway, long_pairs,
  max_operations, other_job, pairs_reached, replace_input, touch, with_input, with_long_input,
  with_long_input_as, with_other_base, write_with_fixed_time,
}

// The inputs differ in one barcode, which comes after the part that job.txt has a hash of.
const original: List<Kind> = [:c, :a, :b, :a]

const mended: List<Kind> = [:c, :b, :b, :a]
const padding = "\n".repeat(70_000)

fn write_first_input(kinds: [Kind]) { write_with_fixed_time("r1", padding + model.input(kinds, 1)) }

const starting_again = "pairsplit: starting again, since an input may have changed\n"
const reading_barcode = 92  // A new run reads the barcode that's mended in this operation.

const input_changed = CommandResult {
  exit_code: 1,
  stderr: "pairsplit: an input changed while it was being read\n",
}

// There are few places, so that a later edit often undoes an earlier one.
table Place | pair: Int {
  early     | 600
  middle    | 1300
  last      | 2000
}

type Change = touch(Touch) | base(Mate, Place) | new_boot

fn Change.make(self) {
  match self {
    :touch(what) => touch(what.mate, what.handling)
    :base(mate, place) => change_base(mate, place.pair)
    :new_boot => write_file(boot_id, "boot-{Clock.now().ms()}")
  }
}

type Step = change(Change) | run | kill(LongOperation) | edit_during_run(LongOperation, Mate, Place)
type Steps = List<Step> where it.size <= 8

fn expect_right_answers(steps: [Step], inputs: Format = :plain) {
  with_long_input_as(inputs, () => {
    for step in steps {
      match step {
        :change(change) => change.make()
        :run => expect_right_answer()
        :kill(operation) => _ = kill_at(operation, long_command())
        :edit_during_run(operation, mate, place) =>
          _ = interrupt_at(operation, long_command(), () => change_base(mate, place.pair))
      }
    }

    expect_right_answer()
  })
}

test "a split isn't called finished if its inputs grew meanwhile" with scenarios {
  with_input(mixed, () => {
    // This operation is after the job is saved, and before the last pair is written.
    run = interrupt_at(100, command, () => {
      for mate in 1..=2 { write_file("r{mate}", model.input(mixed + [:a], mate)) }
    })

    expect run.result.stderr == "pairsplit: an input changed while it was being read\n"
    expect read_file("out/summary.tsv") is none
  })
}

test "a split isn't continued if an input was changed far from its start" with scenarios {
  with_input(original, () => {
    write_first_input(original)
    leave_unfinished("a_R1.fastq", 1)
    before = read_file("out/a_R1.fastq")
    write_file("r1", padding + model.input(mended, 1))
    expect_refusal(command, other_job)
    expect read_file("out/a_R1.fastq") == before
  })
}

test "a split starts again if an input was changed far from its start, and its time was put back"
    with scenarios {
  with_input(original, () => {
    write_first_input(original)
    leave_unfinished("a_R1.fastq", 1)
    write_first_input(mended)
    expect run_command(command)
      == CommandResult { stdout: model.summary(mended), stderr: starting_again }

    expect_same_as_new_split()
  })
}

test "a base that changes in either input after it was split reaches the finished files"
    with scenarios {
  with_long_input(() => {
    leave_unfinished("a_R1.fastq", 1)
    mate = each(1, 2)
    change_base(mate, 1000)  // This pair is one of a's.
    expect run_command(command).stderr == starting_again
    expect read_file("out/a_R{mate}.fastq") is some(reads) and reads.contains("\nCAAA")
    expect_same_as_new_split()
  })
}

test "nothing is kept from an input that was changed during a run, and then restored"
    with scenarios {
  with_input(original, () => {
    write_first_input(original)
    operation = each(1..=max_operations)
    Interrupted { result, has_acted } = interrupt_at(operation, "{command} --buffer 100", () => {
      if read_file("out/job.txt") is not none and read_file("out/a_R1.fastq") == "" {
        write_first_input(mended)
      }
    })

    if operation == max_operations { expect not has_acted }  // So no operation was left out.
    if read_file("r1") != padding + model.input(original, 1) {
      if operation <= reading_barcode {
        expect result == CommandResult { stdout: model.summary(mended) }
        remove_file("out/summary.tsv")  // As if it had been killed just before the end.
      } else {
        expect result.stderr == "pairsplit: an input changed while it was being read\n"
      }

      write_first_input(original)
    }

    expect run_command(command).stdout == model.summary(original)
    expect_same_as_new_split()
  })
}

test "a run fails if a base that it has split changes, in place or in a new file" with scenarios {
  with_long_input(() => {
    mate = each(1, 2)
    (is_in_place, has_backup) = (each(false, true), each(false, true))
    result = interrupt_at(long_midway, long_command(), () => {
      expect 1000 <= pairs_reached() < long_pairs
      if has_backup { touch(mate, :link) }
      edited = with_other_base(long_inputs[mate - 1], 1000)
      if is_in_place { change_base(mate, 1000) } else { replace_input("r{mate}", edited) }
    }).result

    expect result == input_changed
    expect run_command(command).stderr == starting_again
    expect_same_as_new_split()
  })
}

test "another file with an input's name fails the run, unless the input was just renamed"
    with scenarios {
  with_long_input(() => {
    is_renamed = each(false, true)
    result = interrupt_at(long_midway, long_command(), () => {
      if is_renamed { touch(1, :rename) }
      replace_input("r1", model.input(mixed, 1))
    }).result

    expect if is_renamed { result.exit_code == 0 } else { result == input_changed }
  })
}

test "a finished split refuses an input whose last two barcodes have changed" with scenarios {
  with_long_input(() => {
    expect run_command(command).exit_code == 0
    edited = long_inputs[0]
      .replace("@p1999 1:N:0:AAAA", "@p1999 1:N:0:GGGG")
      .replace("@p2000 1:N:0:AACC", "@p2000 1:N:0:GGGG")
    expect edited != long_inputs[0]
    write_with_fixed_time("r1", edited)
    expect_other_job(command)
  })
}

test "an edit is noticed even if it comes while a touched input is being read again"
    with scenarios {
  with_long_input(() => {
    expect run_command(command).exit_code == 0
    for mate in 1..=2 { touch(mate, :protect) }

    // Both inputs have been read again by the last of these operations.
    run = interrupt_at(each(1..=48), long_command(), () => change_base(1, 600))
    expect run.result.exit_code == 1
  })
}

test "a finished split still knows its inputs after a power cut, or without its hidden file"
    with scenarios {
  with_long_input(() => {
    expect run_command(command).exit_code == 0
    if each(false, true) { power_loss() } else { remove_file("out/.boot-id") }
    for mate in 1..=2 { touch(mate, :replace) }  // This also puts back times that the cut undid.
    expect run_command(command).stderr == finished_already
    change_base(2, long_pairs)
    expect_other_job(command)
  })
}

test "a run succeeds only with the files of a new split, whatever came before" (steps: Steps)
    with scenarios {
  expect_right_answers(steps)
}

test "a split that was finished in two runs tells each touch from each edit" with scenarios {
  mate = each(1, 2)
  change = if each(false, true) {
    Change.touch(Touch { mate, handling: each(Handling.all) })
  } else {
    Change.base(mate, each(Place.all))
  }

  expect_right_answers([:kill(long_midway), :run, :change(:new_boot), :change(change)])
}

test "a run on gzip inputs succeeds only with the files of a new split" (steps: Steps)
    with scenarios {
  expect_right_answers(steps, :gzip)
}

test "a gzip input's edit is noticed even if the run that resumes unpacks only the new bytes"
    with scenarios {
  expect_right_answers([:kill(long_midway), :edit_during_run(each(1..=40) * 25, 1, :early)], :gzip)
}
