// An input that's linked, renamed, protected or replaced by its copy is still the same input.
import server/scenarios { CommandResult, read_file, run_command, write_file }
import ../job { Format }
import ../model { mixed }
import ./helpers {
  Handling, LongOperation, Touch, command, expect_finished, expect_same_as_new_split,
  expected_greeting, finished_already, interrupt_anywhere, interrupt_at, leave_unfinished,
  long_command, pairs_reached, touch, with_input, with_long_input_as, write_with_fixed_time,
}

const opening = 10  // A run has opened its inputs by this operation.

type Touches = List<Touch> where it.size <= 3
data TouchedRun { before: Touches, operation: LongOperation, during: Touches, is_killed: Bool }
type TouchedRuns = List<TouchedRun> where it.size <= 4

fn expect_no_work_lost(runs: [TouchedRun], inputs: Format = :plain) {
  with_long_input_as(inputs, () => {
    last = TouchedRun { before: [], operation: 1, during: [], is_killed: false }
    for run in runs + [last] {
      greeting = expected_greeting()
      reached = pairs_reached()
      for each_touch in run.before { touch(each_touch.mate, each_touch.handling) }
      result = interrupt_at(run.operation, long_command(), () => {
        for each_touch in run.during {
          // A run that hasn't opened an input yet can't find it by its old name.
          if each_touch.handling is :rename and run.operation <= opening { continue }
          touch(each_touch.mate, each_touch.handling)
        }

        if run.is_killed { scenarios.kill() }
      }).result

      expect pairs_reached() >= reached
      if not run.is_killed { expect result.exit_code == 0 and result.stderr == greeting }
    }

    expect_same_as_new_split()
  })
}

test "a run finishes though its input is linked meanwhile" with scenarios {
  with_input(mixed, () => {
    expect interrupt_anywhere("{command} --buffer 100", () => touch(1, :link))
      == CommandResult { stdout: model.summary(mixed) }
    expect_finished(mixed)
  })
}

test "a split resumes though its input was protected after the kill" with scenarios {
  with_input(mixed, () => {
    leave_unfinished("b_R1.fastq", 1)
    touch(1, :protect)
    expect run_command(command).stderr == "pairsplit: resuming after pair 7\n"
    expect_finished(mixed)
  })
}

test "no touch costs any work, whenever it comes" (runs: TouchedRuns) with scenarios {
  expect_no_work_lost(runs)
}

test "no one kind of touch costs any work, of either input, early or late" with scenarios {
  during = [Touch { mate: each(1, 2), handling: each(Handling.all) }]
  expect_no_work_lost([
    TouchedRun { before: [], operation: each(70, 160, 240), during, is_killed: each(false, true) },
  ])
}

test "inputs that are empty while `cp -p` rewrites them cost no work" with scenarios {
  with_input(mixed, () => {
    for mate in 1..=2 { write_with_fixed_time("./r{mate}", model.input(mixed, mate)) }
    leave_unfinished("b_R1.fastq", 1)
    touch(1, :protect)
    _ = interrupt_at(each(1..=600), long_command(), () => {
      for mate in 1..=2 { write_file("r{mate}", "") }
    })

    for mate in 1..=2 { write_with_fixed_time("./r{mate}", model.input(mixed, mate)) }
    greeting = if read_file("out/summary.tsv") is not none {
      finished_already
    } else if read_file("out/b_R1.fastq") == model.outputs(mixed)[2].1 {
      "pairsplit: resuming after pair 9\n"
    } else {
      "pairsplit: resuming after pair 7\n"
    }

    expect run_command(command).stderr == greeting
    expect_finished(mixed)
  })
}

test "no touch of a gzip input costs any work" (runs: TouchedRuns) with scenarios {
  expect_no_work_lost(runs, :gzip)
}

test "a touch of a gzip input after each of several kills costs no work" with scenarios {
  before = [Touch { mate: each(1, 2), handling: each(Handling.protect, :replace) }]
  runs =
    [160, 700, 700].map(operation => TouchedRun { before, operation, during: [], is_killed: true })
  expect_no_work_lost(runs, :gzip)
}
