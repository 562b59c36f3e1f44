// Failing disks, power cuts and restarts of the machine.
import sim
import server/scenarios {
  CommandResult, main_host, power_loss, read_file, remove_file, run_command, set_disk_fault,
  write_file,
}
import ../job { Format }
import ../model { mixed }
import ./helpers {
  boot_id, command, command_for, expect_finished, expect_right_answer, gzip_command, interrupt_at,
  kill_at, leave_unfinished, long_command, midway, touch, with_input, with_long_input,
}

fn save_failure(name: Str) -> Text { "pairsplit: \"out/{name}\": the system reported an error\n" }

// Runs a new or a torn split under faults. If it's called finished then, it has to be.
fn run_under_faults(except: [sim.FaultKind], format: Format) -> CommandResult {
  if each(false, true) { leave_unfinished("c_R2.fastq", 1, format) }
  result = simulate(except: except, () => run_command("{command_for(format)} --buffer 200"))
  if result.exit_code == 0 or read_file("out/summary.tsv") is not none {
    expect_finished(mixed, format: format)
  }

  result
}

fn expect_to_finish_durably(format: Format = :plain) {
  expect run_command(command_for(format)).stdout == model.summary(mixed)
  power_loss()
  expect_finished(mixed, format: format)
}

fn expect_to_finish_in_this_boot(format: Format) {
  with_input(mixed, () => {
    // A power loss brings a new boot id, as in a later test.
    result = run_under_faults(except: [:power_loss], format: format)

    // If a sync failed, and a second fault kept the run from recording that, the next run can't
    // tell. A run that's still alive has to ask the user to remove the outputs, unless all that was
    // lost is the temporary file of the summary or of job.txt.
    if not ["summary.tsv", "job.txt"].any(name => result.stderr == save_failure(name))
        and main_host()
          .edit_disk(disk => disk.has_lost_writes() and disk.files.has("out/.boot-id")) {
      expect result.exit_code == 137 or result.stderr.contains("remove them before you run this")
      for (name, _) in model.outputs(mixed) { remove_file("out/{name}{format.extension}") }
    }

    expect_to_finish_durably(format)
  })
}

fn expect_to_finish_in_new_boot(format: Format) {
  with_input(mixed, () => {
    _ = run_under_faults(except: [], format: format)
    write_file(boot_id, "second")
    expect_to_finish_durably(format)
  })
}

test "writes that a failed sync lost are made again" with scenarios {
  with_input(mixed, () => {
    leave_unfinished("b_R1.fastq", 30)
    set_disk_fault(:error_after(each(2..=11)))  // The first two syncs are of folders.
    expect run_command(command).stderr.contains("The next run will start from the first pair")
    set_disk_fault(:ok)
    expect run_command(command) == CommandResult { stdout: model.summary(mixed) }
    power_loss()
    expect_finished(mixed)
  })
}

test "a failed sync that can't be recorded is put to the user" with scenarios {
  with_input(mixed, () => {
    result = interrupt_at(midway, "{command} --buffer 100", () => {
      main_host().edit_disk((edit disk) => {
        disk.failing_syncs = 1
        disk.denied = ["out/.boot-id"]
      })
    }).result

    expect result.exit_code == 1 and result.stderr.contains("remove them before you run this")
    main_host().edit_disk((edit disk) => disk.denied.clear())
    for (name, _) in model.outputs(mixed) { remove_file("out/{name}") }
    expect_to_finish_durably()
  })
}

test "a split is finished after one of its last files couldn't be synced or cleared away"
    with scenarios {
  with_input(mixed, () => {
    (name, sync) = each(("job.txt", 15), ("summary.tsv", 17))
    result = simulate(
      replay: "error(Disk.sync_yielding, {sync}, failed(other)), error(Disk.unlink, 1, failed(other))",
      () => run_command("{command} --buffer 200"),
    )
    expect result.stderr == save_failure(name)
    expect_to_finish_durably()
  })
}

test "after a kill or a failing disk, the next run finishes the split" with scenarios {
  expect_to_finish_in_this_boot(:plain)
}

test "after a kill or a failing disk, the next run finishes a gzip split" with scenarios {
  expect_to_finish_in_this_boot(:gzip)
}

test "after any failure and a new boot, the next run finishes the split" with scenarios {
  expect_to_finish_in_new_boot(:plain)
}

test "after any failure and a new boot, the next run finishes a gzip split" with scenarios {
  expect_to_finish_in_new_boot(:gzip)
}

test "after a restart of the machine, damage in the middle of a file isn't kept" with scenarios {
  with_input(mixed, () => {
    leave_unfinished("b_R1.fastq", 1)
    write_file("out/a_R1.fastq", model.outputs(mixed)[0].1.replace("@p1", "\u{0}\u{0}\u{0}"))
    write_file(boot_id, "second")
    _ = kill_at(each(1..=160), command)
    expect run_command(command).exit_code == 0
    expect_finished(mixed)
  })
}

test "a long split starts again after a power cut, whatever is left of .boot-id" with scenarios {
  set_time_limit(120s)
  with_long_input(() => {
    _ = kill_at(each(1..=45) * 10, long_command())
    main_host().edit_disk((edit disk) => disk.restart(each(0..10)))
    write_file(boot_id, "second")
    for mate in 1..=2 { touch(mate, :rewrite) }  // This puts back times that the cut undid.
    expect_right_answer()
  })
}

test "a gzip split starts again after a power cut, whatever is left of its outputs" with scenarios {
  with_input(mixed, () => {
    _ = kill_at(each(1..=30) * 10, "{gzip_command} --buffer 100")
    main_host().edit_disk((edit disk) => disk.restart(each(0..10)))
    write_file(boot_id, "second")
    expect_to_finish_durably(:gzip)
  })
}
