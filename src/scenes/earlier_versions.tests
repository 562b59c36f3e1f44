// Folders that earlier versions of pairsplit began or finished.
import file_details
import xxh
import server/scenarios {
  CommandResult, main_host, read_file, remove_file, run_command, write_file,
}
import ../job { Format }
import ../model { mixed }
import ./helpers {
  change_base, command, command_for, expect_other_job, expect_refusal, expect_same_as_new_split,
  finished_already, folder_contents, kill_midway, leave_unfinished, listing, long_inputs,
  long_pairs, long_report, touch, with_input, with_long_input, write_with_fixed_time,
}

const begun_earlier =
  "the folder holds an unfinished split that an earlier version of pairsplit began"

// Puts the folder's records in the form that they had before the inputs were hashed.
fn make_folder_old() {
  var record = "pairsplit, in boot first", description = "pairsplit job, version 2\n"
  for mate in 1..=2 {
    metadata = main_host()
      .edit_disk((edit disk) => with Fs, Disk, FileInfo, FileControl = edit disk {
        file_details.metadata("./r{mate}", follow: true) else panic("the input is there")
      })

    record.add("R{mate} inode={metadata.inode} changed={metadata.changed}\n")
    start = xxh.xxh64(long_inputs[mate - 1][..65536]).hex(16)
    description.add("R{mate} size={metadata.size} modified=1000000000000000000 start={start}\n")
  }

  description.add("mismatches 1\nsample a AAAA\nsample b AACC\nsample c GGGG\nsample rare TTTT\n")
  write_file("out/.boot-id", record)
  write_file("out/job.txt", description)
}

// Makes job.txt say what the version that copied each read's third line would have.
fn make_version_2() {
  description = read_file("out/job.txt") else panic("the run saved it")
  expect description.contains("version 3")
  write_file("out/job.txt", description.replace("version 3", "version 2"))
}

test "a split that version 1 began isn't continued, since it matched barcodes by another rule"
    with scenarios {
  with_input(mixed, () => {
    leave_unfinished("b_R1.fastq", 1)
    description = read_file("out/job.txt") else panic("the run saved it")
    write_file("out/job.txt", description.replace("version 3", "version 1"))
    expect_refusal(command, "the folder has a job.txt that this version of pairsplit didn't write")
  })
}

test "a split that an earlier version began isn't finished with that version's reads"
    with scenarios {
  with_long_input(() => {
    kill_midway()
    if each(false, true) { make_folder_old() } else { make_version_2() }
    before = folder_contents()
    expect_refusal(command, begun_earlier)
    expect folder_contents() == before
  })
}

test "an unfinished split of version 2 is refused as that, whatever else its job.txt says"
    with scenarios {
  with_input(mixed, () => {
    leave_unfinished("b_R1.fastq", 1)
    write_file("out/job.txt", "pairsplit job, version 2\n")
    expect_refusal(command, begun_earlier)
  })
}

test "a split that version 2 finished stays as it is, and still answers for its own job alone"
    with scenarios {
  with_long_input(() => {
    format = each(Format.all)
    expect run_command(command_for(format)).exit_code == 0
    make_version_2()
    before = folder_contents()
    expect run_command("{command_for(format)} --unknown 5")
      == CommandResult { stdout: long_report, stderr: finished_already }
    expect folder_contents() == before

    expect_other_job("{command_for(format)} -m 0")
    change_base(2, long_pairs)
    expect_other_job(command_for(format))
  })
}

test "a split that a version without hashes finished still answers after a touch" with scenarios {
  with_long_input(() => {
    expect run_command(command).exit_code == 0
    make_folder_old()
    expect run_command(command).exit_code == 0
    touch(1, :protect)
    expect run_command(command).stderr == finished_already
  })
}

test "a split that a version without hashes finished is listed, unless its count is off"
    with scenarios {
  with_long_input(() => {
    expect run_command(command).exit_code == 0
    make_folder_old()
    touch(1, :protect)
    expect run_command(listing) == CommandResult { stdout: long_report, stderr: finished_already }
    write_with_fixed_time("r1", long_inputs[0].replace("@p1005 1:N:0:CCTT", "@p1005 1:N:0:AAAA"))
    message = "pairsplit: summary.tsv and R1 differ in their numbers of unassigned pairs\n"
    expect run_command(listing)
      == CommandResult { exit_code: 1, stderr: finished_already + message }
  })
}

test "a folder that a version without hashes began can be used again after `rm *`" with scenarios {
  with_long_input(() => {
    kill_midway()
    make_folder_old()
    for name in model.outputs([]).map(file => file.0) + ["job.txt"] { remove_file("out/{name}") }
    expect run_command(command).exit_code == 0
    expect_same_as_new_split()
  })
}
