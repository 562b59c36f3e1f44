// The tests in this folder run the real main on a simulated machine, with a file for each subject.
// All that they share is here. What only one subject uses is at the top of its own file.
import file_details
import sim
import system { FileTime }
import server/scenarios {
  CommandResult, main_host, read_file, read_file_bytes, remove_file, run_command, write_file,
}
import ../gzip/decoder
import ../gzip/stored
import ../job { Format }
import ../main
import ../model { Kind, Style, mixed }

// Commands and messages

pub const command = "samples r1 r2 out"
pub const gzip_command = "{command} --gzip"
pub const listing = "{command} --unknown 5"

pub fn command_for(format: Format) -> Text {
  if format is :gzip { "{command} --gzip" } else { command }
}

pub const other_job = "the folder holds a split of other inputs, samples or mismatches"
pub const finished_already = "pairsplit: this split is finished already\n"

pub fn changed_message(path: Str) -> Text {
  "\"{path}\": something else has changed it. Remove it, and run this again"
}

// Machines with a sheet and two inputs

pub const boot_id = "/proc/sys/kernel/random/boot_id"

pub fn with_input(kinds: [Kind], scene: fn()) { with_styled_input(kinds, Style {}, scene) }

pub fn with_styled_input(kinds: [Kind], style: Style, scene: fn()) {
  (sheet, first, second) =
    (model.sheet(style), model.input(kinds, 1, style), model.input(kinds, 2, style))
  files: List<(Str, [u8])> = [("samples", sheet), ("r1", first), ("r2", second), (boot_id, "first")]
  scenarios.run(main.main, autostart: false, files: files, scene)
}

// The inputs have a pair for each barcode. A header with none has only its first word.
pub fn with_barcodes(sheet: Str, barcodes: [Text?], scene: fn()) {
  with_input([], () => {
    write_file("samples", sheet)
    for (mate, bases) in [(1, "ACGT"), (2, "TTGA")] {
      var reads = ""
      for index, barcode in barcodes {
        comment = barcode.map(letters => " {mate}:N:0:{letters}") else ""
        reads.add("@p{index + 1}{comment}\n{bases}\n+\nIIII\n")
      }

      write_file("r{mate}", reads)
    }

    scene()
  })
}

pub const three_samples = "liver AAAA\nlung CCCC\nskin GGTT\n"
pub const six_barcodes: List<Text?> = ["AAAA", "CCCC", "AAAT", "TTTT", "AAAT", "AACC"]
pub const three_counts = "sample\tpairs\nliver\t3\nlung\t1\nskin\t0\nunassigned\t2\n"

pub type Allowance = Int where 0 <= it <= 4

// How an input is stored: plain, or as gzip with members of these sizes and zeros after them.
pub type Packing = plain | gzip(sizes: List<u8>, zeros: u8)

pub fn Packing.of(self, text: Str) -> List<u8> {
  :gzip(sizes, zeros) = self else return copy text.bytes
  stored.members(text, sizes.map(size => Size(size))) + List.filled(zeros, u8(0))
}

pub fn pack_inputs(kinds: [Kind], style: Style, packings: [Packing; 2]) {
  for index, packing in packings {
    write_file("r{index + 1}", packing.of(model.input(kinds, index + 1, style)))
  }
}

// What a run has left

// Returns what an output holds, given its plain name. An empty file isn't valid gzip.
pub fn output_text(name: Str, format: Format) -> Text? {
  if format is :plain { return read_file("out/{name}") }
  file = try read_file_bytes("out/{name}.gz")
  if file.is_empty() { return none }
  (decoder.unpack(file) catch _ { return none }).into_text()
}

pub fn folder_contents() -> Map<Text, List<u8>> {
  var files = main_host().edit_disk(disk => copy disk.files)
  files.retain((path, _) => path.starts_with("out/"))
  files
}

pub fn expect_finished(kinds: [Kind], style: Style = Style {}, format: Format = :plain) {
  for (name, text) in model.outputs(kinds, style) { expect output_text(name, format) == text }
  expect read_file("out/summary.tsv") == model.summary(kinds)
}

pub fn expect_refusal(arguments: Str, message: Str) {
  expect run_command(arguments) == CommandResult { exit_code: 1, stderr: "pairsplit: {message}\n" }
}

pub fn expect_other_job(arguments: Str) {
  before = folder_contents()
  expect_refusal(arguments, other_job)
  expect before.has("out/job.txt") and folder_contents() == before
}

fn is_same_as_new_split() -> Bool {
  folder = "new-{Clock.now().ms()}"
  expect run_command("samples {input_name(1)} {input_name(2)} {folder}").exit_code == 0
  names = model.outputs([]).map(file => file.0) + ["summary.tsv"]
  names.all(name => read_file("out/{name}") == read_file("{folder}/{name}"))
}

pub fn expect_same_as_new_split() { expect is_same_as_new_split() }

pub fn resumed_pairs(result: CommandResult) -> Int {
  if result.stderr.is_empty() { return 0 }
  result.stderr.trim().trim_prefix("pairsplit: resuming after pair ").to_int()
    else panic("it says: {result.stderr}")
}

// Interrupting a run

pub const max_operations = 400
pub const midway = 130  // A new run has written some of `mixed` by this operation, and not all.

pub type Operation = Int where 1 <= it <= max_operations
pub data KilledRun { operation: Operation, buffer: u8 }
pub type Runs = List<KilledRun> where it.size <= 5
pub data Interrupted { result: CommandResult, has_acted: Bool }

// Runs the command, and calls `act` just before this file operation, unless the run ends first.
pub fn interrupt_at(operation: Int, arguments: Str, act: concurrent fn()) -> Interrupted {
  (result, acted) =
    sim.pause_at_file_operation(operation, 1m, () => run_command(arguments), _ => act())
  Interrupted { result, has_acted: acted is not none }
}

// Returns false if the run ended before it could be killed.
pub fn kill_at(operation: Int, arguments: Str) -> Bool {
  interrupt_at(operation, arguments, () => scenarios.kill()).has_acted
}

// The test is run once for each of the command's file operations, which are fewer than `limit`.
pub fn interrupt_anywhere(
  arguments: Str,
  act: concurrent fn(),
  limit: Int = max_operations,
) -> CommandResult {
  operation = each(1..=limit)
  run = interrupt_at(operation, arguments, act)
  if operation == limit { expect not run.has_acted }  // So no operation was left out.
  run.result
}

// Leaves the folder as a kill might: finished, but for the summary and the end of one file.
pub fn leave_unfinished(name: Str, lost_bytes: Size, format: Format = :plain) {
  expect run_command(command_for(format)).exit_code == 0
  remove_file("out/summary.tsv")
  path = "out/{name}{format.extension}"
  text = read_file_bytes(path) else panic("the run wrote every file")
  write_file(path, text[..text.size - lost_bytes])
}

// Touching and editing an input

const fixed_time = FileTime.from_seconds(1_000_000_000)

// Writes a file and gives it the same time as always, as `cp -p` or an archive might. Unless
// that's to be done at once, a second passes first, so that the file's change time is new.
pub fn write_with_fixed_time(path: Path, text: [u8], at_once: Bool = false) {
  if not at_once { scenarios.wait(1s) }
  write_file(path.display(), text)
  main_host().edit_disk((edit disk) => with Fs, Disk, FileInfo, FileControl = edit disk {
    file_details.set_times(path, fixed_time, fixed_time)
  })
}

fn input_name(mate: Int) -> Text {
  if read_file_bytes("r{mate}") is none { "moved{mate}" } else { "r{mate}" }
}

pub fn rename(from: Path, to: Path) {
  main_host().edit_disk((edit disk) => with Fs, Disk, FileInfo, FileControl = edit disk {
    expect Fs.rename(:path(from), :path(to)) is :done
  })
}

// Gives the file's name to a new one, which has the fixed time.
pub fn replace_input(name: Str, text: [u8]) {
  write_with_fixed_time("./copy", text)
  rename("./copy", "./{name}")
}

// The things that may happen to an input and leave it the same. The last two are `cp -p` to another
// name and then `mv`, and `cp -p` onto the input itself.
pub type Handling = link | rename | give_away | protect | replace | rewrite

pub type Mate = Int where 1 <= it <= 2
pub data Touch { mate: Mate, handling: Handling }

// The input has to have the fixed time if it's to be replaced or rewritten.
pub fn touch(mate: Int, handling: Handling) {
  name = input_name(mate)
  text = read_file_bytes(name) else panic("the input is there")
  scenarios.wait(1s)
  backup = "backup{mate}"

  // An earlier link has to go, since the fake disk lists a file under just one of its names.
  if handling is :link | :rename {
    replace_input(backup, "")
    remove_file(backup)
  }

  match handling {
    :rename => rename("./{name}", "./moved{mate}")
    :replace => replace_input(name, text)
    :rewrite => write_with_fixed_time("./{name}", text)
    else => main_host().edit_disk((edit disk) => with Fs, Disk, FileInfo, FileControl = edit disk {
      if handling is :link { file_details.make_hard_link("./{name}", "./{backup}") }
      if handling is :give_away { file_details.chown("./{name}", 7, 7) }
      if handling is :protect { file_details.chmod("./{name}", 0o444) }
    })
  }
}

pub fn stored_as(format: Format, text: Str) -> List<u8> {
  if format is :gzip { stored.members(text, [100_000]) } else { copy text.bytes }
}

// Returns the input with one pair's first base changed from A to C, or back again.
pub fn with_other_base(input: Str, pair: Int) -> Text {
  header = input.find_bytes("@p{pair} ") else panic("the input has that pair")
  at = header + input[header..].find_or_end('\n') + 1
  "{input[..at]}{if input[at] == 'A' { "C" } else { "A" }}{input[at + 1..]}"
}

// Changes a base in place, and keeps the input's size and time.
pub fn change_base(mate: Int, pair: Int) {
  name = input_name(mate)
  file = read_file_bytes(name) else panic("the input is there")
  (format, input) = if file[0] == '@' {
    (Format.plain, file)
  } else {
    (Format.gzip, decoder.unpack(file))
  }

  write_with_fixed_time("./{name}", stored_as(format, with_other_base(input.utf8_lossy(), pair)))
}

// Long inputs

pub const long_pairs = 2000

// Each of these inputs takes several reads, and most of it is beyond the part that job.txt hashes.
fn long_input(mate: Int) -> Text {
  var text = ""
  for pair in 1..=long_pairs {
    barcode = mixed[pair % mixed.size].barcode
    text.add("@p{pair} {mate}:N:0:{barcode}\n{"A".repeat(50)}\n+\n{"I".repeat(50)}\n")
  }

  text
}

pub const long_inputs: List<Text> = [long_input(1), long_input(2)]

pub const long_report =
  model.report(List.filled_by(long_pairs, at => mixed[(at + 1) % mixed.size]), 5)

pub fn with_long_input(scene: fn()) { with_long_input_as(:plain, scene) }

pub fn with_long_input_as(format: Format, scene: fn()) {
  with_input([], () => {
    for mate in 1..=2 {
      write_with_fixed_time("./r{mate}", stored_as(format, long_inputs[mate - 1]))
    }

    scene()
  })
}

// It has a buffer that suits the long inputs, and whatever names they have now.
pub fn long_command() -> Text {
  "samples {input_name(1)} {input_name(2)} out --buffer 180000"
}

// A new run has about 400 of these, and a recovery may add a thousand.
pub type LongOperation = Int where 1 <= it <= 1500

pub const long_midway = 240  // A new run has split pair 1000 by this operation, and not the last.

pub fn kill_midway() {
  expect interrupt_at(long_midway, long_command(), () => scenarios.kill()).result.exit_code == 137
}

// Returns how many of the long inputs' first pairs are whole in both of their files.
pub fn pairs_reached() -> Int {
  var copies = List.filled(long_pairs + 2, 0)
  for (name, _) in model.outputs([]) {
    text = read_file("out/{name}") else continue
    for lines in text.split('\n').list().chunks(4) {
      if lines.size == 4 and lines[3].size == 50 {
        copies[lines[0][2..].cut(' ').0.to_int() else panic("it's a header")] += 1
      }
    }
  }

  copies[1..].find_where(count => count < 2) else panic("the last count is 0")
}

// What a run on the long inputs should say first, if they're the same as before.
pub fn expected_greeting() -> Text {
  if read_file("out/summary.tsv") is not none { return finished_already }
  pairs = pairs_reached()
  if pairs == 0 { "" } else { "pairsplit: resuming after pair {pairs}\n" }
}

// A finished split has to be refused just when a new one would differ, and any other to finish.
pub fn expect_right_answer() {
  (before, was_finished) = (folder_contents(), read_file("out/summary.tsv") is not none)
  result = run_command(long_command())
  if is_same_as_new_split() {
    expect result.exit_code == 0 and result.stdout == read_file("out/summary.tsv")
  } else {
    expect was_finished
      and result == CommandResult { exit_code: 1, stderr: "pairsplit: {other_job}\n" }
  }

  if was_finished { expect folder_contents() == before }
}
