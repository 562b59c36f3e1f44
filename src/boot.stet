// Says whether unfinished outputs can be trusted to be damaged only at their ends.
//
// They aren't synced until the end, since the kernel keeps what a killed process wrote. A power cut
// or a failed sync can leave holes anywhere, which no look at the ends would find. So the folder
// records which boot of the machine holds its writes. It also records the inputs' histories, since
// the ends wouldn't show that earlier reads came from an input that has been changed either.
import io
import ./history { Histories }
import ./spans { Span }

pub const record_name = ".boot-id"

const heading = "pairsplit, in boot "

pub fn id_path() -> Path { "/proc/sys/kernel/random/boot_id" }

fn current_boot() -> List<u8> { concat([heading, io.read(id_path())]) }

pub type Trust = this_boot(Histories) | other_boot | unreadable | unrecorded

pub fn trust(folder: io.Folder) -> Trust {
  recorded = folder.read(record_name) catch io.Error { reason: :missing, .. } { return :unrecorded }
  rest = recorded.strip_prefix(current_boot()) else return :other_boot
  :this_boot(latest_histories(rest) else return :unreadable)
}

// Each line has both histories, and a kill may have cut the last one short.
fn latest_histories(text: [u8]) -> Histories? {
  lines = (try text.utf8()).cut_last('\n').0.lines()
  history.decode(try lines.last())
}

// Whether some other file has the record's name. One of ours may be left over, since `rm *` misses
// it, and a power cut may have left one empty, or with zeros in place of its first sector.
pub fn is_name_taken(folder: io.Folder) -> Bool {
  recorded = folder.read(record_name) catch io.Error { reason: :missing, .. } { return false }
  is_torn = recorded.first_items(heading.size).all(byte => byte == 0) and recorded.is_ascii()
  not (recorded.starts_with(heading) or is_torn)
}

// Keeps the record up to date during a run. `earlier` is what the runs before it read, and `saved`
// is what this one has put in the record.
pub type Recorder {
  folder: read io.Folder,
  earlier: Histories,
  pub readonly histories: Histories,
  saved: List<u8>,
}

pub fn Recorder.new(folder: io.Folder, take histories: Histories) -> Recorder {
  Recorder { folder, earlier: histories, histories, saved: [] }
}

// Adding a line is much quicker than saving the record anew, so that's done until it fills a block.
const block_bytes = 4096

// Call this once the outputs have been trimmed, and before they get anything from the spans. It
// needn't be durable, since it no longer matches after a power cut, whatever is left of it.
pub fn Recorder.record(edit self, spans: [Span; 2]) {
  for mate in 0..2 { @histories[mate] = @earlier[mate].followed_by(spans[mate]) }
  line = history.encode(@histories)
  if @saved.ends_with(line) { return }

  if 0 < @saved.size <= block_bytes - line.size and append(@folder, @saved, line) {
    @saved.extend(line)
    return
  }

  if is_name_taken(@folder) { fail @folder.error(record_name, :exists) }
  fresh = concat([current_boot(), line])
  @folder.save(record_name, fresh, durable: false)
  @saved = fresh
}

// Returns false if the record no longer holds just what was saved.
pub fn append(folder: io.Folder, saved: [u8], line: Str) -> Bool {
  claim never uses files except [
    files.read,
    io.Folder.open_to_write,
    io.File.write_at,
    io.File.close,
  ]
  claim before io.Folder.open_to_write(_, name) { name == record_name }
  claim before io.File.write_at(written, at, _) {
    at == saved.size and any io.Folder.open_to_write returned opened { opened.name == written.name }
  }

  file = folder.open_to_write(record_name, create: false) catch io.Error { reason: :missing, .. } {
    return false
  }

  if file.read_all() != saved { return false }
  file.write_at(saved.size, line)
  file.close()
  true
}

// Writes may have been lost. `is_known` says whether the next run will be able to tell.
pub data Distrusted { cause: io.Error, is_known: Bool }

Distrusted is Shown {
  fn text(self) -> LogLine {
    if @is_known {
      "{@cause}. The next run will start from the first pair"
    } else {
      "{@cause}. The outputs may be damaged, so remove them before you run this again"
    }
  }
}

pub fn distrust(folder: io.Folder, cause: io.Error) -> Distrusted {
  folder.remove(record_name, durable: false) catch _ {
    return Distrusted { cause, is_known: false }
  }

  Distrusted { cause, is_known: true }
}
