// Says whether unfinished outputs can be trusted to be damaged only at their ends.
//
// They aren't synced until the end, since the kernel keeps what a killed process wrote. A power cut
// or a failed sync can leave holes anywhere, which no look at the ends would find. So the folder
// records which boot of the machine holds its writes. It also records the inputs' histories, since
// the ends wouldn't show that earlier reads came from an input that has been changed either.
import io
import ./history { Histories }
import ./spans { Span }

pub const record_name = ".boot-id"

const heading = "pairsplit, in boot "

fn current_boot() -> List<u8> {
  concat([heading, io.read("/proc/sys/kernel/random/boot_id")])
}

pub type Trust = this_boot(Histories) | other_boot | unreadable | unrecorded

pub fn trust(folder: io.Folder) -> Trust {
  recorded = folder.read(record_name) catch io.Error { reason: :missing, .. } { return :unrecorded }
  rest = recorded.strip_prefix(current_boot()) else return :other_boot
  :this_boot(history.decode(rest) else return :unreadable)
}

// Whether some other file has the record's name. One of ours may be left over, since `rm *` misses
// it, and a power cut may have left one empty or full of zeros.
pub fn is_name_taken(folder: io.Folder) -> Bool {
  recorded = folder.read(record_name) catch io.Error { reason: :missing, .. } { return false }
  not (recorded.starts_with(heading) or recorded.all(byte => byte == 0))
}

// Keeps the record up to date during a run.
pub type Recorder { folder: read io.Folder, pub readonly histories: Histories, saved: [Span; 2]? }

pub fn Recorder.new(folder: io.Folder, take histories: Histories) -> Recorder {
  Recorder { folder, histories, saved: none }
}

// Call this once the outputs have been trimmed, and before they get anything from the spans. It
// needn't be durable, since it no longer matches after a power cut, whatever is left of it.
pub fn Recorder.record(edit self, spans: [Span; 2]) {
  if @saved == spans { return }
  for mate in 0..2 { @histories[mate].add(spans[mate]) }
  if is_name_taken(@folder) { fail @folder.error(record_name, :exists) }
  @folder.save(record_name, concat([current_boot(), history.encode(@histories)]), durable: false)
  @saved = spans
}

// Writes may have been lost. `is_known` says whether the next run will be able to tell.
pub data Distrusted { cause: io.Error, is_known: Bool }

Distrusted is Shown {
  fn text(self) -> LogLine {
    if @is_known {
      "{@cause}. The next run will start from the first pair"
    } else {
      "{@cause}. The outputs may be damaged, so remove them before you run this again"
    }
  }
}

pub fn distrust(folder: io.Folder, cause: io.Error) -> Distrusted {
  folder.remove(record_name, durable: false) catch _ {
    return Distrusted { cause, is_known: false }
  }

  Distrusted { cause, is_known: true }
}
