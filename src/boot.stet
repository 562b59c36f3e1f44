// Says whether unfinished outputs can be trusted to be damaged only at their ends.
//
// They aren't synced until the end, since the kernel keeps what a killed process wrote. A power cut
// or a failed sync can leave holes anywhere, which no look at the ends would find. So the folder
// records which boot of the machine holds its writes. It also records the inputs' stamp, since the
// ends wouldn't show that earlier reads came from an input that has been changed either.
import io

pub const record_name = ".boot-id"

const heading = "pairsplit, in boot "

fn current_boot() -> List<u8> {
  concat([heading, io.read("/proc/sys/kernel/random/boot_id")])
}

pub type Trust = trusted | other_boot | other_stamp | unrecorded

pub fn trust(folder: io.Folder, stamp: Str) -> Trust {
  recorded = folder.read(record_name) catch io.Error { reason: :missing, .. } { return :unrecorded }
  recorded_stamp = recorded.strip_prefix(current_boot()) else return :other_boot
  if recorded_stamp == stamp.bytes { :trusted } else { :other_stamp }
}

// Whether some other file has the record's name. One of ours may be left over, since `rm *` misses
// it, and a power cut may have left one empty or full of zeros.
pub fn is_name_taken(folder: io.Folder) -> Bool {
  recorded = folder.read(record_name) catch io.Error { reason: :missing, .. } { return false }
  not (recorded.starts_with(heading) or recorded.all(byte => byte == 0))
}

// Call this only once the outputs that weren't trusted have been emptied. It needn't be durable,
// since it no longer matches after a power cut, whatever is left of it.
pub fn record(folder: io.Folder, stamp: Str) {
  folder.save(record_name, concat([current_boot(), stamp]), durable: false)
}

// Writes may have been lost. `is_known` says whether the next run will be able to tell.
pub data Distrusted { cause: io.Error, is_known: Bool }

Distrusted is Shown {
  fn text(self) -> LogLine {
    if @is_known {
      "{@cause}. The next run will start from the first pair"
    } else {
      "{@cause}. The outputs may be damaged, so remove them before you run this again"
    }
  }
}

pub fn distrust(folder: io.Folder, cause: io.Error) -> Distrusted {
  folder.remove(record_name, durable: false) catch _ {
    return Distrusted { cause, is_known: false }
  }

  Distrusted { cause, is_known: true }
}
