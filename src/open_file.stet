// The file that the operator is working on.
import io
import ./lanes_file
import ./network { Network }

// `text` is what the file held when it was opened. A save that fails may still have replaced the
// file, so `known` has every version of it that this run may have left there.
pub type OpenFile { path: Path, text: Text, known: List<Text> }

pub data ChangedElsewhere {}

pub fn OpenFile.read(take path: Path) -> OpenFile {
  text = io.read_text(path)
  OpenFile { path, text, known: [text] }
}

pub fn OpenFile.network(self) -> Network { lanes_file.parse(@text) }

// Replaces the file in one step, unless somebody else has changed or removed it.
pub fn OpenFile.save(edit self, reordered: Network) {
  claim never uses files except [io.update]
  claim if succeeds { io.update returned _ }

  updated = lanes_file.with_lanes(@text, reordered)
  var is_writing = false
  io.update(@path, wait: 2s, contents => {
    is_writing = contents is some(found) and @known.any(version => version.bytes == found)
    if not is_writing { fail ChangedElsewhere {} }
    copy updated.bytes
  }) catch e {
    // After a refusal, a file with these lanes could only be somebody else's.
    if is_writing { @known.push_unique(updated) }
    fail e
  }

  @known = [updated]
}
