// The file that the operator is working on.
import io
import ./lanes_file
import ./network { Network }

// `text` is what the file held when it was last read, and `known` has the version that this run
// found or left there. It has several only if a save failed and the file then couldn't be read.
pub type OpenFile { path: Path, text: Text, known: List<Text> }

pub data ChangedElsewhere {}

// The save failed, but the file may hold the new lanes, either for good or until a power loss.
pub data Unsettled { problem: io.Error }

pub fn OpenFile.read(take path: Path) -> OpenFile {
  text = io.read_text(path)
  OpenFile { path, text, known: [text] }
}

// The file as it is now. Reading a pipe for a second time could wait forever, so that's refused.
pub fn OpenFile.read_again(self) -> OpenFile {
  claim if succeeds {
    result.known == [result.text]
      and any io.read_text(from, _) returned text { from == @path and text == result.text }
  }

  if io.stat(@path) is some(found) and found.kind is not :file | :folder {
    fail io.error(@path, :not_file)
  }

  OpenFile.read(@path)
}

// A save would start from a text that describes this network, and replace no other text.
pub spec fn OpenFile.is_source_of(self, network: Network) -> Bool {
  lanes_file.describes(@text, network) and @known == [@text]
}

pub fn OpenFile.network(self) -> Network { lanes_file.parse(@text) }

// Replaces the file in one step, unless somebody else has changed or removed it.
pub fn OpenFile.save(edit self, reordered: Network) {
  claim never uses files except [io.update, io.read]
  claim if succeeds { io.update returned _ }

  updated = lanes_file.with_lanes(@text, reordered)
  var is_writing = false
  io.update(@path, wait: 2s, contents => {
    is_writing = contents is some(found) and @known.any(version => version.bytes == found)
    if not is_writing { fail ChangedElsewhere {} }
    copy updated.bytes
  }) catch io.Error(problem) {
    // Before the write has begun, a file with these lanes could only be somebody else's.
    if not is_writing { fail problem }
    @check_after_failure(updated)
    if @known.has(updated) { fail Unsettled { problem } }
    fail problem
  }

  @known = [updated]
}

// A write that failed may or may not have replaced the file, and only reading it can tell.
fn OpenFile.check_after_failure(edit self, attempted: Text) {
  @known.push_unique(attempted)
  found = io.read(@path) catch _ { return }
  @known.retain(version => version.bytes == found)
}
