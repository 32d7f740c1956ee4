import system { FakeDisk }

const opened = "site a 1\nsite b 1\nregion r 1 a b\n"
const reordered = opened.replace("1 a b", "1 b a")

// A save makes fewer calls to the disk than this.
const most_calls = 60

with Fs, Disk, FileInfo, FileControl = FakeDisk.new()

test "if the disk stops answering at any point in a save, a later save still works" {
  io.save("r.lanes", opened)
  var file = OpenFile.read("r.lanes")
  working = each(0..=most_calls)
  Fs.failing_calls = [working] + List.filled(most_calls, 0)
  file.save(lanes_file.parse(reordered)) catch _ { expect working < most_calls }

  Fs.failing_calls = []
  file.save(lanes_file.parse(opened))
  expect io.read_text("r.lanes") == opened
}
