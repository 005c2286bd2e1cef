import system { FakeDisk }
import tasks
import ./listing { list_files }
import ./tests/fake_folder { put }
import ./tests/samples { late }

with Fs, Disk, FileInfo, FileControl = FakeDisk.new()

test "a cancel fails the call, and isn't blamed on a trace" {
  put("a", late)
  folder = grants.readable(".")
  file = list_files(folder).entries[0]
  _ = tasks.within(1s, () => {
    _ = tasks.sleep(2s)
    expect check_file(folder, file, late.size, none) fails io.Error { reason: :canceled, .. }
    expect ringreplay.check_folder(folder) fails io.Error { reason: :canceled, .. }
  })
}
