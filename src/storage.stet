// Loads a segment file, or adds to one.
import cli
import io
import ./refusals { Refusal }
import ./segment_file { Unreadable }
import ./segments { Segment }

pub fn load(file: cli.File) -> List<Segment> {
  claim if succeeds {
    last io.read(path, _) returned contents
      and path == file.path()
      and identical(result, segment_file.decode(contents))
  }

  segment_file.decode(io.read(file.path())) catch Unreadable(e) {
    fail refusals.bad_file(file.text(), "{e}")
  }
}

pub fn no_check(_is_missing: Bool) {}

// This is the only way that an existing file changes. Runs take turns, and each is all or nothing.
// `check` may refuse the save. It's called during this run's turn, when no other run can save the
// file, and is told whether the file is missing then.
pub fn add_segments(
  file: cli.File,
  added: [Segment],
  check: readonly fn(Bool) fails Refusal | io.Error = no_check,
) {
  claim never uses files except [files.read, io.update]
  claim before io.update(path, _, _, _) { path == file.path() and not io.update called }
  claim if succeeds { io.update returned _ }

  io.update(file.path(), saved => {
    claim if succeeds { result == segment_file.appended(saved, added) }

    check(saved is none)
    segment_file.appended(saved, added)
  }) catch Unreadable(e) {
    fail refusals.bad_file(file.text(), "{e}")
  }
}
