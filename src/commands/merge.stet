// The command `merge`, which adds files' segments to another file.
import cli
import io
import /src/refusals
import /src/segments { Segment }
import /src/storage { add_segments, load }

pub type Files = List<cli.File> where it.size > 0

pub data Options {
  into: cli.File,  // the file to add to, which is made if it's missing
}

pub Options is cli.Cli

// Adding a file to itself would let its old segments override one that another run just added.
fn refuse_same_file(source: cli.File, into: cli.File) {
  if io.is_same_file(source.path(), into.path()) { fail refusals.merged_into_itself(source.text()) }
}

// This is for the run's own turn to save. At any other time, another run's save can hide a merge
// into itself: it may make the file just after the paths are compared, or put a new file at the
// name between looking up one path and the other, so that they seem to differ.
fn check_in_turn(sources: [cli.File], into: cli.File, is_into_missing: Bool) {
  for source in sources {
    refuse_same_file(source, into)

    // Taking turns doesn't stop someone from removing the file after this run has read it. Two
    // paths that lead nowhere never compare as the same, though they may have been one file.
    if is_into_missing and io.stat(source.path()) is none { fail io.error(source.path(), :missing) }
  }
}

pub fn run(files: [cli.File], options: Options) {
  // Each file is read in turn, and all their segments are added in that order.
  claim before load(file) {
    load.calls.size < files.size and file.path() == files[load.calls.size].path()
  }

  claim before add_segments(file, added, _) {
    file.path() == options.into.path()
      and load.calls.size == files.size
      and load never failed
      and identical(added, load.calls.flat_map(call => call.result else [])[..])
  }

  claim if succeeds { add_segments.calls.size == 1 and add_segments returned _ }

  // Every one of the files is compared with the one that's saved.
  claim before check_in_turn(sources, into, _) {
    identical(sources, files) and into.path() == options.into.path()
  }

  claim if succeeds { check_in_turn returned _ }

  var added = List<Segment>()
  for file in files {
    // Two hard links have to be caught before the file is read. If another run saved a correction
    // after that, it would part them, and the check in this run's turn would see two files.
    refuse_same_file(file, options.into)
    added.append(load(file))
  }

  add_segments(options.into, added, is_missing => check_in_turn(files, options.into, is_missing))
}
