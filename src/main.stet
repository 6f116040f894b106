// Reads the command line, and runs its command. Only this module, storage.stet and those in
// commands/ read files, write them or print.
import cli
import io
import system
import ./commands/extract
import ./commands/fit
import ./commands/lookup { print_positions, print_states }
import ./commands/merge
import ./refusals { Refusal }
import ./reports
import ./storage { add_segments, load }

// Stores trajectories as segments of Chebyshev polynomials.
type Command =
  // fit a CSV table of time,x,y,z and add it to a file
  | fit(points: cli.FileOrDash, fit.Options)
  // list a file's segments, oldest first
  | list(file: cli.File)
  // print an object's position from a center
  | position(lookup.Options)
  // print an object's position and velocity from a center
  | state(lookup.Options)
  // add files' segments to another file, in order, so that the last one wins
  | merge(files: merge.Files, merge.Options)
  // copy a range of time to a new file
  | extract(file: cli.File, extract.Options)

Command is cli.Cli

// A stored file only ever changes by having segments added. `save_new` replaces nothing.
claim never uses files except [files.read, add_segments, io.save_new]

fn run(command: Command) {
  // Answers come from the file that was named, for the bodies and times that were asked for.
  claim before print_positions(segments, object, center, times) {
    command is :position(options)
      and last load(source) returned loaded
      and options.asks_for(source, object, center, times)
      and identical(segments, loaded[..])
  }

  claim before print_states(segments, object, center, times) {
    command is :state(options)
      and last load(source) returned loaded
      and options.asks_for(source, object, center, times)
      and identical(segments, loaded[..])
  }

  claim after load(_) returned _ { command is not :position(_) or print_positions called }
  claim after load(_) returned _ { command is not :state(_) or print_states called }

  // The other commands get just what the command line gave, with a merge's files in its order.
  claim before fit.run(points, options) { identical(command, Command.fit(points, options)) }
  claim before extract.run(file, options) { identical(command, Command.extract(file, options)) }
  claim before merge.run(files, options) {
    command is :merge(named, given) and identical(files, named[..]) and identical(options, given)
  }

  match command {
    :fit(points, options) => fit.run(points, options)
    :list(file) => io.write_stdout(reports.listing(load(file)))
    :position(options) =>
      print_positions(load(options.file), options.object, options.center, options.times())
    :state(options) =>
      print_states(load(options.file), options.object, options.center, options.times())
    :merge(files, options) => merge.run(files, options)
    :extract(file, options) => extract.run(file, options)
  }
}

fn report(exit_code: u8, message: Str) -> u8 {
  io.report(exit_code, "sail: {system.unquoted_line(message)}")
}

fn main() -> u8 {
  command = cli.read<Command>("sail", reject_repeats: true) catch e { return cli.report(e) }
  run(command) catch e {
    return match e {
      Refusal(refusal) => report(refusal.exit_code, refusal.message)
      io.Error(reason) => report(2, "{reason.unquoted()}")
    }
  }

  0
}
