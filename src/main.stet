// Reads the command line, and runs its command. Only this module, storage.stet and those in
// commands/ read files, write them or print.
import cli
import io
import system
import ./bodies { Body }
import ./chains { Answer, Query, State }
import ./commands/extract
import ./commands/fit
import ./commands/merge
import ./indexes { Index }
import ./pieces { Vector }
import ./ranges { Range }
import ./refusals { Refusal }
import ./reports
import ./segments { Segment }
import ./storage { add_segments, load }
import ./times { Span, Time }
import ./tracks

// Stores trajectories as segments of Chebyshev polynomials.
type Command =
  // fit a CSV table of time,x,y,z and add it to a file
  | fit(points: cli.FileOrDash, fit.Options)
  // list a file's segments, oldest first
  | list(file: cli.File)
  // print an object's position from a center
  | position(Lookup)
  // print an object's position and velocity from a center
  | state(Lookup)
  // add files' segments to another file, in order, so that the last one wins
  | merge(files: merge.Files, merge.Options)
  // copy a range of time to a new file
  | extract(file: cli.File, extract.Options)

data Lookup {
  file: cli.File,
  object: Body,
  center: Body,
  listed: List<Time>,
  start: Time?,        // in place of TIMES, the time of a range's first row
  end: Time?,          // the time of its last row; a date means the midnight that begins it
  step: ranges.Step?,  // the time between its rows, such as 60 or 0.25
}
  where (start is none) == (step is none) and (end is none) == (step is none),
    "--from, --to and --step are needed together",
    listed.is_empty() != (step is none), "give either TIMES, or else --from, --to and --step",
    (start, end) is not (some(first), some(last)) or first <= last, "--from is after --to",
    (range_of(start, end, step)?.row_count() else 0) <= 2_000_000,
    "a range can't have over 2,000,000 rows"

fn range_of(start: Time?, end: Time?, step: ranges.Step?) -> Range? {
  Range { span: Span { start: try start, end: try end }, step: try step }
}

// From here on, a range is the same as a list of its times.
fn Lookup.times(self) -> List<Time> {
  claim if (@start, @end, @step) is (some(start), some(end), some(step)) {
    result == Range { span: Span { start, end }, step }.times()
  } else {
    result == @listed
  }

  if range_of(@start, @end, @step) is some(range) { range.times() } else { @listed }
}

Command is cli.Cli

Lookup is cli.Cli {
  file as "FILE",
  object as "OBJECT",
  center as "CENTER",
  listed as "TIMES",
  start as "--from TIME",
  end as "--to TIME",
  step as "--step SECONDS"
}

// A stored file only ever changes by having segments added. `save_new` replaces nothing.
claim never uses files except [files.read, add_segments, io.save_new]

fn position_at(index: Index, query: Query) -> Vector {
  proved require index.span.has(query.at)
  claim if chains.position(index.segments, query) is :found(position) {
    succeeds and identical(result, position)
  } else {
    fails
  }

  refusals.found_or_refused(index.position(query), index.segments, query)
}

fn state_at(index: Index, query: Query) -> State {
  proved require index.span.has(query.at)
  claim if chains.state(index.segments, query) is :found(state) {
    succeeds and identical(result, state)
  } else {
    fails
  }

  refusals.found_or_refused(index.state(query), index.segments, query)
}

// Prints nothing unless every time has a position, so that a table is never quietly incomplete.
fn print_positions(segments: [Segment], object: Body, center: Body, times: [Time]) {
  proved require not times.is_empty()

  // The table has a row for each time, in order, with the position at that time.
  claim before io.write_stdout(text) {
    last reports.points_csv returned table_text and text == table_text.bytes
  }

  claim before reports.points_csv(rows) {
    rows.size == times.size and every i, row in rows {
      row.time == times[i]
        and identical(
          chains.position(segments, Query { object, center, at: times[i] }),
          Answer.found(row.position),
        )
    }
  }

  // The table is written whenever every time has a position, and it's all that's printed.
  claim if (every at in times {
    chains.position(segments, Query { object, center, at }) returns :found(_)
  }) {
    io.write_stdout.calls.size == 1
  }

  claim if succeeds { io.write_stdout returned _ }
  claim never uses Stdout except [io.write_stdout]

  index = Index.of(segments, Span.around(times))
  rows = times.map(at => tracks.Point {
    time: at,
    position: position_at(index, Query { object, center, at }),
  })

  io.write_stdout(reports.points_csv(rows))
}

// This makes the same claims as `print_positions`, with a state in place of each position.
fn print_states(segments: [Segment], object: Body, center: Body, times: [Time]) {
  proved require not times.is_empty()

  // The table has a row for each time, in order, with the state at that time.
  claim before io.write_stdout(text) {
    last reports.states_csv returned table_text and text == table_text.bytes
  }

  claim before reports.states_csv(rows) {
    rows.size == times.size and every i, row in rows {
      row.time == times[i]
        and identical(
          chains.state(segments, Query { object, center, at: times[i] }),
          Answer.found(row),
        )
    }
  }

  // The table is written whenever every time has a state, and it's all that's printed.
  claim if (every at in times {
    chains.state(segments, Query { object, center, at }) returns :found(_)
  }) {
    io.write_stdout.calls.size == 1
  }

  claim if succeeds { io.write_stdout returned _ }
  claim never uses Stdout except [io.write_stdout]

  index = Index.of(segments, Span.around(times))
  rows = times.map(at => state_at(index, Query { object, center, at }))
  io.write_stdout(reports.states_csv(rows))
}

spec fn Lookup.asks_for(self, file: cli.File, object: Body, center: Body, times: [Time]) -> Bool {
  file.path() == @file.path() and object == @object and center == @center and times == @times()[..]
}

fn run(command: Command) {
  // Answers come from the file that was named, for the bodies and times that were asked for.
  claim before print_positions(segments, object, center, times) {
    command is :position(lookup)
      and last load(source) returned loaded
      and lookup.asks_for(source, object, center, times)
      and identical(segments, loaded[..])
  }

  claim before print_states(segments, object, center, times) {
    command is :state(lookup)
      and last load(source) returned loaded
      and lookup.asks_for(source, object, center, times)
      and identical(segments, loaded[..])
  }

  claim after load(_) returned _ { command is not :position(_) or print_positions called }
  claim after load(_) returned _ { command is not :state(_) or print_states called }

  // The other commands get just what the command line gave, with a merge's files in its order.
  claim before fit.run(points, options) { identical(command, Command.fit(points, options)) }
  claim before extract.run(file, options) { identical(command, Command.extract(file, options)) }
  claim before merge.run(files, options) {
    command is :merge(named, given) and identical(files, named[..]) and identical(options, given)
  }

  match command {
    :fit(points, options) => fit.run(points, options)
    :list(file) => io.write_stdout(reports.listing(load(file)))
    :position(lookup) =>
      print_positions(load(lookup.file), lookup.object, lookup.center, lookup.times())
    :state(lookup) => print_states(load(lookup.file), lookup.object, lookup.center, lookup.times())
    :merge(files, options) => merge.run(files, options)
    :extract(file, options) => extract.run(file, options)
  }
}

fn report(exit_code: u8, message: Str) -> u8 {
  io.report(exit_code, "sail: {system.unquoted_line(message)}")
}

fn main() -> u8 {
  command = cli.read<Command>("sail", reject_repeats: true) catch e { return cli.report(e) }
  run(command) catch e {
    return match e {
      Refusal(refusal) => report(refusal.exit_code, refusal.message)
      io.Error(reason) => report(2, "{reason.unquoted()}")
    }
  }

  0
}
