// The command line. Only this module reads files, writes them or prints.
import cli
import io
import system
import ./bodies { Body, NewName }
import ./chains { Answer, Query, State }
import ./fitting { Limits, Tolerance, VelocityTolerance }
import ./indexes { Index }
import ./least_squares { Degree }
import ./pieces { Vector }
import ./ranges { Range }
import ./refusals { Refusal }
import ./reports
import ./segment_file
import ./segments { Segment }
import ./selections { Selection }
import ./storage { add_segments, load }
import ./times { Span, Time }
import ./tracks

// Stores trajectories as segments of Chebyshev polynomials.
type Command =
  // fit a CSV table of time,x,y,z and add it to a file
  | fit(points: cli.FileOrDash, Fit)
  // list a file's segments, oldest first
  | list(file: cli.File)
  // print an object's position from a center
  | position(Lookup)
  // print an object's position and velocity from a center
  | state(Lookup)
  // add files' segments to another file, in order, so that the last one wins
  | merge(files: Files, Merge)
  // copy a range of time to a new file
  | extract(file: cli.File, Extract)

type Files = List<cli.File> where it.size > 0

data Fit {
  object: NewName,                         // the body whose path this is
  center: NewName,                         // the body that it's measured from
  tolerance: Tolerance,                    // how far the fit may be from any point
  velocity_tolerance: VelocityTolerance?,  // fit the columns vx,vy,vz too, to within this
  degree: Degree = 12,                     // the highest degree to use
  into: cli.File,                          // the file to add to, which is made if it's missing
}
  where Body.named(object) != Body.named(center), "an object can't be its own center",
    velocity_tolerance is none or degree >= 3,
    "--degree has to be at least 3 with --velocity-tolerance"

data Lookup {
  file: cli.File,
  object: Body,
  center: Body,
  listed: List<Time>,
  start: Time?,        // in place of TIMES, the time of a range's first row
  end: Time?,          // the time of its last row; a date means the midnight that begins it
  step: ranges.Step?,  // the time between its rows, such as 60 or 0.25
}
  where (start is none) == (step is none) and (end is none) == (step is none),
    "--from, --to and --step are needed together",
    listed.is_empty() != (step is none), "give either TIMES, or else --from, --to and --step",
    (start, end) is not (some(first), some(last)) or first <= last, "--from is after --to",
    (range_of(start, end, step)?.row_count() else 0) <= 2_000_000,
    "a range can't have over 2,000,000 rows"

fn range_of(start: Time?, end: Time?, step: ranges.Step?) -> Range? {
  Range { span: Span { start: try start, end: try end }, step: try step }
}

// From here on, a range is the same as a list of its times.
fn Lookup.times(self) -> List<Time> {
  claim if (@start, @end, @step) is (some(start), some(end), some(step)) {
    result == Range { span: Span { start, end }, step }.times()
  } else {
    result == @listed
  }

  if range_of(@start, @end, @step) is some(range) { range.times() } else { @listed }
}

data Merge {
  into: cli.File,  // the file to add to, which is made if it's missing
}

data Extract {
  start: Time,    // the first time to keep
  end: Time,      // the last time to keep; a date means the midnight that begins it
  object: Body?,  // take only from this body's segments
  center: Body?,  // take only from segments that are measured from this body
  out: cli.File,  // the file to make, which mustn't exist yet
}
  where start <= end, "--from is after --to",
    object is none or object != center, "an object can't be its own center"

Command is cli.Cli
Merge is cli.Cli

Extract is cli.Cli {
  start as "--from TIME", end as "--to TIME", object as "--object NAME", center as "--center NAME"
}

Lookup is cli.Cli {
  file as "FILE",
  object as "OBJECT",
  center as "CENTER",
  listed as "TIMES",
  start as "--from TIME",
  end as "--to TIME",
  step as "--step SECONDS"
}

Fit is cli.Cli {
  object as "--object NAME",
  center as "--center NAME",
  tolerance as "--tolerance KM",
  velocity_tolerance as "--velocity-tolerance KM/S"
}

// A stored file only ever changes by having segments added. `save_new` replaces nothing.
claim never uses files except [files.read, add_segments, io.save_new]

fn fit(points: cli.FileOrDash, options: Fit) {
  // The table is all that was read, and its velocities count just when they have a tolerance.
  claim before tracks.parse(table_text, with_velocities) {
    last io.Reader.read_all returned table_bytes
      and table_text.bytes == table_bytes
      and with_velocities == (options.velocity_tolerance is not none)
  }

  // The fit is asked for that table, at the tolerances that were given.
  claim before fitting.fit(_, _, track, limits) {
    last tracks.parse returned parsed
      and identical(track, parsed)
      and limits.tolerance == options.tolerance
      and limits.velocity_tolerance == options.velocity_tolerance
  }

  // What's saved is one segment, of the bodies that were named, that gives back the table's points.
  claim before add_segments(file, added, _) {
    file.path() == options.into.path()
      and added.size == 1
      and added[0].object == Body.read(options.object)
      and added[0].center == Body.read(options.center)
      and last tracks.parse returned track
      and fitting.is_fit(added[0], track, options.tolerance)
  }

  // No file is made or changed unless the table allows the tolerance.
  claim never uses files except [files.read, add_segments]
  claim before add_segments(_, _, _) {
    last tracks.parse returned track and options.tolerance >= fitting.smallest_tolerance(track)
  }

  // The table has to allow any velocity tolerance too, and its velocities come back within it.
  claim before add_segments(_, added, _) {
    last tracks.parse returned track
      and if options.velocity_tolerance is some(given) {
        fitting.is_velocity_fit(added[0], track, given)
          and given >= fitting.smallest_velocity_tolerance(track)
      }
  }

  // No file is made or changed if either name hides a character.
  claim before add_segments(_, added, _) {
    every segment in added {
      not bodies.hides_character(segment.object.name)
        and not bodies.hides_character(segment.center.name)
    }
  }

  claim if succeeds { add_segments.calls.size == 1 and add_segments returned _ }

  // Once the segment is saved, any warning about it is given, whatever else fails.
  claim after add_segments(_, _, _) returned _ { reports.fit_warning called }
  claim after reports.fit_warning(_, _, _) returned some(_) { Log.line called }

  contents = io.reader_or_stdin(points.path()).read_all()
  text = contents.utf8() else fail refusals.not_text(points.text())
  track = tracks.parse(text, with_velocities: options.velocity_tolerance is not none) catch e {
    fail refusals.bad_file(points.text(), "{e}")
  }

  limits = Limits {
    tolerance: options.tolerance,
    max_degree: options.degree,
    velocity_tolerance: options.velocity_tolerance,
  }

  (object, center) = (Body.named(options.object), Body.named(options.center))
  segment = fitting.fit(object, center, track, limits) catch e { fail refusals.no_answer("{e}") }

  add_segments(options.into, [segment])
  if reports.fit_warning(track, segment, limits) is some(warning) {
    Log.line("sail: warning: {system.unquoted_line(warning)}")
  }

  io.write_stdout(reports.fit_summary(track, segment))
}

fn position_at(index: Index, query: Query) -> Vector {
  proved require index.span.has(query.at)
  claim if chains.position(index.segments, query) is :found(position) {
    succeeds and identical(result, position)
  } else {
    fails
  }

  refusals.found_or_refused(index.position(query), index.segments, query)
}

fn state_at(index: Index, query: Query) -> State {
  proved require index.span.has(query.at)
  claim if chains.state(index.segments, query) is :found(state) {
    succeeds and identical(result, state)
  } else {
    fails
  }

  refusals.found_or_refused(index.state(query), index.segments, query)
}

// Prints nothing unless every time has a position, so that a table is never quietly incomplete.
fn print_positions(segments: [Segment], object: Body, center: Body, times: [Time]) {
  proved require not times.is_empty()

  // The table has a row for each time, in order, with the position at that time.
  claim before io.write_stdout(text) {
    last reports.points_csv returned table_text and text == table_text.bytes
  }

  claim before reports.points_csv(rows) {
    rows.size == times.size and every i, row in rows {
      row.time == times[i]
        and identical(
          chains.position(segments, Query { object, center, at: times[i] }),
          Answer.found(row.position),
        )
    }
  }

  // The table is written whenever every time has a position, and it's all that's printed.
  claim if (every at in times {
    chains.position(segments, Query { object, center, at }) returns :found(_)
  }) {
    io.write_stdout.calls.size == 1
  }

  claim if succeeds { io.write_stdout returned _ }
  claim never uses Stdout except [io.write_stdout]

  index = Index.of(segments, Span.around(times))
  rows = times.map(at => tracks.Point {
    time: at,
    position: position_at(index, Query { object, center, at }),
  })

  io.write_stdout(reports.points_csv(rows))
}

// This makes the same claims as `print_positions`, with a state in place of each position.
fn print_states(segments: [Segment], object: Body, center: Body, times: [Time]) {
  proved require not times.is_empty()

  // The table has a row for each time, in order, with the state at that time.
  claim before io.write_stdout(text) {
    last reports.states_csv returned table_text and text == table_text.bytes
  }

  claim before reports.states_csv(rows) {
    rows.size == times.size and every i, row in rows {
      row.time == times[i]
        and identical(
          chains.state(segments, Query { object, center, at: times[i] }),
          Answer.found(row),
        )
    }
  }

  // The table is written whenever every time has a state, and it's all that's printed.
  claim if (every at in times {
    chains.state(segments, Query { object, center, at }) returns :found(_)
  }) {
    io.write_stdout.calls.size == 1
  }

  claim if succeeds { io.write_stdout returned _ }
  claim never uses Stdout except [io.write_stdout]

  index = Index.of(segments, Span.around(times))
  rows = times.map(at => state_at(index, Query { object, center, at }))
  io.write_stdout(reports.states_csv(rows))
}

// Adding a file to itself would let its old segments override one that another run just added.
fn refuse_same_file(source: cli.File, into: cli.File) {
  if io.is_same_file(source.path(), into.path()) { fail refusals.merged_into_itself(source.text()) }
}

// This is for the run's own turn to save. At any other time, another run's save can hide a merge
// into itself: it may make the file just after the paths are compared, or put a new file at the
// name between looking up one path and the other, so that they seem to differ.
fn check_in_turn(sources: [cli.File], into: cli.File, is_into_missing: Bool) {
  for source in sources {
    refuse_same_file(source, into)

    // Taking turns doesn't stop someone from removing the file after this run has read it. Two
    // paths that lead nowhere never compare as the same, though they may have been one file.
    if is_into_missing and io.stat(source.path()) is none { fail io.error(source.path(), :missing) }
  }
}

fn merge(files: [cli.File], options: Merge) {
  // Each file is read in turn, and all their segments are added in that order.
  claim before load(file) {
    load.calls.size < files.size and file.path() == files[load.calls.size].path()
  }

  claim before add_segments(file, added, _) {
    file.path() == options.into.path()
      and load.calls.size == files.size
      and load never failed
      and identical(added, load.calls.flat_map(call => call.result else [])[..])
  }

  claim if succeeds { add_segments.calls.size == 1 and add_segments returned _ }

  // Every one of the files is compared with the one that's saved.
  claim before check_in_turn(sources, into, _) {
    identical(sources, files) and into.path() == options.into.path()
  }

  claim if succeeds { check_in_turn returned _ }

  var added = List<Segment>()
  for file in files {
    // Two hard links have to be caught before the file is read. If another run saved a correction
    // after that, it would part them, and the check in this run's turn would see two files.
    refuse_same_file(file, options.into)
    added.append(load(file))
  }

  add_segments(options.into, added, is_missing => check_in_turn(files, options.into, is_missing))
}

fn extract(file: cli.File, options: Extract) {
  spec wanted = Selection { object: options.object, center: options.center }

  // The new file holds the part of what was read that the range and the names select.
  claim before io.save_new(path, contents, _) {
    path == options.out.path()
      and last load(source) returned whole
      and source.path() == file.path()
      and segment_file.holds(
        contents,
        selections.select(whole, Span { start: options.start, end: options.end }, wanted),
      )
  }

  claim if succeeds { io.save_new returned _ }

  // Without a name, a range is only refused if it has no part of any segment.
  spec has_name = options.object is not none or options.center is not none
  claim after load(_) returned whole {
    io.save_new called or has_name or every segment in whole {
      segment.span.end < options.start or options.end < segment.span.start
    }
  }

  // With a name, it's only refused if no link that matches ever wins in it.
  claim after load(_) returned whole {
    io.save_new called or not has_name or every object: Body {
      every at: Time {
        if options.start <= at <= options.end {
          not selections.is_taken(chains.links_at(whole, at), wanted, object)
        }
      }
    }
  }

  segments = load(file)
  range = Span { start: options.start, end: options.end }
  selection = Selection { object: options.object, center: options.center }
  parts = selections.select(segments, range, selection)
  if parts.is_empty() {
    fail refusals.nothing_to_take(file.text(), segments, range, selection)
  }

  io.save_new(options.out.path(), segment_file.encode(parts))
}

spec fn Lookup.asks_for(self, file: cli.File, object: Body, center: Body, times: [Time]) -> Bool {
  file.path() == @file.path() and object == @object and center == @center and times == @times()[..]
}

fn run(command: Command) {
  // Answers come from the file that was named, for the bodies and times that were asked for.
  claim before print_positions(segments, object, center, times) {
    command is :position(lookup)
      and last load(source) returned loaded
      and lookup.asks_for(source, object, center, times)
      and identical(segments, loaded[..])
  }

  claim before print_states(segments, object, center, times) {
    command is :state(lookup)
      and last load(source) returned loaded
      and lookup.asks_for(source, object, center, times)
      and identical(segments, loaded[..])
  }

  claim after load(_) returned _ { command is not :position(_) or print_positions called }
  claim after load(_) returned _ { command is not :state(_) or print_states called }

  // The other commands get just what the command line gave, with a merge's files in its order.
  claim before fit(points, options) { identical(command, Command.fit(points, options)) }
  claim before extract(file, options) { identical(command, Command.extract(file, options)) }
  claim before merge(files, options) {
    command is :merge(named, given) and identical(files, named[..]) and identical(options, given)
  }

  match command {
    :fit(points, options) => fit(points, options)
    :list(file) => io.write_stdout(reports.listing(load(file)))
    :position(lookup) =>
      print_positions(load(lookup.file), lookup.object, lookup.center, lookup.times())
    :state(lookup) => print_states(load(lookup.file), lookup.object, lookup.center, lookup.times())
    :merge(files, options) => merge(files, options)
    :extract(file, options) => extract(file, options)
  }
}

fn report(exit_code: u8, message: Str) -> u8 {
  io.report(exit_code, "sail: {system.unquoted_line(message)}")
}

fn main() -> u8 {
  command = cli.read<Command>("sail", reject_repeats: true) catch e { return cli.report(e) }
  run(command) catch e {
    return match e {
      Refusal(refusal) => report(refusal.exit_code, refusal.message)
      io.Error(reason) => report(2, "{reason.unquoted()}")
    }
  }

  0
}
