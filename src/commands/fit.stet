// The command `fit`, which fits a table and adds its segment to a file.
import cli
import io
import system
import /src/bodies { Body, NewName }
import /src/fitting { Limits, Tolerance }
import /src/least_squares { Degree }
import /src/refusals
import /src/reports
import /src/storage { add_segments }
import /src/tracks { VelocityTolerance }

pub data Options {
  object: NewName,                         // the body whose path this is
  center: NewName,                         // the body that it's measured from
  tolerance: Tolerance,                    // how far the fit may be from any point
  velocity_tolerance: VelocityTolerance?,  // fit the columns vx,vy,vz too, to within this
  degree: Degree = 12,                     // the highest degree to use
  into: cli.File,                          // the file to add to, which is made if it's missing
}
  where Body.named(object) != Body.named(center), "an object can't be its own center",
    velocity_tolerance is none or degree >= 3,
    "--degree has to be at least 3 with --velocity-tolerance"

pub Options is cli.Cli {
  object as "--object NAME",
  center as "--center NAME",
  tolerance as "--tolerance KM",
  velocity_tolerance as "--velocity-tolerance KM/S"
}

pub fn run(points: cli.FileOrDash, options: Options) {
  // The table is all that was read, and its velocities get any tolerance that was given for them.
  claim before tracks.parse(table_text, velocity_tolerance) {
    last io.Reader.read_all returned table_bytes
      and table_text.bytes == table_bytes
      and velocity_tolerance == options.velocity_tolerance
  }

  // The fit is asked for that table, at the tolerances that were given.
  claim before fitting.fit(_, _, track, limits) {
    last tracks.parse returned parsed
      and identical(track, parsed)
      and limits.tolerance == options.tolerance
      and track.velocities?.tolerance == options.velocity_tolerance
  }

  // What's saved is one segment, of the bodies that were named, that gives back the table's points.
  claim before add_segments(file, added, _) {
    file.path() == options.into.path()
      and added.size == 1
      and added[0].object == Body.read(options.object)
      and added[0].center == Body.read(options.center)
      and last tracks.parse returned track
      and fitting.is_fit(added[0], track, options.tolerance)
  }

  // No file is made or changed unless the table allows the tolerance.
  claim never uses files except [files.read, add_segments]
  claim before add_segments(_, _, _) {
    last tracks.parse returned track and options.tolerance >= fitting.smallest_tolerance(track)
  }

  // The table has to allow any velocity tolerance too, and its velocities come back within it.
  claim before add_segments(_, added, _) {
    last tracks.parse returned track
      and if options.velocity_tolerance is some(given) {
        fitting.is_velocity_fit(added[0], track, given)
          and track.velocities is some(velocities)
          and given >= fitting.smallest_velocity_tolerance(velocities)
      }
  }

  // No file is made or changed if either name hides a character.
  claim before add_segments(_, added, _) {
    every segment in added {
      not bodies.hides_character(segment.object.name)
        and not bodies.hides_character(segment.center.name)
    }
  }

  claim if succeeds { add_segments.calls.size == 1 and add_segments returned _ }

  // Once the segment is saved, any warning about it is given, whatever else fails.
  claim after add_segments(_, _, _) returned _ { reports.fit_warning called }
  claim after reports.fit_warning(_, _, _) returned some(_) { Log.line called }

  contents = io.reader_or_stdin(points.path()).read_all()
  text = contents.utf8() else fail refusals.not_text(points.text())
  track = tracks.parse(text, options.velocity_tolerance) catch e {
    fail refusals.bad_file(points.text(), "{e}")
  }

  limits = Limits { tolerance: options.tolerance, max_degree: options.degree }
  (object, center) = (Body.named(options.object), Body.named(options.center))
  segment = fitting.fit(object, center, track, limits) catch e { fail refusals.no_answer("{e}") }

  add_segments(options.into, [segment])
  if reports.fit_warning(track, segment, options.tolerance) is some(warning) {
    Log.line("sail: warning: {system.unquoted_line(warning)}")
  }

  io.write_stdout(reports.fit_summary(track, segment))
}
