// The command `extract`, which copies a range of time to a new file.
import cli
import io
import /src/bodies { Body }
import /src/chains
import /src/refusals
import /src/segment_file
import /src/selections { Selection }
import /src/storage { load }
import /src/times { Span, Time }

pub data Options {
  start: Time,    // the first time to keep
  end: Time,      // the last time to keep; a date means the midnight that begins it
  object: Body?,  // take only from this body's segments
  center: Body?,  // take only from segments that are measured from this body
  out: cli.File,  // the file to make, which mustn't exist yet
}
  where start <= end, "--from is after --to",
    object is none or object != center, "an object can't be its own center"

pub Options is cli.Cli {
  start as "--from TIME", end as "--to TIME", object as "--object NAME", center as "--center NAME"
}

pub fn run(file: cli.File, options: Options) {
  spec wanted = Selection { object: options.object, center: options.center }

  // The new file holds the part of what was read that the range and the names select.
  claim before io.save_new(path, contents, _) {
    path == options.out.path()
      and last load(source) returned whole
      and source.path() == file.path()
      and segment_file.holds(
        contents,
        selections.select(whole, Span { start: options.start, end: options.end }, wanted),
      )
  }

  claim if succeeds { io.save_new returned _ }

  // Without a name, a range is only refused if it has no part of any segment.
  spec has_name = options.object is not none or options.center is not none
  claim after load(_) returned whole {
    io.save_new called or has_name or every segment in whole {
      segment.span.end < options.start or options.end < segment.span.start
    }
  }

  // With a name, it's only refused if no link that matches ever wins in it.
  claim after load(_) returned whole {
    io.save_new called or not has_name or every object: Body {
      every at: Time {
        if options.start <= at <= options.end {
          not selections.is_taken(chains.links_at(whole, at), wanted, object)
        }
      }
    }
  }

  segments = load(file)
  range = Span { start: options.start, end: options.end }
  selection = Selection { object: options.object, center: options.center }
  parts = selections.select(segments, range, selection)
  if parts.is_empty() {
    fail refusals.nothing_to_take(file.text(), segments, range, selection)
  }

  io.save_new(options.out.path(), segment_file.encode(parts))
}
