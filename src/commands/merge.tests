import file_details
import io
import server/scenarios {
  check_all_or_nothing, check_concurrent, main_host, read_file_bytes, run_command,
}
import sim
import /src/tool { fit_earth, fit_plan, fit_update, output_of, prepare, refusal, with_tables }

test "a merge keeps every segment, and the last file wins" with scenarios {
  with_tables(() => {
    prepare(["{fit_plan} plan", "{fit_update} update", "{fit_earth} a"])
    prepare(["merge plan update --into a", "merge update plan --into b"])
    expect output_of("position a sail sun 2027-03-04").ends_with(",104,205,306\n")
    expect output_of("position b sail earth 2027-03-04").ends_with(",1,2,3\n")

    prepare(["{fit_earth} direct", "{fit_plan} direct", "{fit_update} direct"])
    expect read_file_bytes("a") == read_file_bytes("direct")
  })
}

test "a merge with a bad input adds nothing" with scenarios {
  with_tables(() => {
    prepare(["{fit_plan} a", "{fit_update} b"])
    before = read_file_bytes("a")
    expect run_command("merge b plan.csv --into a")
      == refusal(2, "plan.csv: it isn't a segment file")
    expect run_command("merge b ./a --into a")
      == refusal(2, "./a: a file can't be merged into itself")
    expect read_file_bytes("a") == before
  })
}

test "whatever fails, a merge adds every file or none" with scenarios {
  with_tables(() => {
    prepare(["{fit_plan} a", "{fit_update} b", "{fit_earth} c"])
    check_all_or_nothing("merge b c --into a", reads: ["list a"])
  })
}

test "a correction that's saved during a merge into itself isn't undone" with scenarios {
  with_tables(() => {
    prepare(["{fit_plan} a"])
    operation = each(1..=40)
    (outcome, corrected) = sim.pause_at_file_operation(
      operation,
      1m,
      () => run_command("merge a --into a"),
      _ => output_of("{fit_update} a"),
    )

    if operation == 40 { expect corrected is none }  // So no operation was left out.
    expect outcome == refusal(2, "a: a file can't be merged into itself")
    if corrected is not none {
      expect output_of("position a sail earth 2027-03-04").ends_with(",4,5,6\n")
    }
  })
}

test "by any name, and beside any other command, a merge into itself adds nothing" with scenarios {
  with_tables(() => {
    prepare(["{fit_update} b"])
    main_host().run_function(() => {
      io.make_folders("folder")
      file_details.make_symlink("new", "link")
      file_details.make_symlink(".", "here")
    })

    // Otherwise the other command makes the file, and until then the link leads nowhere.
    is_there = each(true, false)
    if is_there { prepare(["{fit_plan} new"]) }
    merge = each(
      "new --into new",
      "b ./new --into new",
      "new b --into folder/../new",
      "link --into new",
      "new --into link",
      "link --into here/new",
    )
    other = each(
      "{fit_update} new",
      "merge b --into link",
      "extract b --from 2027-03-04 --to 2027-03-05 --out new",
    )
    expect run_command("merge {merge}").exit_code == 2
    check_concurrent("merge {merge}", other, reads: ["list new"])
  })
}
