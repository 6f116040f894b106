import server/scenarios { check_all_or_nothing, read_file_bytes, run_command }
import /src/tool {
  fit_earth, fit_plan, fit_still, fit_update, given_twice, output_of, prepare, refusal,
  with_empty_disk, with_tables,
}

const extract_days = "extract a --from 2027-01-02 --to 2027-01-05"

// Makes the file "a", with a sail that goes from the Earth to the Sun, and a chaser that stays.
fn prepare_mission() {
  fit_still("sail", "earth", 1, 3, 7000)
  fit_still("chaser", "earth", 1, 6, 8000)
  fit_still("sail", "sun", 4, 6, 1024)
}

// Without a name

test "an extract has the range's part of each segment, in order" with scenarios {
  with_tables(() => {
    prepare(["{fit_plan} a", "{fit_update} a", "{fit_earth} a"])
    prepare(["extract a --from 2027-03-06 --to 2027-03-08 --out b"])
    expect output_of("list b").lines() == [
      "#  object  center  start                 end                   pieces",
      "1  sail    earth   2027-03-06T00:00:00Z  2027-03-08T00:00:00Z       1",
      "2  earth   sun     2027-03-06T00:00:00Z  2027-03-07T00:00:00Z       1",
    ]
    expect output_of("position b sail sun 2027-03-07")
      == output_of("position a sail sun 2027-03-07")
    expect run_command("position b sail earth 2027-03-08T00:00:00.000001Z").exit_code == 1
  })
}

test "an extract is never empty, and never replaces a file" with scenarios {
  with_tables(() => {
    prepare(["{fit_plan} a"])
    before = read_file_bytes("a")
    expect run_command("extract a --from 2028-01-01 --to 2028-01-02 --out b")
      == refusal(1, "a has nothing from 2028-01-01T00:00:00Z to 2028-01-02T00:00:00Z")
    expect run_command("extract a --from 2027-03-05 --to 2027-03-04 --out b").exit_code == 2
    expect run_command("extract a --from 2027-03-04 --to 2027-03-05 --out a").exit_code == 2
    expect read_file_bytes("a") == before and read_file_bytes("b") is none
  })
}

test "whatever fails, an extract is whole or isn't there" with scenarios {
  with_tables(() => {
    prepare(["{fit_plan} a"])
    check_all_or_nothing("extract a --from 2027-03-04 --to 2027-03-05 --out b", reads: ["list b"])
  })
}

// By name

test "an extract takes one object, one center or both" with scenarios {
  with_empty_disk(() => {
    prepare_mission()
    header = "#  object  center  start                 end                   pieces"
    first = "1  sail    earth   2027-01-02T00:00:00Z  2027-01-03T00:00:00Z       1"
    expect output_of("{extract_days} --object SAIL --out sail") == ""
    expect output_of("list sail").lines()
      == [header, first, "2  sail    sun     2027-01-04T00:00:00Z  2027-01-05T00:00:00Z       1"]
    expect output_of("{extract_days} --center Earth --out near") == ""
    expect output_of("list near").lines()
      == [header, first, "2  chaser  earth   2027-01-02T00:00:00Z  2027-01-05T00:00:00Z       1"]
    expect output_of("{extract_days} --object sail --center earth --out both") == ""
    expect output_of("list both").lines() == [header, first]
  })
}

test "an extract by name doesn't bring the center's own links" with scenarios {
  with_empty_disk(() => {
    prepare_mission()
    fit_still("earth", "sun", 1, 6, 100)
    prepare(["{extract_days} {each("--object sail", "--center earth")} --out b"])
    expect output_of("position a sail sun 2027-01-02").ends_with(",7100,0,0\n")
    expect output_of("position b sail earth 2027-01-02").ends_with(",7000,0,0\n")
    outcome = run_command("position b sail sun 2027-01-02")
    expect outcome.exit_code == 1 and outcome.stderr.contains("missing link")
  })
}

test "an extract with nothing to take gives its range and its names" with scenarios {
  with_empty_disk(() => {
    prepare_mission()
    ask = "{extract_days} --out b"
    nothing = "a has nothing from 2027-01-02T00:00:00Z to 2027-01-05T00:00:00Z"
    expect run_command("{ask} --object earth") == refusal(1, "{nothing} for earth")
    expect run_command("{ask} --center sail") == refusal(1, "{nothing} that's measured from sail")
    expect run_command("{ask} --object chaser --center sun")
      == refusal(1, "{nothing} for chaser that's measured from sun")

    fit_still("chaser", "sun", 2, 5, 2048)
    overridden = "except what newer segments override"
    expect run_command("{ask} --object chaser --center earth")
      == refusal(1, "{nothing} for chaser that's measured from earth, {overridden}")
    expect read_file_bytes("b") is none
  })
}

test "an extract refuses a bad name, or the same body for both" with scenarios {
  with_empty_disk(() => {
    prepare_mission()
    expect run_command("{extract_days} --object Sail --center SAIL --out b")
      == refusal(2, "an object can't be its own center (see --help)")
    for mistake in ["--object ''", "--center ' earth'"] {
      expect run_command("{extract_days} {mistake} --out b").exit_code == 2
    }

    expect read_file_bytes("b") is none
  })
}

test "an extract of two objects is refused, and doesn't drop one" with scenarios {
  with_empty_disk(() => {
    prepare_mission()
    expect run_command("{extract_days} --object sail --object chaser --out b")
      == given_twice("--object")
    expect read_file_bytes("b") is none
  })
}
