// These tests run the real main on a simulated machine.
import server/scenarios {
  CommandResult, check_all_or_nothing, check_concurrent, read_file, run_command, write_file,
}
import ./samples { edition, index_file }

fn first() -> Text { edition(1900, "Gg; Gg_a in Gg") + "# the end" }

fn second() -> Text {
  edition(1930, "Gg; Gg_b in Gg; Gg_c in Gg; Gg_a synonym-of Gg_b; Gg_a synonym-of Gg_c")
}

// The machine starts with two editions, and an index of just the first.
fn with_tool(scene: fn()) {
  scenarios.run(main, autostart: false, files: [("1900", first()), ("1930", second())], () => {
    write_file("index", index_file([first()]))
    scene()
  })
}

fn refusal(message: Str) -> CommandResult {
  CommandResult { exit_code: 1, stderr: "oldname: {message}\n" }
}

test "editions are packed, counted and listed" with scenarios {
  with_tool(() => {
    expect run_command("pack 1900 1930 -o new") == CommandResult {}
    expect run_command("list new 1900") == CommandResult { stdout: first() }
    expect run_command("list new 1930") == CommandResult { stdout: second() }
    expect run_command("info new").stdout == """
      edition 1900: 2 rows
      edition 1930: 5 rows
      genus words: 1
      species words: 4
      authors: 1
      names: 4
      links: 6
      returns of a lapsed link: 0
      jumps in row order: 1

      """
  })
}

test "a pack that's refused says where, and leaves the old index" with scenarios {
  with_tool(() => {
    write_file("bad", edition(1950, "Gg; Gg_a in Hh"))
    expect run_command("pack 1930 bad -o index")
      == refusal("bad:3: the name that's linked to isn't accepted in this edition")
    expect run_command("pack 1930 1900 -o index")
      == refusal("1900:1: the year must be later than that of the edition before")
    expect run_command("pack 1930 x -o index") == refusal("\"x\": no such file or folder")
    expect run_command("list index 1900") == CommandResult { stdout: first() }
  })
}

test "a pack never replaces an edition" with scenarios {
  with_tool(() => {
    expect run_command("pack -o 1900 {each("1900", "1930")}")
      == refusal("1900 isn't an index, so it won't be replaced")
    expect read_file("1900") == first()
  })
}

test "a bad index, year or command line is refused" with scenarios {
  with_tool(() => {
    write_file("cut", index_file([first()])[..100])
    expect run_command("list cut 1900") == refusal("cut is damaged; pack the editions again")
    expect run_command("list 1900 1900") == refusal("1900 isn't an index")
    expect run_command("list index 1901")
      == refusal("there's no edition of 1901; the index has 1900")
    expect run_command("list index 0").exit_code == 2
    expect run_command("pack -o index").exit_code == 2
  })
}

test "whatever fails during a pack, the index is the old one or the new one" with scenarios {
  with_tool(() => check_all_or_nothing("pack 1900 1930 -o index", reads: ["info index"]))
}

table Concurrent | arguments: Str {
  pack_both      | "pack 1900 1930 -o index"
  pack_one       | "pack 1930 -o index"
  list           | "list index 1900"
}

test "two commands at once act as if one ran after the other" (one: Concurrent, other: Concurrent)
    with scenarios {
  with_tool(() => check_concurrent(one.arguments, other.arguments, reads: ["info index"]))
}
