// These tests run the real main on a simulated machine. Those here are of `pack`, `list` and
// `info`, and trace_command.tests and drawer_command.tests have the rest.
import server/scenarios {
  CommandResult, check_all_or_nothing, check_concurrent, read_file, run_command, write_file,
}
import ./histories { resplit_editions }
import ./samples { edition, index_file }

fn first() -> Text { edition(1900, "Gg; Gg_a in Gg") + "# the end" }

fn second() -> Text {
  edition(1930, "Gg; Gg_b in Gg; Gg_c in Gg; Gg_a synonym-of Gg_b; Gg_a synonym-of Gg_c")
}

// The machine starts with these editions packed in the file "index".
pub fn with_index(editions: [Text], scene: fn()) {
  scenarios.run(main, autostart: false, () => {
    files = List.filled_by(editions.size, number => "edition{number}")
    for number, file in files { write_file(file, editions[number]) }
    expect run_command("pack {files.join(" ")} -o index") == CommandResult {}
    scene()
  })
}

fn write_editions() {
  write_file("1900", first())
  write_file("1930", second())
}

pub fn refusal(message: Str) -> CommandResult {
  CommandResult { exit_code: 1, stderr: "oldname: {message}\n" }
}

test "editions are packed, counted and listed" with scenarios {
  with_index([first()], () => {
    write_editions()
    expect run_command("pack 1900 1930 -o new") == CommandResult {}
    expect run_command("list new 1900") == CommandResult { stdout: first() }
    expect run_command("list new 1930") == CommandResult { stdout: second() }
    expect run_command("info new").stdout == """
      edition 1900: 2 rows
      edition 1930: 5 rows
      genus words: 1
      species words: 3
      authors: 1
      names: 4
      links: 6
      returns of a lapsed link: 0
      jumps in row order: 1

      """
  })
}

test "an edition that a spreadsheet saved is listed as it was, and only its rows are counted"
    with scenarios {
  with_index(resplit_editions, () => {
    expect run_command("list index 1910") == CommandResult { stdout: resplit_editions[1] }
    expect run_command("info index") == CommandResult {
      stdout: """
        edition 1900: 7 rows
        edition 1910: 8 rows
        edition 1920: 9 rows
        genus words: 1
        species words: 7
        authors: 7
        names: 9
        links: 15
        returns of a lapsed link: 0
        jumps in row order: 6

        """,
    }
  })
}

test "a pack that's refused says where, and leaves the old index" with scenarios {
  with_index([first()], () => {
    write_editions()
    write_file("bad", edition(1950, "Gg; Gg_a in Hh"))
    expect run_command("pack 1930 bad -o index")
      == refusal("bad:3: the name that's linked to isn't accepted in this edition")
    expect run_command("pack 1930 1900 -o index")
      == refusal("1900:1: the year must be later than that of the edition before")
    expect run_command("pack 1930 x -o index") == refusal("\"x\": no such file or folder")
    expect run_command("list index 1900") == CommandResult { stdout: first() }
  })
}

test "an edition is refused if an unseen character would hide one row of a split" with scenarios {
  split = """
    Vulpina rufa\tMarsh, 1871\tsynonym-of\tVulpina alba\tHolt, 1850
    Vulpina rufa\tMarsh, 1871\tsynonym-of\tVulpina nivea\tOakes, 1888
    Vulpina alba\tHolt, 1850
    Vulpina nivea\tOakes, 1888

    """
  (unseen, message) = each(
    ("\u{FEFF}", "the row has a byte order mark, which may only begin the file"),
    (
      "# V. rufa is two species.\r",
      "the comment has a CR inside it; end each line with LF or CRLF",
    ),
  )
  with_index([first()], () => {
    write_file("first", "\u{FEFF}edition 1900\r\n# As saved.\r\nVulpina rufa\tMarsh, 1871\r\n")
    write_file("export", "edition 1910\n{unseen}{split}")
    expect run_command("pack first export -o index") == refusal("export:2: {message}")
  })
}

test "a pack never replaces an edition" with scenarios {
  with_index([first()], () => {
    write_editions()
    expect run_command("pack -o 1900 {each("1900", "1930")}")
      == refusal("1900 isn't an index, so it won't be replaced")
    write_file("1960", edition(1960, "Gg"))
    expect run_command("pack 1930 1960 -o 1900")
      == refusal("1900 isn't an index, so it won't be replaced")
    expect read_file("1900") == first()
  })
}

test "a pack may replace an empty file, and info counts a link that came back" with scenarios {
  with_index([first()], () => {
    write_editions()
    write_file("empty", "")
    write_file("1960", edition(1960, "Gg; Gg_a in Gg"))
    expect run_command("pack 1900 1930 1960 -o empty") == CommandResult {}
    expect run_command("info empty").stdout.contains("links: 6\nreturns of a lapsed link: 1\n")
  })
}

test "a bad index, year or command line is refused" with scenarios {
  with_index([first()], () => {
    write_editions()
    write_file("cut", index_file([first()])[..100])
    expect run_command("list cut 1900") == refusal("cut is damaged; pack the editions again")
    expect run_command("list 1900 1900") == refusal("1900 isn't an index")
    expect run_command("list index 1901")
      == refusal("there's no edition of 1901; the index has 1900")
    expect run_command("list index 0").exit_code == 2
    expect run_command("pack -o index").exit_code == 2
  })
}

test "whatever fails during a pack, the index is the old one or the new one" with scenarios {
  with_index([first()], () => {
    write_editions()
    check_all_or_nothing("pack 1900 1930 -o index", reads: ["info index"])
  })
}

table Concurrent | arguments: Str {
  pack_both      | "pack 1900 1930 -o index"
  pack_one       | "pack 1930 -o index"
  list           | "list index 1900"
}

test "two commands at once act as if one ran after the other" (one: Concurrent, other: Concurrent)
    with scenarios {
  with_index([first()], () => {
    write_editions()
    check_concurrent(one.arguments, other.arguments, reads: ["info index"])
  })
}
