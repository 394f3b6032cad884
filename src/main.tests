// These tests run the real main on a simulated machine.
import server/scenarios {
  CommandResult, check_all_or_nothing, check_concurrent, read_file, run_command, write_file,
}
import ./samples { edition, index_file }

fn first() -> Text { edition(1900, "Gg; Gg_a in Gg") + "# the end" }

fn second() -> Text {
  edition(1930, "Gg; Gg_b in Gg; Gg_c in Gg; Gg_a synonym-of Gg_b; Gg_a synonym-of Gg_c")
}

// The machine starts with these editions packed in the file "index".
fn with_index(editions: [Text], scene: fn()) {
  scenarios.run(main, autostart: false, () => {
    files = List.filled_by(editions.size, number => "edition{number}")
    for number, file in files { write_file(file, editions[number]) }
    expect run_command("pack {files.join(" ")} -o index") == CommandResult {}
    scene()
  })
}

// Answers this table of labels from that index.
fn run_drawer(labels: Str, options: Str = "") -> CommandResult {
  write_file("labels", labels)
  run_command("drawer index labels {options}")
}

fn write_editions() {
  write_file("1900", first())
  write_file("1930", second())
}

fn refusal(message: Str) -> CommandResult {
  CommandResult { exit_code: 1, stderr: "oldname: {message}\n" }
}

test "editions are packed, counted and listed" with scenarios {
  with_index([first()], () => {
    write_editions()
    expect run_command("pack 1900 1930 -o new") == CommandResult {}
    expect run_command("list new 1900") == CommandResult { stdout: first() }
    expect run_command("list new 1930") == CommandResult { stdout: second() }
    expect run_command("info new").stdout == """
      edition 1900: 2 rows
      edition 1930: 5 rows
      genus words: 1
      species words: 3
      authors: 1
      names: 4
      links: 6
      returns of a lapsed link: 0
      jumps in row order: 1

      """
  })
}

test "a pack that's refused says where, and leaves the old index" with scenarios {
  with_index([first()], () => {
    write_editions()
    write_file("bad", edition(1950, "Gg; Gg_a in Hh"))
    expect run_command("pack 1930 bad -o index")
      == refusal("bad:3: the name that's linked to isn't accepted in this edition")
    expect run_command("pack 1930 1900 -o index")
      == refusal("1900:1: the year must be later than that of the edition before")
    expect run_command("pack 1930 x -o index") == refusal("\"x\": no such file or folder")
    expect run_command("list index 1900") == CommandResult { stdout: first() }
  })
}

test "an edition is refused if an unseen character would hide one row of a split" with scenarios {
  split = """
    Vulpina rufa\tMarsh, 1871\tsynonym-of\tVulpina alba\tHolt, 1850
    Vulpina rufa\tMarsh, 1871\tsynonym-of\tVulpina nivea\tOakes, 1888
    Vulpina alba\tHolt, 1850
    Vulpina nivea\tOakes, 1888

    """
  (unseen, message) = each(
    ("\u{FEFF}", "the row has a byte order mark, which may only begin the file"),
    (
      "# V. rufa is two species.\r",
      "the comment has a CR inside it; end each line with LF or CRLF",
    ),
  )
  with_index([first()], () => {
    write_file("first", "\u{FEFF}edition 1900\r\n# As saved.\r\nVulpina rufa\tMarsh, 1871\r\n")
    write_file("export", "edition 1910\n{unseen}{split}")
    expect run_command("pack first export -o index") == refusal("export:2: {message}")
  })
}

test "a pack never replaces an edition" with scenarios {
  with_index([first()], () => {
    write_editions()
    expect run_command("pack -o 1900 {each("1900", "1930")}")
      == refusal("1900 isn't an index, so it won't be replaced")
    expect read_file("1900") == first()
  })
}

test "a pack may replace an empty file, and info counts a link that came back" with scenarios {
  with_index([first()], () => {
    write_editions()
    write_file("empty", "")
    write_file("1960", edition(1960, "Gg; Gg_a in Gg"))
    expect run_command("pack 1900 1930 1960 -o empty") == CommandResult {}
    expect run_command("info empty").stdout.contains("links: 6\nreturns of a lapsed link: 1\n")
  })
}

test "a bad index, year or command line is refused" with scenarios {
  with_index([first()], () => {
    write_editions()
    write_file("cut", index_file([first()])[..100])
    expect run_command("list cut 1900") == refusal("cut is damaged; pack the editions again")
    expect run_command("list 1900 1900") == refusal("1900 isn't an index")
    expect run_command("list index 1901")
      == refusal("there's no edition of 1901; the index has 1900")
    expect run_command("list index 0").exit_code == 2
    expect run_command("pack -o index").exit_code == 2
  })
}

test "whatever fails during a pack, the index is the old one or the new one" with scenarios {
  with_index([first()], () => {
    write_editions()
    check_all_or_nothing("pack 1900 1930 -o index", reads: ["info index"])
  })
}

table Concurrent | arguments: Str {
  pack_both      | "pack 1900 1930 -o index"
  pack_one       | "pack 1930 -o index"
  list           | "list index 1900"
}

test "two commands at once act as if one ran after the other" (one: Concurrent, other: Concurrent)
    with scenarios {
  with_index([first()], () => {
    write_editions()
    check_concurrent(one.arguments, other.arguments, reads: ["info index"])
  })
}

const examples = embed "../examples/"

// The editions in examples/.
fn foxes() -> List<Text> { examples.map(((_, text)) => text.utf8_lossy()) }

test "a label with one answer is traced to the newest edition, or the one asked for"
    with scenarios {
  with_index(foxes(), () => {
    expect run_command("trace index 'Vulpina nivea' 1912") == CommandResult {
      stdout: """
        Vulpina nivea Oakes, 1888, on a label of 1912
          1905  Vulpina nivea Oakes, 1888 is accepted
          1965  Vulpina nivea Oakes, 1888 is merged into Vulpina alba Holt, 1850
        In the 2000 edition:
          Vulpina alba Holt, 1850  [Fenridae > Vulpina]

        """,
    }

    expect run_command("trace index 'Vulpina borealis' 2020 --to 1905") == CommandResult {
      stdout: """
        Vulpina borealis Ibsen, 1961, on a label of 2020
          2000  Vulpina borealis Ibsen, 1961 is accepted
          1930  Vulpina borealis Ibsen, 1961 was part of Vulpina rufa (Marsh, 1871)
          1905  Vulpina rufa (Marsh, 1871) was called Canella rufa Marsh, 1871
        In the 1905 edition:
          Canella rufa Marsh, 1871  [Fenridae > Canella]

        """,
    }
  })
}

test "a split gives every successor, a mark and exit code 3" with scenarios {
  with_index(foxes(), () => {
    expect run_command("trace index 'Canella rufa' 1912") == CommandResult {
      exit_code: 3,
      stdout: """
        Canella rufa Marsh, 1871, on a label of 1912
          1905  Canella rufa Marsh, 1871 is accepted
          1930  Canella rufa Marsh, 1871 is renamed Vulpina rufa (Marsh, 1871)
          1965  Vulpina rufa (Marsh, 1871) is split into Vulpina australis Ibsen, 1961; Vulpina borealis Ibsen, 1961
        In the 2000 edition:
          Vulpina australis Ibsen, 1961  [Fenridae > Vulpina]
          Vulpina borealis Ibsen, 1961  [Fenridae > Vulpina]
        CURATOR: the species is split in the 1965 edition

        """,
    }
  })
}

test "going back through a merger gives each species, and a mark that calls it a merger"
    with scenarios {
  with_index(foxes(), () => {
    expect run_command("trace index 'Vulpina alba' 1970 --to 1905") == CommandResult {
      exit_code: 3,
      stdout: """
        Vulpina alba Holt, 1850, on a label of 1970
          1965  Vulpina alba Holt, 1850 is accepted
          1930  Vulpina alba Holt, 1850 was divided among Vulpina alba Holt, 1850; Vulpina nivea Oakes, 1888
        In the 1905 edition:
          Vulpina alba Holt, 1850  [Fenridae > Vulpina]
          Vulpina nivea Oakes, 1888  [Fenridae > Vulpina]
        CURATOR: the species is a merger of several that the 1930 edition keeps apart

        """,
    }
  })
}

test "a label with no author is traced once for each author of its name" with scenarios {
  holt = """
    Vulpina minor Holt, 1850, on a label of 1930
      1930  Vulpina minor Holt, 1850 is accepted
    In the 1965 edition:
      Vulpina minor Holt, 1850  [Fenridae > Vulpina]

    """
  quill = """
    Vulpina minor Quill, 1899, on a label of 1930
      1905  Vulpina minor Quill, 1899 is accepted
      1930  Vulpina minor Quill, 1899 is renamed Vulpina quilli Adair, 1928
    In the 1965 edition:
      Vulpina quilli Adair, 1928  [Fenridae > Vulpina]

    """
  with_index(foxes(), () => {
    command = "trace index 'Vulpina minor' 1930 --to 1965"
    expect run_command("{command} --author 'Holt, 1850'") == CommandResult { stdout: holt }
    expect run_command("{command} --author 'Quill, 1899'") == CommandResult { stdout: quill }
    expect run_command(command) == CommandResult {
      exit_code: 3,
      stdout: "{holt}\n{quill}\nCURATOR: 2 authors have used this name; choose one with --author\n",
    }
  })
}

test "a name that the checklist lacked at either end is marked" with scenarios {
  with_index(foxes(), () => {
    expect run_command("trace index Fenridae 1890 --to 1905") == CommandResult {
      exit_code: 3,
      stdout: """
        Fenridae Holt, 1850, on a label of 1890
          1905  Fenridae Holt, 1850 is accepted
        In the 1905 edition:
          Fenridae Holt, 1850
        CURATOR: the checklist didn't have this name in 1890

        """,
    }

    write_file("gap", index_file([edition(1900, "Aa"), edition(1910, "")]))
    expect run_command("trace gap Aa 1900") == CommandResult {
      exit_code: 3,
      stdout: """
        Aa Holt, on a label of 1900
          1900  Aa Holt is accepted
          1910  Aa Holt is dropped
        In the 1910 edition:
          no name
        CURATOR: the species has no name in the 1910 edition

        """,
    }
  })
}

test "a name that the earlier edition divides leads back to its species, though they're dropped"
    with scenarios {
  divided = edition(1900, "Bb; Cc; Aa synonym-of Bb; Aa synonym-of Cc")
  with_index([divided, edition(1910, "Aa")], () => {
    expect run_command("trace index Aa 1910 --to 1900") == CommandResult {
      exit_code: 3,
      stdout: """
        Aa Holt, on a label of 1910
          1910  Aa Holt is accepted
          1900  Aa Holt was divided among Bb Holt; Cc Holt
        In the 1900 edition:
          Bb Holt
          Cc Holt
        CURATOR: the species is a merger of several that the 1900 edition keeps apart

        """,
    }
  })
}

test "an unknown name, author or edition is refused" with scenarios {
  with_index(foxes(), () => {
    expect run_command("trace index 'Canella alba' 1912")
      == refusal("no edition has the name Canella alba")
    stray = each("Vulpina ", " Vulpina", "Vulpina alba ", "Vulpina  alba")
    expect run_command("trace index '{stray}' 1912") == refusal("no edition has the name {stray}")
    expect run_command("trace index 'Vulpina minor' 1912 --author Holt")
      == refusal("no edition has Vulpina minor by Holt, only by Holt, 1850; Quill, 1899")
    expect run_command("trace index Vulpina 1912 --to 1950")
      == refusal("there's no edition of 1950; the index has 1905, 1930, 1965, 2000")
  })
}

// These editions leave out three synonyms and then list them again, and make two names outdated.
const gapped_editions: List<Text> = [
  """
    edition 1900
    Vulpina alba\tHolt, 1850
    Vulpina nivea\tOakes, 1888\tsynonym-of\tVulpina alba\tHolt, 1850
    Vulpina cana\tReed, 1860
    Canella rufa\tMarsh, 1871
    Vulpina fulva\tQuill, 1880\tsynonym-of\tCanella rufa\tMarsh, 1871
    Vulpina minor\tHolt, 1850
    Vulpina parva\tReed, 1866\tsynonym-of\tVulpina minor\tHolt, 1850
    Canella grisea\tMarsh, 1871

    """,
  """
    edition 1910
    Vulpina alba\tHolt, 1850
    Vulpina cana\tReed, 1860\tsynonym-of\tVulpina alba\tHolt, 1850
    Vulpina rufa\t(Marsh, 1871)
    Canella rufa\tMarsh, 1871\tsynonym-of\tVulpina rufa\t(Marsh, 1871)
    Vulpina minor\tHolt, 1850
    Vulpina insularis\tSoto, 1908
    Vulpina minor\tHolt, 1850\tpartly\tVulpina insularis\tSoto, 1908
    Vulpina grisea\t(Marsh, 1871)
    Canella grisea\tMarsh, 1871\tsynonym-of\tVulpina grisea\t(Marsh, 1871)
    Vulpina montana\tAdair, 1909
    Vulpina grisea\t(Marsh, 1871)\tpartly\tVulpina montana\tAdair, 1909

    """,
  """
    edition 1920
    Vulpina alba\tHolt, 1850
    Vulpina cana\tReed, 1860\tsynonym-of\tVulpina alba\tHolt, 1850
    Vulpina nivea\tOakes, 1888
    Vulpina rufa\t(Marsh, 1871)
    Canella rufa\tMarsh, 1871\tsynonym-of\tVulpina rufa\t(Marsh, 1871)
    Vulpina fulva\tQuill, 1880
    Vulpina minor\tHolt, 1850
    Vulpina parva\tReed, 1866\tsynonym-of\tVulpina minor\tHolt, 1850
    Vulpina insularis\tSoto, 1908
    Vulpina grisea\t(Marsh, 1871)
    Vulpina montana\tAdair, 1909

    """,
]

test "a split is found by a synonym that was last printed before the trace met its species"
    with scenarios {
  with_index(gapped_editions, () => {
    expect run_command("trace index 'Vulpina alba' 1912") == CommandResult {
      exit_code: 3,
      stdout: """
        Vulpina alba Holt, 1850, on a label of 1912
          1910  Vulpina alba Holt, 1850 is accepted
          1900  Vulpina alba Holt, 1850 is tied to the name Vulpina nivea Oakes, 1888
          1920  Vulpina nivea Oakes, 1888 is listed as Vulpina nivea Oakes, 1888
        In the 1920 edition:
          Vulpina alba Holt, 1850
          Vulpina nivea Oakes, 1888
        CURATOR: the species is split in the 1920 edition

        """,
    }

    expect run_command("trace index 'Vulpina cana' 1905") == CommandResult {
      exit_code: 3,
      stdout: """
        Vulpina cana Reed, 1860, on a label of 1905
          1900  Vulpina cana Reed, 1860 is accepted
          1910  Vulpina cana Reed, 1860 is merged into Vulpina alba Holt, 1850
          1900  Vulpina alba Holt, 1850 is tied to the name Vulpina nivea Oakes, 1888
          1920  Vulpina nivea Oakes, 1888 is listed as Vulpina nivea Oakes, 1888
        In the 1920 edition:
          Vulpina alba Holt, 1850
          Vulpina nivea Oakes, 1888
        CURATOR: the species is split in the 1920 edition

        """,
    }

    expect run_command("trace index 'Vulpina rufa' 1912") == CommandResult {
      exit_code: 3,
      stdout: """
        Vulpina rufa (Marsh, 1871), on a label of 1912
          1910  Vulpina rufa (Marsh, 1871) is accepted
          1900  Vulpina rufa (Marsh, 1871) is tied to the name Vulpina fulva Quill, 1880
          1920  Vulpina fulva Quill, 1880 is listed as Vulpina fulva Quill, 1880
        In the 1920 edition:
          Vulpina rufa (Marsh, 1871)
          Vulpina fulva Quill, 1880
        CURATOR: the species is split in the 1920 edition

        """,
    }
  })
}

test "a synonym that's left out doesn't go with a part that's moved away" with scenarios {
  with_index(gapped_editions, () => {
    expect run_command("trace index 'Vulpina insularis' 1912") == CommandResult {
      stdout: """
        Vulpina insularis Soto, 1908, on a label of 1912
          1910  Vulpina insularis Soto, 1908 is accepted
        In the 1920 edition:
          Vulpina insularis Soto, 1908

        """,
    }
  })
}

test "a label with an outdated name is traced from the last edition that accepted it"
    with scenarios {
  with_index(gapped_editions, () => {
    expect run_command("trace index 'Canella grisea' 1912") == CommandResult {
      exit_code: 3,
      stdout: """
        Canella grisea Marsh, 1871, on a label of 1912
          1900  Canella grisea Marsh, 1871 is accepted
          1910  Canella grisea Marsh, 1871 is split into Vulpina grisea (Marsh, 1871); Vulpina montana Adair, 1909
        In the 1920 edition:
          Vulpina grisea (Marsh, 1871)
          Vulpina montana Adair, 1909
        CURATOR: the species is split in the 1910 edition

        """,
    }

    expect run_command("trace index 'Vulpina cana' 1912 --to 1900") == CommandResult {
      stdout: """
        Vulpina cana Reed, 1860, on a label of 1912
          1900  Vulpina cana Reed, 1860 is accepted
        In the 1900 edition:
          Vulpina cana Reed, 1860

        """,
    }

    expect run_command("trace index 'Canella grisea' 1925 --to 1900") == CommandResult {
      exit_code: 3,
      stdout: """
        Canella grisea Marsh, 1871, on a label of 1925
          1900  Canella grisea Marsh, 1871 is accepted
        In the 1900 edition:
          Canella grisea Marsh, 1871
        CURATOR: the checklist didn't have this name in 1925

        """,
    }
  })
}

// Those editions, with a second genus that has the same initial.
fn foxes_and_wasps() -> List<Text> {
  vespa = "Vespa alba\tMarshall, 1871\nVespa gilva\tMarsh, 1871\nVespa gilva\t(Marsh, 1871)\n"
  var editions = foxes().map(text => text + vespa)
  editions[0].add("Vespa dubia\tOakes, 1888\n")
  editions
}

test "a drawer of clear labels is answered as they're written, with exit code 0" with scenarios {
  labels = """
    number\tname\tauthor\tyear
    F1\tVulpina alba\tHolt, 1850\t1912
    F2\tV. Nivea\tOakes\t1912
    F3\t vulpina  MINOR \t"(quill 1899)"\t1910
    F4\tVulp. quilli\t\t1950
    F1\tVulpina alba\tHolt, 1850\t1912

    """
  with_index(foxes_and_wasps(), () => {
    expect run_drawer(labels) == CommandResult {
      exit_code: 0,
      stdout: """
        status\tanswer\tread as\tnotes\tnumber\tname\tauthor\tyear
        same\tVulpina alba Holt, 1850\tVulpina alba Holt, 1850\t\tF1\tVulpina alba\tHolt, 1850\t1912
        changed\tVulpina alba Holt, 1850\tVulpina nivea Oakes, 1888\t\tF2\tV. Nivea\tOakes\t1912
        changed\tVulpina quilli Adair, 1928\tVulpina minor Quill, 1899\t\tF3\t vulpina  MINOR \t"(quill 1899)"\t1910
        same\tVulpina quilli Adair, 1928\tVulpina quilli Adair, 1928\t\tF4\tVulp. quilli\t\t1950
        same\tVulpina alba Holt, 1850\tVulpina alba Holt, 1850\t\tF1\tVulpina alba\tHolt, 1850\t1912

        """,
      stderr: "same 3, changed 2, curator 0, unknown 0, bad 0\n",
    }
  })
}

test "a label gets every reading that fits, or is unknown" with scenarios {
  labels = """
    name\tauthor\tyear
    V. alba\t\t1912
    V. alba\tHolt\t1912
    V. alba\tMarsh\t1912
    Vulpina alba\tHolt, 1851\t1912
    V alba\t\t1912
    Vulpina minor\t\t1912
    Vespa gilva\tMarsh, 1871\t1912
    Vespa gilva\tMarsh 1871\t1912
    C. rufa\tMarsh\t1912
    Vespa dubia\t\t1912

    """
  with_index(foxes_and_wasps(), () => {
    expect run_drawer(labels) == CommandResult {
      exit_code: 3,
      stdout: """
        status\tanswer\tread as\tnotes\tname\tauthor\tyear
        curator\tVespa alba Marshall, 1871; Vulpina alba Holt, 1850\tVespa alba Marshall, 1871; Vulpina alba Holt, 1850\tambiguous\tV. alba\t\t1912
        same\tVulpina alba Holt, 1850\tVulpina alba Holt, 1850\t\tV. alba\tHolt\t1912
        unknown\t\t\tno such author\tV. alba\tMarsh\t1912
        unknown\t\t\tno such author\tVulpina alba\tHolt, 1851\t1912
        unknown\t\t\tno such name\tV alba\t\t1912
        curator\tVulpina insularis Soto, 1994; Vulpina minor Holt, 1850; Vulpina quilli Adair, 1928\tVulpina minor Holt, 1850; Vulpina minor Quill, 1899\tambiguous; split 2000\tVulpina minor\t\t1912
        same\tVespa gilva Marsh, 1871\tVespa gilva Marsh, 1871\t\tVespa gilva\tMarsh, 1871\t1912
        curator\tVespa gilva (Marsh, 1871); Vespa gilva Marsh, 1871\tVespa gilva (Marsh, 1871); Vespa gilva Marsh, 1871\tambiguous\tVespa gilva\tMarsh 1871\t1912
        curator\tVulpina australis Ibsen, 1961; Vulpina borealis Ibsen, 1961\tCanella rufa Marsh, 1871\tsplit 1965\tC. rufa\tMarsh\t1912
        curator\t\tVespa dubia Oakes, 1888\tno name 1930\tVespa dubia\t\t1912

        """,
      stderr: "same 2, changed 0, curator 5, unknown 3, bad 0\n",
    }
  })
}

test "a label is traced for every year of its range, or of its listings if it has none"
    with scenarios {
  labels = """
    name\tauthor\tyear
    Vulpina minor\tHolt\t2000-2020
    Vulpina minor\tHolt\t1990-2005
    Vulpina minor\tHolt\t1905-1999
    Vulpina minor\tHolt\t
    Vulpina quilli
    Vulpina alba\t\t1900-1910
    Vulpina nivea\t\t 1905-9999\u{20}

    """
  with_index(foxes_and_wasps(), () => {
    expect run_drawer(labels) == CommandResult {
      exit_code: 3,
      stdout: """
        status\tanswer\tread as\tnotes\tname\tauthor\tyear
        same\tVulpina minor Holt, 1850\tVulpina minor Holt, 1850\t\tVulpina minor\tHolt\t2000-2020
        curator\tVulpina insularis Soto, 1994; Vulpina minor Holt, 1850\tVulpina minor Holt, 1850\tsplit 2000; year matters\tVulpina minor\tHolt\t1990-2005
        curator\tVulpina insularis Soto, 1994; Vulpina minor Holt, 1850\tVulpina minor Holt, 1850\tsplit 2000\tVulpina minor\tHolt\t1905-1999
        curator\tVulpina insularis Soto, 1994; Vulpina minor Holt, 1850\tVulpina minor Holt, 1850\tsplit 2000; year matters\tVulpina minor\tHolt\t
        same\tVulpina quilli Adair, 1928\tVulpina quilli Adair, 1928\t\tVulpina quilli
        curator\tVulpina alba Holt, 1850\tVulpina alba Holt, 1850\tunlisted\tVulpina alba\t\t1900-1910
        changed\tVulpina alba Holt, 1850\tVulpina nivea Oakes, 1888\t\tVulpina nivea\t\t 1905-9999\u{20}

        """,
      stderr: "same 2, changed 1, curator 4, unknown 0, bad 0\n",
    }
  })
}

test "a drawer is traced back to the edition asked for" with scenarios {
  labels = """
    name\tyear
    Vulpina alba\t1970
    Vulpina alba\t1930-1964
    V. quilli\t1970
    V. borealis\t

    """
  with_index(foxes_and_wasps(), () => {
    expect run_drawer(labels, "--to 1905") == CommandResult {
      exit_code: 3,
      stdout: """
        status\tanswer\tread as\tnotes\tname\tyear
        curator\tVulpina alba Holt, 1850; Vulpina nivea Oakes, 1888\tVulpina alba Holt, 1850\tmerger 1930\tVulpina alba\t1970
        same\tVulpina alba Holt, 1850\tVulpina alba Holt, 1850\t\tVulpina alba\t1930-1964
        changed\tVulpina minor Quill, 1899\tVulpina quilli Adair, 1928\t\tV. quilli\t1970
        changed\tCanella rufa Marsh, 1871\tVulpina borealis Ibsen, 1961\t\tV. borealis\t

        """,
      stderr: "same 1, changed 2, curator 1, unknown 0, bad 0\n",
    }
  })
}

test "a spreadsheet's rows come out unchanged, and a bad one doesn't stop the rest" with scenarios {
  labels = """
    \u{FEFF}Year\tPlace\tNAME\r
    1912\t Süderoog \tVulpina nivea\r
    \t\t\r
    c. 1912\tFen\tVulpina nigra\r
    1925-1900\tFen\tVulpina alba\r
    0\tFen\tVulpina alba\textra\r
    1912\tFen\r
    \r
    1912\t# 7\tcanella
    """
  with_index(foxes_and_wasps(), () => {
    expect run_drawer(labels) == CommandResult {
      exit_code: 3,
      stdout: """
        status\tanswer\tread as\tnotes\tYear\tPlace\tNAME
        changed\tVulpina alba Holt, 1850\tVulpina nivea Oakes, 1888\t\t1912\t Süderoog \tVulpina nivea
        bad\t\t\tbad year\tc. 1912\tFen\tVulpina nigra
        bad\t\t\tbad year\t1925-1900\tFen\tVulpina alba
        bad\t\t\ttoo many cells\t0\tFen\tVulpina alba\textra
        unknown\t\t\tno such name\t1912\tFen
        changed\tVulpina Holt, 1850\tCanella Marsh, 1871\t\t1912\t# 7\tcanella

        """,
      stderr: "same 0, changed 2, curator 0, unknown 1, bad 3\n",
    }
  })
}

test "a drawer with no labels is clear" with scenarios {
  labels = "name\tyear"
  with_index(foxes_and_wasps(), () => {
    expect run_drawer(labels) == CommandResult {
      stdout: "status\tanswer\tread as\tnotes\tname\tyear\n",
      stderr: "same 0, changed 0, curator 0, unknown 0, bad 0\n",
    }
  })
}

test "no table is printed if the header, file, index or edition can't be used" with scenarios {
  with_index(foxes_and_wasps(), () => {
    write_file("labels", "name\tyear\nVulpina alba\t1912\n")
    write_file("headless", "name\tauthor\nVulpina alba\tHolt, 1850\n")
    write_file("twice", "name\tauthor\tyear\tAuthor\n")
    write_file("cut", index_file(foxes())[..100])
    expect run_command("drawer index headless") == refusal("headless has no year column")
    expect run_command("drawer index twice") == refusal("twice has more than one author column")
    expect run_command("drawer index x") == refusal("\"x\": no such file or folder")
    expect run_command("drawer labels labels") == refusal("labels isn't an index")
    expect run_command("drawer cut labels") == refusal("cut is damaged; pack the editions again")
    expect run_command("drawer index labels --to 1950")
      == refusal("there's no edition of 1950; the index has 1905, 1930, 1965, 2000")
  })
}

test "a table whose lines end in CR alone is refused" with scenarios {
  labels = "name\tyear\tnumber\rVulpina rufa\t1902\tF1\r"
  with_index(foxes_and_wasps(), () => {
    expect run_drawer(labels)
      == refusal("labels has a CR inside its row of column names; end each line with LF or CRLF")
  })
}

// Species move between two genera that have the same initial.
const moved_editions: List<Text> = [
  """
    edition 1905
    Vespa alba\tHolt, 1852
    Vespa gilva\tQuill, 1899
    Vespa nivea\tOakes, 1890
    Vespa rufa\tMarsh, 1871
    Vulpina alba\tHolt, 1850
    Vulpina nivea\tOakes, 1888

    """,
  """
    edition 1930
    Vespa alba\tHolt, 1852
    Vespa gilva\tQuill, 1899\tsynonym-of\tVulpina gilva\t(Quill, 1899)
    Vespa nivea\tOakes, 1890
    Vespa rufa\tMarsh, 1871\tsynonym-of\tVulpina rufa\t(Marsh, 1871)
    Vulpina alba\tHolt, 1850
    Vulpina gilva\t(Quill, 1899)
    Vulpina nivea\tOakes, 1888
    Vulpina rufa\t(Marsh, 1871)

    """,
  """
    edition 1965
    Vespa alba\tHolt, 1852
    Vespa nivea\tOakes, 1890\tsynonym-of\tVulpina alba\tHolt, 1850
    Vespa rufa\tMarsh, 1871\tsynonym-of\tVulpina rufa\t(Marsh, 1871)
    Vulpina alba\tHolt, 1850
    Vulpina australis\tIbsen, 1961
    Vulpina borealis\tIbsen, 1961
    Vulpina gilva\t(Quill, 1899)\tsynonym-of\tVulpina australis\tIbsen, 1961
    Vulpina gilva\t(Quill, 1899)\tsynonym-of\tVulpina borealis\tIbsen, 1961
    Vulpina nivea\tOakes, 1888\tsynonym-of\tVulpina alba\tHolt, 1850
    Vulpina rufa\t(Marsh, 1871)

    """,
]

test "a label whose readings all come to one name is changed" with scenarios {
  labels = """
    number\tname\tauthor\tyear
    F1\tV. rufa\tMarsh\t1940
    F2\tV. rufa\tMarsh\t1912
    F3\tv. Nivea\t\t1912
    F4\tVulpina rufa\tMarsh\t1940

    """
  with_index(moved_editions, () => {
    expect run_drawer(labels) == CommandResult {
      exit_code: 0,
      stdout: """
        status\tanswer\tread as\tnotes\tnumber\tname\tauthor\tyear
        changed\tVulpina rufa (Marsh, 1871)\tVespa rufa Marsh, 1871; Vulpina rufa (Marsh, 1871)\t\tF1\tV. rufa\tMarsh\t1940
        changed\tVulpina rufa (Marsh, 1871)\tVespa rufa Marsh, 1871; Vulpina rufa (Marsh, 1871)\t\tF2\tV. rufa\tMarsh\t1912
        changed\tVulpina alba Holt, 1850\tVespa nivea Oakes, 1890; Vulpina nivea Oakes, 1888\t\tF3\tv. Nivea\t\t1912
        same\tVulpina rufa (Marsh, 1871)\tVulpina rufa (Marsh, 1871)\t\tF4\tVulpina rufa\tMarsh\t1940

        """,
      stderr: "same 1, changed 3, curator 0, unknown 0, bad 0\n",
    }
  })
}

test "readings that come to several names in the edition asked for need a curator" with scenarios {
  labels = """
    name\tauthor\tyear
    V. alba\tHolt\t1912
    V. gilva\tQuill\t1912
    V. rufa\tMarsh\t1912

    """
  with_index(moved_editions, () => {
    expect run_drawer(labels) == CommandResult {
      exit_code: 3,
      stdout: """
        status\tanswer\tread as\tnotes\tname\tauthor\tyear
        curator\tVespa alba Holt, 1852; Vulpina alba Holt, 1850\tVespa alba Holt, 1852; Vulpina alba Holt, 1850\tambiguous\tV. alba\tHolt\t1912
        curator\tVulpina australis Ibsen, 1961; Vulpina borealis Ibsen, 1961\tVespa gilva Quill, 1899; Vulpina gilva (Quill, 1899)\tambiguous; split 1965; unlisted\tV. gilva\tQuill\t1912
        changed\tVulpina rufa (Marsh, 1871)\tVespa rufa Marsh, 1871; Vulpina rufa (Marsh, 1871)\t\tV. rufa\tMarsh\t1912

        """,
      stderr: "same 0, changed 1, curator 2, unknown 0, bad 0\n",
    }

    expect run_drawer(labels, "--to 1930") == CommandResult {
      exit_code: 3,
      stdout: """
        status\tanswer\tread as\tnotes\tname\tauthor\tyear
        curator\tVespa alba Holt, 1852; Vulpina alba Holt, 1850\tVespa alba Holt, 1852; Vulpina alba Holt, 1850\tambiguous\tV. alba\tHolt\t1912
        changed\tVulpina gilva (Quill, 1899)\tVespa gilva Quill, 1899; Vulpina gilva (Quill, 1899)\t\tV. gilva\tQuill\t1912
        changed\tVulpina rufa (Marsh, 1871)\tVespa rufa Marsh, 1871; Vulpina rufa (Marsh, 1871)\t\tV. rufa\tMarsh\t1912

        """,
      stderr: "same 0, changed 2, curator 1, unknown 0, bad 0\n",
    }
  })
}

test "a label isn't cleared if each of its readings is unlisted in some year" with scenarios {
  labels = """
    name\tauthor\tyear
    V. rufa\tMarsh\t1905-1970
    V. rufa\tMarsh\t
    V. rufa\tMarsh\t1904
    V. rufa\tMarsh\t1900-1940
    Vulpina rufa\tMarsh\t1912

    """
  with_index(moved_editions, () => {
    expect run_drawer(labels) == CommandResult {
      exit_code: 3,
      stdout: """
        status\tanswer\tread as\tnotes\tname\tauthor\tyear
        changed\tVulpina rufa (Marsh, 1871)\tVespa rufa Marsh, 1871; Vulpina rufa (Marsh, 1871)\t\tV. rufa\tMarsh\t1905-1970
        changed\tVulpina rufa (Marsh, 1871)\tVespa rufa Marsh, 1871; Vulpina rufa (Marsh, 1871)\t\tV. rufa\tMarsh\t
        curator\tVulpina rufa (Marsh, 1871)\tVespa rufa Marsh, 1871; Vulpina rufa (Marsh, 1871)\tambiguous; unlisted\tV. rufa\tMarsh\t1904
        curator\tVulpina rufa (Marsh, 1871)\tVespa rufa Marsh, 1871; Vulpina rufa (Marsh, 1871)\tambiguous; unlisted\tV. rufa\tMarsh\t1900-1940
        curator\tVulpina rufa (Marsh, 1871)\tVulpina rufa (Marsh, 1871)\tunlisted\tVulpina rufa\tMarsh\t1912

        """,
      stderr: "same 0, changed 2, curator 3, unknown 0, bad 0\n",
    }
  })
}

test "readings may come to one name going back" with scenarios {
  labels = """
    name\tauthor\tyear
    V. rufa\tMarsh\t1970
    V. gilva\tQuill\t1940
    V. nivea\tOakes\t1912

    """
  with_index(moved_editions, () => {
    expect run_drawer(labels, "--to 1905") == CommandResult {
      exit_code: 3,
      stdout: """
        status\tanswer\tread as\tnotes\tname\tauthor\tyear
        changed\tVespa rufa Marsh, 1871\tVespa rufa Marsh, 1871; Vulpina rufa (Marsh, 1871)\t\tV. rufa\tMarsh\t1970
        changed\tVespa gilva Quill, 1899\tVespa gilva Quill, 1899; Vulpina gilva (Quill, 1899)\t\tV. gilva\tQuill\t1940
        curator\tVespa nivea Oakes, 1890; Vulpina nivea Oakes, 1888\tVespa nivea Oakes, 1890; Vulpina nivea Oakes, 1888\tambiguous\tV. nivea\tOakes\t1912

        """,
      stderr: "same 0, changed 2, curator 1, unknown 0, bad 0\n",
    }
  })
}

// The edition of 1910 divides five names, and later ones accept all but one of them again.
const divided_editions: List<Text> = [
  """
    edition 1900
    Vulpina alba\tHolt, 1850
    Vulpina nivea\tOakes, 1888
    Vulpina rufa\tMarsh, 1871
    Canella major\tHolt, 1852
    Canella media\tMarsh, 1871
    Canella minor\tQuill, 1899
    Vespa dubia\tOakes, 1890
    Vespa fusca\tHolt, 1852
    Vespa gilva\tQuill, 1899
    Lutra tota\tHolt, 1850
    Mus vetus\tHolt, 1850

    """,
  """
    edition 1910
    Vulpina alba\tHolt, 1850
    Vulpina nivea\tOakes, 1888
    Vulpina rufa\tMarsh, 1871\tsynonym-of\tVulpina alba\tHolt, 1850
    Vulpina rufa\tMarsh, 1871\tsynonym-of\tVulpina nivea\tOakes, 1888
    Canella major\tHolt, 1852
    Canella minor\tQuill, 1899
    Canella media\tMarsh, 1871\tsynonym-of\tCanella major\tHolt, 1852
    Canella media\tMarsh, 1871\tsynonym-of\tCanella minor\tQuill, 1899
    Vespa fusca\tHolt, 1852
    Vespa gilva\tQuill, 1899
    Vespa dubia\tOakes, 1890\tsynonym-of\tVespa fusca\tHolt, 1852
    Vespa dubia\tOakes, 1890\tsynonym-of\tVespa gilva\tQuill, 1899
    Lutra prima\tAdair, 1908
    Lutra secunda\tAdair, 1908
    Lutra tota\tHolt, 1850\tsynonym-of\tLutra prima\tAdair, 1908
    Lutra tota\tHolt, 1850\tsynonym-of\tLutra secunda\tAdair, 1908
    Mus ater\tAdair, 1908
    Mus niger\tAdair, 1908
    Mus vetus\tHolt, 1850\tsynonym-of\tMus ater\tAdair, 1908
    Mus vetus\tHolt, 1850\tsynonym-of\tMus niger\tAdair, 1908

    """,
  """
    edition 1920
    Vulpina alba\tHolt, 1850
    Vulpina nivea\tOakes, 1888
    Vulpina rufa\tMarsh, 1871
    Canella major\tHolt, 1852
    Canella minor\tQuill, 1899
    Canella media\tMarsh, 1871\tsynonym-of\tCanella major\tHolt, 1852
    Canella media\tMarsh, 1871\tsynonym-of\tCanella minor\tQuill, 1899
    Vespa fusca\tHolt, 1852
    Vespa gilva\tQuill, 1899
    Lutra tota\tHolt, 1850
    Lutra prima\tAdair, 1908\tsynonym-of\tLutra tota\tHolt, 1850
    Lutra secunda\tAdair, 1908\tsynonym-of\tLutra tota\tHolt, 1850
    Mus niger\tAdair, 1908
    Mus novus\tIbsen, 1919
    Mus vetus\tHolt, 1850
    Mus vetus\tHolt, 1850\tpartly\tMus novus\tIbsen, 1919

    """,
  """
    edition 1930
    Vulpina alba\tHolt, 1850
    Vulpina nivea\tOakes, 1888
    Vulpina rufa\tMarsh, 1871
    Canella major\tHolt, 1852
    Canella minor\tQuill, 1899
    Canella media\tMarsh, 1871\tsynonym-of\tCanella major\tHolt, 1852
    Canella media\tMarsh, 1871\tsynonym-of\tCanella minor\tQuill, 1899
    Vespa dubia\tOakes, 1890
    Vespa fusca\tHolt, 1852
    Vespa gilva\tQuill, 1899
    Lutra tota\tHolt, 1850
    Lutra prima\tAdair, 1908\tsynonym-of\tLutra tota\tHolt, 1850
    Lutra secunda\tAdair, 1908\tsynonym-of\tLutra tota\tHolt, 1850
    Mus niger\tAdair, 1908
    Mus novus\tIbsen, 1919
    Mus vetus\tHolt, 1850

    """,
]

test "a divided name that's accepted again is a split of each species that had it" with scenarios {
  with_index(divided_editions, () => {
    expect run_command("trace index 'Vulpina alba' 1912") == CommandResult {
      exit_code: 3,
      stdout: """
        Vulpina alba Holt, 1850, on a label of 1912
          1910  Vulpina alba Holt, 1850 is accepted
          1920  Vulpina alba Holt, 1850 is split into Vulpina alba Holt, 1850; Vulpina rufa Marsh, 1871
        In the 1930 edition:
          Vulpina alba Holt, 1850
          Vulpina rufa Marsh, 1871
        CURATOR: the species is split in the 1920 edition

        """,
    }
  })
}

test "a drawer finds a divided name that's accepted again, with its parts or after a gap"
    with scenarios {
  labels = """
    name\tyear
    Vulpina alba\t1912
    Vulpina nivea\t1912
    Vulpina alba\t1922
    Canella major\t1912
    Vespa gilva\t1912
    Vespa gilva\t1922
    Lutra prima\t1912
    Mus niger\t1912

    """
  with_index(divided_editions, () => {
    expect run_drawer(labels) == CommandResult {
      exit_code: 3,
      stdout: """
        status\tanswer\tread as\tnotes\tname\tyear
        curator\tVulpina alba Holt, 1850; Vulpina rufa Marsh, 1871\tVulpina alba Holt, 1850\tsplit 1920\tVulpina alba\t1912
        curator\tVulpina nivea Oakes, 1888; Vulpina rufa Marsh, 1871\tVulpina nivea Oakes, 1888\tsplit 1920\tVulpina nivea\t1912
        same\tVulpina alba Holt, 1850\tVulpina alba Holt, 1850\t\tVulpina alba\t1922
        same\tCanella major Holt, 1852\tCanella major Holt, 1852\t\tCanella major\t1912
        curator\tVespa dubia Oakes, 1890; Vespa gilva Quill, 1899\tVespa gilva Quill, 1899\tsplit 1930\tVespa gilva\t1912
        same\tVespa gilva Quill, 1899\tVespa gilva Quill, 1899\t\tVespa gilva\t1922
        changed\tLutra tota Holt, 1850\tLutra prima Adair, 1908\t\tLutra prima\t1912
        curator\tMus niger Adair, 1908; Mus novus Ibsen, 1919; Mus vetus Holt, 1850\tMus niger Adair, 1908\tsplit 1920\tMus niger\t1912

        """,
      stderr: "same 3, changed 1, curator 4, unknown 0, bad 0\n",
    }
  })
}

test "going back, a name and its parts lead to each species that it was divided among"
    with scenarios {
  labels = """
    name\tyear
    Mus novus\t1922
    Vulpina rufa\t1922
    Vulpina alba\t1922

    """
  with_index(divided_editions, () => {
    expect run_drawer(labels, "--to 1910") == CommandResult {
      exit_code: 3,
      stdout: """
        status\tanswer\tread as\tnotes\tname\tyear
        curator\tMus ater Adair, 1908; Mus niger Adair, 1908\tMus novus Ibsen, 1919\tmerger 1910\tMus novus\t1922
        curator\tVulpina alba Holt, 1850; Vulpina nivea Oakes, 1888\tVulpina rufa Marsh, 1871\tmerger 1910\tVulpina rufa\t1922
        same\tVulpina alba Holt, 1850\tVulpina alba Holt, 1850\t\tVulpina alba\t1922

        """,
      stderr: "same 1, changed 0, curator 2, unknown 0, bad 0\n",
    }
  })
}

test "a species that's dropped doesn't carry on by a divided name" with scenarios {
  labels = """
    name\tyear
    Mus ater\t1912
    Vespa gilva\t1912

    """
  with_index(divided_editions, () => {
    expect run_drawer(labels, "--to 1920") == CommandResult {
      exit_code: 3,
      stdout: """
        status\tanswer\tread as\tnotes\tname\tyear
        curator\t\tMus ater Adair, 1908\tno name 1920\tMus ater\t1912
        same\tVespa gilva Quill, 1899\tVespa gilva Quill, 1899\t\tVespa gilva\t1912

        """,
      stderr: "same 1, changed 0, curator 1, unknown 0, bad 0\n",
    }
  })
}
