// Runs the `trace` command on a simulated machine.
import server/scenarios { CommandResult, run_command, write_file }
import ./histories { divided_editions, foxes, gapped_editions, resplit_editions }
import ./main { refusal, with_index }
import ./samples { edition, index_file }

test "a label with one answer is traced to the newest edition, or the one asked for"
    with scenarios {
  with_index(foxes(), () => {
    expect run_command("trace index 'Vulpina nivea' 1912") == CommandResult {
      stdout: """
        Vulpina nivea Oakes, 1888, on a label of 1912
          1905  Vulpina nivea Oakes, 1888 is accepted
          1965  Vulpina nivea Oakes, 1888 is merged into Vulpina alba Holt, 1850
        In the 2000 edition:
          Vulpina alba Holt, 1850  [Fenridae > Vulpina]

        """,
    }

    expect run_command("trace index 'Vulpina borealis' 2020 --to 1905") == CommandResult {
      stdout: """
        Vulpina borealis Ibsen, 1961, on a label of 2020
          2000  Vulpina borealis Ibsen, 1961 is accepted
          1930  Vulpina borealis Ibsen, 1961 was part of Vulpina rufa (Marsh, 1871)
          1905  Vulpina rufa (Marsh, 1871) was called Canella rufa Marsh, 1871
        In the 1905 edition:
          Canella rufa Marsh, 1871  [Fenridae > Canella]

        """,
    }
  })
}

test "a split gives every successor, a mark and exit code 3" with scenarios {
  with_index(foxes(), () => {
    expect run_command("trace index 'Canella rufa' 1912") == CommandResult {
      exit_code: 3,
      stdout: """
        Canella rufa Marsh, 1871, on a label of 1912
          1905  Canella rufa Marsh, 1871 is accepted
          1930  Canella rufa Marsh, 1871 is renamed Vulpina rufa (Marsh, 1871)
          1965  Vulpina rufa (Marsh, 1871) is split into Vulpina australis Ibsen, 1961; Vulpina borealis Ibsen, 1961
        In the 2000 edition:
          Vulpina australis Ibsen, 1961  [Fenridae > Vulpina]
          Vulpina borealis Ibsen, 1961  [Fenridae > Vulpina]
        CURATOR: the species is split in the 1965 edition

        """,
    }
  })
}

test "going back through a merger gives each species, and a mark that calls it a merger"
    with scenarios {
  with_index(foxes(), () => {
    expect run_command("trace index 'Vulpina alba' 1970 --to 1905") == CommandResult {
      exit_code: 3,
      stdout: """
        Vulpina alba Holt, 1850, on a label of 1970
          1965  Vulpina alba Holt, 1850 is accepted
          1930  Vulpina alba Holt, 1850 was divided among Vulpina alba Holt, 1850; Vulpina nivea Oakes, 1888
        In the 1905 edition:
          Vulpina alba Holt, 1850  [Fenridae > Vulpina]
          Vulpina nivea Oakes, 1888  [Fenridae > Vulpina]
        CURATOR: the species is a merger of several that the 1930 edition keeps apart

        """,
    }
  })
}

test "a label with no author is traced once for each author of its name" with scenarios {
  holt = """
    Vulpina minor Holt, 1850, on a label of 1930
      1930  Vulpina minor Holt, 1850 is accepted
    In the 1965 edition:
      Vulpina minor Holt, 1850  [Fenridae > Vulpina]

    """
  quill = """
    Vulpina minor Quill, 1899, on a label of 1930
      1905  Vulpina minor Quill, 1899 is accepted
      1930  Vulpina minor Quill, 1899 is renamed Vulpina quilli Adair, 1928
    In the 1965 edition:
      Vulpina quilli Adair, 1928  [Fenridae > Vulpina]

    """
  with_index(foxes(), () => {
    command = "trace index 'Vulpina minor' 1930 --to 1965"
    expect run_command("{command} --author 'Holt, 1850'") == CommandResult { stdout: holt }
    expect run_command("{command} --author 'Quill, 1899'") == CommandResult { stdout: quill }
    expect run_command(command) == CommandResult {
      exit_code: 3,
      stdout: "{holt}\n{quill}\nCURATOR: 2 authors have used this name; choose one with --author\n",
    }
  })
}

test "a second split has its step, but no mark if no more names fit than before" with scenarios {
  with_index(resplit_editions, () => {
    expect run_command("trace index 'Vulpina minor' 1902") == CommandResult {
      exit_code: 3,
      stdout: """
        Vulpina minor Holt, 1850, on a label of 1902
          1900  Vulpina minor Holt, 1850 is accepted
          1910  Vulpina minor Holt, 1850 is split into Vulpina minor Holt, 1850; Vulpina insularis Soto, 1908
          1920  Vulpina minor Holt, 1850 is split into Vulpina minor Holt, 1850; Vulpina montana Ibsen, 1919
          1920  Vulpina insularis Soto, 1908 is split into Vulpina minor Holt, 1850; Vulpina montana Ibsen, 1919
        In the 1920 edition:
          Vulpina minor Holt, 1850  [Vulpina]
          Vulpina montana Ibsen, 1919  [Vulpina]
        CURATOR: the species is split in the 1910 edition

        Vulpina minor Quill, 1899, on a label of 1902
          1900  Vulpina minor Quill, 1899 is accepted
          1910  Vulpina minor Quill, 1899 is renamed Vulpina quilli Adair, 1908
        In the 1920 edition:
          Vulpina quilli Adair, 1908  [Vulpina]

        CURATOR: 2 authors have used this name; choose one with --author

        """,
    }
  })
}

test "a homonym's new name leads back to just its own author's name" with scenarios {
  with_index(resplit_editions, () => {
    expect run_command("trace index 'Vulpina quilli' 1922 --author 'Adair, 1908' --to 1900")
      == CommandResult {
        stdout: """
          Vulpina quilli Adair, 1908, on a label of 1922
            1920  Vulpina quilli Adair, 1908 is accepted
            1900  Vulpina quilli Adair, 1908 was called Vulpina minor Quill, 1899
          In the 1900 edition:
            Vulpina minor Quill, 1899  [Vulpina]

          """,
      }
  })
}

test "a label with an outdated name is traced from the last edition that accepted it"
    with scenarios {
  with_index(gapped_editions, () => {
    expect run_command("trace index 'Canella grisea' 1912") == CommandResult {
      exit_code: 3,
      stdout: """
        Canella grisea Marsh, 1871, on a label of 1912
          1900  Canella grisea Marsh, 1871 is accepted
          1910  Canella grisea Marsh, 1871 is split into Vulpina grisea (Marsh, 1871); Vulpina montana Adair, 1909
        In the 1920 edition:
          Vulpina grisea (Marsh, 1871)
          Vulpina montana Adair, 1909
        CURATOR: the species is split in the 1910 edition

        """,
    }

    expect run_command("trace index 'Vulpina cana' 1912 --to 1900") == CommandResult {
      stdout: """
        Vulpina cana Reed, 1860, on a label of 1912
          1900  Vulpina cana Reed, 1860 is accepted
        In the 1900 edition:
          Vulpina cana Reed, 1860

        """,
    }

    expect run_command("trace index 'Canella grisea' 1925 --to 1900") == CommandResult {
      exit_code: 3,
      stdout: """
        Canella grisea Marsh, 1871, on a label of 1925
          1900  Canella grisea Marsh, 1871 is accepted
        In the 1900 edition:
          Canella grisea Marsh, 1871
        CURATOR: the checklist didn't have this name in 1925

        """,
    }
  })
}

test "a name that the checklist lacked at either end is marked" with scenarios {
  with_index(foxes(), () => {
    expect run_command("trace index Fenridae 1890 --to 1905") == CommandResult {
      exit_code: 3,
      stdout: """
        Fenridae Holt, 1850, on a label of 1890
          1905  Fenridae Holt, 1850 is accepted
        In the 1905 edition:
          Fenridae Holt, 1850
        CURATOR: the checklist didn't have this name in 1890

        """,
    }

    write_file("gap", index_file([edition(1900, "Aa"), edition(1910, "")]))
    expect run_command("trace gap Aa 1900") == CommandResult {
      exit_code: 3,
      stdout: """
        Aa Holt, on a label of 1900
          1900  Aa Holt is accepted
          1910  Aa Holt is dropped
        In the 1910 edition:
          no name
        CURATOR: the species has no name in the 1910 edition

        """,
    }
  })
}

test "a split is found by a synonym that was last printed before the trace met its species"
    with scenarios {
  with_index(gapped_editions, () => {
    expect run_command("trace index 'Vulpina alba' 1912") == CommandResult {
      exit_code: 3,
      stdout: """
        Vulpina alba Holt, 1850, on a label of 1912
          1910  Vulpina alba Holt, 1850 is accepted
          1900  Vulpina alba Holt, 1850 is tied to the name Vulpina nivea Oakes, 1888
          1920  Vulpina nivea Oakes, 1888 is listed as Vulpina nivea Oakes, 1888
        In the 1920 edition:
          Vulpina alba Holt, 1850
          Vulpina nivea Oakes, 1888
        CURATOR: the species is split in the 1920 edition

        """,
    }

    expect run_command("trace index 'Vulpina cana' 1905") == CommandResult {
      exit_code: 3,
      stdout: """
        Vulpina cana Reed, 1860, on a label of 1905
          1900  Vulpina cana Reed, 1860 is accepted
          1910  Vulpina cana Reed, 1860 is merged into Vulpina alba Holt, 1850
          1900  Vulpina alba Holt, 1850 is tied to the name Vulpina nivea Oakes, 1888
          1920  Vulpina nivea Oakes, 1888 is listed as Vulpina nivea Oakes, 1888
        In the 1920 edition:
          Vulpina alba Holt, 1850
          Vulpina nivea Oakes, 1888
        CURATOR: the species is split in the 1920 edition

        """,
    }

    expect run_command("trace index 'Vulpina rufa' 1912") == CommandResult {
      exit_code: 3,
      stdout: """
        Vulpina rufa (Marsh, 1871), on a label of 1912
          1910  Vulpina rufa (Marsh, 1871) is accepted
          1900  Vulpina rufa (Marsh, 1871) is tied to the name Vulpina fulva Quill, 1880
          1920  Vulpina fulva Quill, 1880 is listed as Vulpina fulva Quill, 1880
        In the 1920 edition:
          Vulpina rufa (Marsh, 1871)
          Vulpina fulva Quill, 1880
        CURATOR: the species is split in the 1920 edition

        """,
    }
  })
}

test "a synonym that's left out doesn't go with a part that's moved away" with scenarios {
  with_index(gapped_editions, () => {
    expect run_command("trace index 'Vulpina insularis' 1912") == CommandResult {
      stdout: """
        Vulpina insularis Soto, 1908, on a label of 1912
          1910  Vulpina insularis Soto, 1908 is accepted
        In the 1920 edition:
          Vulpina insularis Soto, 1908

        """,
    }
  })
}

test "a divided name that's accepted again is a split of each species that had it" with scenarios {
  with_index(divided_editions, () => {
    expect run_command("trace index 'Vulpina alba' 1912") == CommandResult {
      exit_code: 3,
      stdout: """
        Vulpina alba Holt, 1850, on a label of 1912
          1910  Vulpina alba Holt, 1850 is accepted
          1920  Vulpina alba Holt, 1850 is split into Vulpina alba Holt, 1850; Vulpina rufa Marsh, 1871
        In the 1930 edition:
          Vulpina alba Holt, 1850
          Vulpina rufa Marsh, 1871
        CURATOR: the species is split in the 1920 edition

        """,
    }
  })
}

test "a divided name that's accepted after a gap has a step for its tie" with scenarios {
  with_index(resplit_editions, () => {
    expect run_command("trace index 'Vulpina alba' 1902") == CommandResult {
      exit_code: 3,
      stdout: """
        Vulpina alba Holt, 1850, on a label of 1902
          1900  Vulpina alba Holt, 1850 is accepted
          1900  Vulpina alba Holt, 1850 is tied to the name Vulpina rufa Marsh, 1871
          1920  Vulpina rufa Marsh, 1871 is listed as Vulpina rufa Marsh, 1871
        In the 1920 edition:
          Vulpina alba Holt, 1850  [Vulpina]
          Vulpina rufa Marsh, 1871  [Vulpina]
        CURATOR: the species is split in the 1920 edition

        """,
    }
  })
}

test "a name that the earlier edition divides leads back to its species, though they're dropped"
    with scenarios {
  divided = edition(1900, "Bb; Cc; Aa synonym-of Bb; Aa synonym-of Cc")
  with_index([divided, edition(1910, "Aa")], () => {
    expect run_command("trace index Aa 1910 --to 1900") == CommandResult {
      exit_code: 3,
      stdout: """
        Aa Holt, on a label of 1910
          1910  Aa Holt is accepted
          1900  Aa Holt was divided among Bb Holt; Cc Holt
        In the 1900 edition:
          Bb Holt
          Cc Holt
        CURATOR: the species is a merger of several that the 1900 edition keeps apart

        """,
    }
  })
}

test "an unknown name, author or edition is refused" with scenarios {
  with_index(foxes(), () => {
    expect run_command("trace index 'Canella alba' 1912")
      == refusal("no edition has the name Canella alba")
    stray = each("Vulpina ", " Vulpina", "Vulpina alba ", "Vulpina  alba")
    expect run_command("trace index '{stray}' 1912") == refusal("no edition has the name {stray}")
    expect run_command("trace index 'Vulpina minor' 1912 --author Holt")
      == refusal("no edition has Vulpina minor by Holt, only by Holt, 1850; Quill, 1899")
    expect run_command("trace index Vulpina 1912 --to 1950")
      == refusal("there's no edition of 1950; the index has 1905, 1930, 1965, 2000")
  })
}
