// Runs the `drawer` command on a simulated machine.
import server/scenarios { CommandResult, run_command, write_file }
import ./histories { divided_editions, foxes, foxes_and_wasps, moved_editions, resplit_editions }
import ./main { refusal, with_index }
import ./samples { index_file }

// Answers this table of labels from the index that `with_index` packed.
fn run_drawer(labels: Str, options: Str = "") -> CommandResult {
  write_file("labels", labels)
  run_command("drawer index labels {options}")
}

test "a drawer of clear labels is answered as they're written, with exit code 0" with scenarios {
  labels = """
    number\tname\tauthor\tyear
    F1\tVulpina alba\tHolt, 1850\t1912
    F2\tV. Nivea\tOakes\t1912
    F3\t vulpina  MINOR \t"(quill 1899)"\t1910
    F4\tVulp. quilli\t\t1950
    F1\tVulpina alba\tHolt, 1850\t1912

    """
  with_index(foxes_and_wasps(), () => {
    expect run_drawer(labels) == CommandResult {
      exit_code: 0,
      stdout: """
        status\tanswer\tread as\tnotes\tnumber\tname\tauthor\tyear
        same\tVulpina alba Holt, 1850\tVulpina alba Holt, 1850\t\tF1\tVulpina alba\tHolt, 1850\t1912
        changed\tVulpina alba Holt, 1850\tVulpina nivea Oakes, 1888\t\tF2\tV. Nivea\tOakes\t1912
        changed\tVulpina quilli Adair, 1928\tVulpina minor Quill, 1899\t\tF3\t vulpina  MINOR \t"(quill 1899)"\t1910
        same\tVulpina quilli Adair, 1928\tVulpina quilli Adair, 1928\t\tF4\tVulp. quilli\t\t1950
        same\tVulpina alba Holt, 1850\tVulpina alba Holt, 1850\t\tF1\tVulpina alba\tHolt, 1850\t1912

        """,
      stderr: "same 3, changed 2, curator 0, unknown 0, bad 0\n",
    }
  })
}

test "a label gets every reading that fits, or is unknown" with scenarios {
  labels = """
    name\tauthor\tyear
    V. alba\t\t1912
    V. alba\tHolt\t1912
    V. alba\tMarsh\t1912
    Vulpina alba\tHolt, 1851\t1912
    V alba\t\t1912
    Vulpina minor\t\t1912
    Vespa gilva\tMarsh, 1871\t1912
    Vespa gilva\tMarsh 1871\t1912
    C. rufa\tMarsh\t1912
    Vespa dubia\t\t1912

    """
  with_index(foxes_and_wasps(), () => {
    expect run_drawer(labels) == CommandResult {
      exit_code: 3,
      stdout: """
        status\tanswer\tread as\tnotes\tname\tauthor\tyear
        curator\tVespa alba Marshall, 1871; Vulpina alba Holt, 1850\tVespa alba Marshall, 1871; Vulpina alba Holt, 1850\tambiguous\tV. alba\t\t1912
        same\tVulpina alba Holt, 1850\tVulpina alba Holt, 1850\t\tV. alba\tHolt\t1912
        unknown\t\t\tno such author\tV. alba\tMarsh\t1912
        unknown\t\t\tno such author\tVulpina alba\tHolt, 1851\t1912
        unknown\t\t\tno such name\tV alba\t\t1912
        curator\tVulpina insularis Soto, 1994; Vulpina minor Holt, 1850; Vulpina quilli Adair, 1928\tVulpina minor Holt, 1850; Vulpina minor Quill, 1899\tambiguous; split 2000\tVulpina minor\t\t1912
        same\tVespa gilva Marsh, 1871\tVespa gilva Marsh, 1871\t\tVespa gilva\tMarsh, 1871\t1912
        curator\tVespa gilva (Marsh, 1871); Vespa gilva Marsh, 1871\tVespa gilva (Marsh, 1871); Vespa gilva Marsh, 1871\tambiguous\tVespa gilva\tMarsh 1871\t1912
        curator\tVulpina australis Ibsen, 1961; Vulpina borealis Ibsen, 1961\tCanella rufa Marsh, 1871\tsplit 1965\tC. rufa\tMarsh\t1912
        curator\t\tVespa dubia Oakes, 1888\tno name 1930\tVespa dubia\t\t1912

        """,
      stderr: "same 2, changed 0, curator 5, unknown 3, bad 0\n",
    }
  })
}

test "a label is traced for every year of its range, or of its listings if it has none"
    with scenarios {
  labels = """
    name\tauthor\tyear
    Vulpina minor\tHolt\t2000-2020
    Vulpina minor\tHolt\t1990-2005
    Vulpina minor\tHolt\t1905-1999
    Vulpina minor\tHolt\t
    Vulpina quilli
    Vulpina alba\t\t1900-1910
    Vulpina nivea\t\t 1905-9999\u{20}

    """
  with_index(foxes_and_wasps(), () => {
    expect run_drawer(labels) == CommandResult {
      exit_code: 3,
      stdout: """
        status\tanswer\tread as\tnotes\tname\tauthor\tyear
        same\tVulpina minor Holt, 1850\tVulpina minor Holt, 1850\t\tVulpina minor\tHolt\t2000-2020
        curator\tVulpina insularis Soto, 1994; Vulpina minor Holt, 1850\tVulpina minor Holt, 1850\tsplit 2000; year matters\tVulpina minor\tHolt\t1990-2005
        curator\tVulpina insularis Soto, 1994; Vulpina minor Holt, 1850\tVulpina minor Holt, 1850\tsplit 2000\tVulpina minor\tHolt\t1905-1999
        curator\tVulpina insularis Soto, 1994; Vulpina minor Holt, 1850\tVulpina minor Holt, 1850\tsplit 2000; year matters\tVulpina minor\tHolt\t
        same\tVulpina quilli Adair, 1928\tVulpina quilli Adair, 1928\t\tVulpina quilli
        curator\tVulpina alba Holt, 1850\tVulpina alba Holt, 1850\tunlisted\tVulpina alba\t\t1900-1910
        changed\tVulpina alba Holt, 1850\tVulpina nivea Oakes, 1888\t\tVulpina nivea\t\t 1905-9999\u{20}

        """,
      stderr: "same 2, changed 1, curator 4, unknown 0, bad 0\n",
    }
  })
}

test "a label whose readings all come to one name is changed" with scenarios {
  labels = """
    number\tname\tauthor\tyear
    F1\tV. rufa\tMarsh\t1940
    F2\tV. rufa\tMarsh\t1912
    F3\tv. Nivea\t\t1912
    F4\tVulpina rufa\tMarsh\t1940

    """
  with_index(moved_editions, () => {
    expect run_drawer(labels) == CommandResult {
      exit_code: 0,
      stdout: """
        status\tanswer\tread as\tnotes\tnumber\tname\tauthor\tyear
        changed\tVulpina rufa (Marsh, 1871)\tVespa rufa Marsh, 1871; Vulpina rufa (Marsh, 1871)\t\tF1\tV. rufa\tMarsh\t1940
        changed\tVulpina rufa (Marsh, 1871)\tVespa rufa Marsh, 1871; Vulpina rufa (Marsh, 1871)\t\tF2\tV. rufa\tMarsh\t1912
        changed\tVulpina alba Holt, 1850\tVespa nivea Oakes, 1890; Vulpina nivea Oakes, 1888\t\tF3\tv. Nivea\t\t1912
        same\tVulpina rufa (Marsh, 1871)\tVulpina rufa (Marsh, 1871)\t\tF4\tVulpina rufa\tMarsh\t1940

        """,
      stderr: "same 1, changed 3, curator 0, unknown 0, bad 0\n",
    }
  })
}

test "readings that come to several names in the edition asked for need a curator" with scenarios {
  labels = """
    name\tauthor\tyear
    V. alba\tHolt\t1912
    V. gilva\tQuill\t1912
    V. rufa\tMarsh\t1912

    """
  with_index(moved_editions, () => {
    expect run_drawer(labels) == CommandResult {
      exit_code: 3,
      stdout: """
        status\tanswer\tread as\tnotes\tname\tauthor\tyear
        curator\tVespa alba Holt, 1852; Vulpina alba Holt, 1850\tVespa alba Holt, 1852; Vulpina alba Holt, 1850\tambiguous\tV. alba\tHolt\t1912
        curator\tVulpina australis Ibsen, 1961; Vulpina borealis Ibsen, 1961\tVespa gilva Quill, 1899; Vulpina gilva (Quill, 1899)\tambiguous; split 1965; unlisted\tV. gilva\tQuill\t1912
        changed\tVulpina rufa (Marsh, 1871)\tVespa rufa Marsh, 1871; Vulpina rufa (Marsh, 1871)\t\tV. rufa\tMarsh\t1912

        """,
      stderr: "same 0, changed 1, curator 2, unknown 0, bad 0\n",
    }

    expect run_drawer(labels, "--to 1930") == CommandResult {
      exit_code: 3,
      stdout: """
        status\tanswer\tread as\tnotes\tname\tauthor\tyear
        curator\tVespa alba Holt, 1852; Vulpina alba Holt, 1850\tVespa alba Holt, 1852; Vulpina alba Holt, 1850\tambiguous\tV. alba\tHolt\t1912
        changed\tVulpina gilva (Quill, 1899)\tVespa gilva Quill, 1899; Vulpina gilva (Quill, 1899)\t\tV. gilva\tQuill\t1912
        changed\tVulpina rufa (Marsh, 1871)\tVespa rufa Marsh, 1871; Vulpina rufa (Marsh, 1871)\t\tV. rufa\tMarsh\t1912

        """,
      stderr: "same 0, changed 2, curator 1, unknown 0, bad 0\n",
    }
  })
}

test "a label isn't cleared if each of its readings is unlisted in some year" with scenarios {
  labels = """
    name\tauthor\tyear
    V. rufa\tMarsh\t1905-1970
    V. rufa\tMarsh\t
    V. rufa\tMarsh\t1904
    V. rufa\tMarsh\t1900-1940
    Vulpina rufa\tMarsh\t1912

    """
  with_index(moved_editions, () => {
    expect run_drawer(labels) == CommandResult {
      exit_code: 3,
      stdout: """
        status\tanswer\tread as\tnotes\tname\tauthor\tyear
        changed\tVulpina rufa (Marsh, 1871)\tVespa rufa Marsh, 1871; Vulpina rufa (Marsh, 1871)\t\tV. rufa\tMarsh\t1905-1970
        changed\tVulpina rufa (Marsh, 1871)\tVespa rufa Marsh, 1871; Vulpina rufa (Marsh, 1871)\t\tV. rufa\tMarsh\t
        curator\tVulpina rufa (Marsh, 1871)\tVespa rufa Marsh, 1871; Vulpina rufa (Marsh, 1871)\tambiguous; unlisted\tV. rufa\tMarsh\t1904
        curator\tVulpina rufa (Marsh, 1871)\tVespa rufa Marsh, 1871; Vulpina rufa (Marsh, 1871)\tambiguous; unlisted\tV. rufa\tMarsh\t1900-1940
        curator\tVulpina rufa (Marsh, 1871)\tVulpina rufa (Marsh, 1871)\tunlisted\tVulpina rufa\tMarsh\t1912

        """,
      stderr: "same 0, changed 2, curator 3, unknown 0, bad 0\n",
    }
  })
}

test "a drawer finds a divided name that's accepted again, with its parts or after a gap"
    with scenarios {
  labels = """
    name\tyear
    Vulpina alba\t1912
    Vulpina nivea\t1912
    Vulpina alba\t1922
    Canella major\t1912
    Vespa gilva\t1912
    Vespa gilva\t1922
    Lutra prima\t1912
    Mus niger\t1912

    """
  with_index(divided_editions, () => {
    expect run_drawer(labels) == CommandResult {
      exit_code: 3,
      stdout: """
        status\tanswer\tread as\tnotes\tname\tyear
        curator\tVulpina alba Holt, 1850; Vulpina rufa Marsh, 1871\tVulpina alba Holt, 1850\tsplit 1920\tVulpina alba\t1912
        curator\tVulpina nivea Oakes, 1888; Vulpina rufa Marsh, 1871\tVulpina nivea Oakes, 1888\tsplit 1920\tVulpina nivea\t1912
        same\tVulpina alba Holt, 1850\tVulpina alba Holt, 1850\t\tVulpina alba\t1922
        same\tCanella major Holt, 1852\tCanella major Holt, 1852\t\tCanella major\t1912
        curator\tVespa dubia Oakes, 1890; Vespa gilva Quill, 1899\tVespa gilva Quill, 1899\tsplit 1930\tVespa gilva\t1912
        same\tVespa gilva Quill, 1899\tVespa gilva Quill, 1899\t\tVespa gilva\t1922
        changed\tLutra tota Holt, 1850\tLutra prima Adair, 1908\t\tLutra prima\t1912
        curator\tMus niger Adair, 1908; Mus novus Ibsen, 1919; Mus vetus Holt, 1850\tMus niger Adair, 1908\tsplit 1920\tMus niger\t1912

        """,
      stderr: "same 3, changed 1, curator 4, unknown 0, bad 0\n",
    }
  })
}

test "a species that's dropped doesn't carry on by a divided name" with scenarios {
  labels = """
    name\tyear
    Mus ater\t1912
    Vespa gilva\t1912

    """
  with_index(divided_editions, () => {
    expect run_drawer(labels, "--to 1920") == CommandResult {
      exit_code: 3,
      stdout: """
        status\tanswer\tread as\tnotes\tname\tyear
        curator\t\tMus ater Adair, 1908\tno name 1920\tMus ater\t1912
        same\tVespa gilva Quill, 1899\tVespa gilva Quill, 1899\t\tVespa gilva\t1912

        """,
      stderr: "same 1, changed 0, curator 1, unknown 0, bad 0\n",
    }
  })
}

test "a drawer is traced back to the edition asked for" with scenarios {
  labels = """
    name\tyear
    Vulpina alba\t1970
    Vulpina alba\t1930-1964
    V. quilli\t1970
    V. borealis\t

    """
  with_index(foxes_and_wasps(), () => {
    expect run_drawer(labels, "--to 1905") == CommandResult {
      exit_code: 3,
      stdout: """
        status\tanswer\tread as\tnotes\tname\tyear
        curator\tVulpina alba Holt, 1850; Vulpina nivea Oakes, 1888\tVulpina alba Holt, 1850\tmerger 1930\tVulpina alba\t1970
        same\tVulpina alba Holt, 1850\tVulpina alba Holt, 1850\t\tVulpina alba\t1930-1964
        changed\tVulpina minor Quill, 1899\tVulpina quilli Adair, 1928\t\tV. quilli\t1970
        changed\tCanella rufa Marsh, 1871\tVulpina borealis Ibsen, 1961\t\tV. borealis\t

        """,
      stderr: "same 1, changed 2, curator 1, unknown 0, bad 0\n",
    }
  })
}

test "readings may come to one name going back" with scenarios {
  labels = """
    name\tauthor\tyear
    V. rufa\tMarsh\t1970
    V. gilva\tQuill\t1940
    V. nivea\tOakes\t1912

    """
  with_index(moved_editions, () => {
    expect run_drawer(labels, "--to 1905") == CommandResult {
      exit_code: 3,
      stdout: """
        status\tanswer\tread as\tnotes\tname\tauthor\tyear
        changed\tVespa rufa Marsh, 1871\tVespa rufa Marsh, 1871; Vulpina rufa (Marsh, 1871)\t\tV. rufa\tMarsh\t1970
        changed\tVespa gilva Quill, 1899\tVespa gilva Quill, 1899; Vulpina gilva (Quill, 1899)\t\tV. gilva\tQuill\t1940
        curator\tVespa nivea Oakes, 1890; Vulpina nivea Oakes, 1888\tVespa nivea Oakes, 1890; Vulpina nivea Oakes, 1888\tambiguous\tV. nivea\tOakes\t1912

        """,
      stderr: "same 0, changed 2, curator 1, unknown 0, bad 0\n",
    }
  })
}

test "going back, a name and its parts lead to each species that it was divided among"
    with scenarios {
  labels = """
    name\tyear
    Mus novus\t1922
    Vulpina rufa\t1922
    Vulpina alba\t1922

    """
  with_index(divided_editions, () => {
    expect run_drawer(labels, "--to 1910") == CommandResult {
      exit_code: 3,
      stdout: """
        status\tanswer\tread as\tnotes\tname\tyear
        curator\tMus ater Adair, 1908; Mus niger Adair, 1908\tMus novus Ibsen, 1919\tmerger 1910\tMus novus\t1922
        curator\tVulpina alba Holt, 1850; Vulpina nivea Oakes, 1888\tVulpina rufa Marsh, 1871\tmerger 1910\tVulpina rufa\t1922
        same\tVulpina alba Holt, 1850\tVulpina alba Holt, 1850\t\tVulpina alba\t1922

        """,
      stderr: "same 1, changed 0, curator 2, unknown 0, bad 0\n",
    }
  })
}

test "a spreadsheet's rows come out unchanged, and a bad one doesn't stop the rest" with scenarios {
  labels = """
    \u{FEFF}Year\tPlace\tNAME\r
    1912\t Süderoog \tVulpina nivea\r
    \t\t\r
    c. 1912\tFen\tVulpina nigra\r
    1925-1900\tFen\tVulpina alba\r
    0\tFen\tVulpina alba\textra\r
    1912\tFen\r
    \r
    1912\t# 7\tcanella
    """
  with_index(foxes_and_wasps(), () => {
    expect run_drawer(labels) == CommandResult {
      exit_code: 3,
      stdout: """
        status\tanswer\tread as\tnotes\tYear\tPlace\tNAME
        changed\tVulpina alba Holt, 1850\tVulpina nivea Oakes, 1888\t\t1912\t Süderoog \tVulpina nivea
        bad\t\t\tbad year\tc. 1912\tFen\tVulpina nigra
        bad\t\t\tbad year\t1925-1900\tFen\tVulpina alba
        bad\t\t\ttoo many cells\t0\tFen\tVulpina alba\textra
        unknown\t\t\tno such name\t1912\tFen
        changed\tVulpina Holt, 1850\tCanella Marsh, 1871\t\t1912\t# 7\tcanella

        """,
      stderr: "same 0, changed 2, curator 0, unknown 1, bad 3\n",
    }
  })
}

// These are among the limits in README.md.
test "an odd heading, a future year, no year and a zero-width space are taken as they stand"
    with scenarios {
  labels = """
    name\tauthority\tyear
    Vulpina alba\tMarsh\t1922
    Vulpina alba\tHolt\t9120
    Vulpina montana\t\t
    Vulpina montana\t\t1915
    \u{200B}Vulpina alba\t\t1922

    """
  with_index(resplit_editions, () => {
    expect run_drawer(labels) == CommandResult {
      exit_code: 3,
      stdout: """
        status\tanswer\tread as\tnotes\tname\tauthority\tyear
        same\tVulpina alba Holt, 1850\tVulpina alba Holt, 1850\t\tVulpina alba\tMarsh\t1922
        same\tVulpina alba Holt, 1850\tVulpina alba Holt, 1850\t\tVulpina alba\tHolt\t9120
        same\tVulpina montana Ibsen, 1919\tVulpina montana Ibsen, 1919\t\tVulpina montana\t\t
        curator\tVulpina montana Ibsen, 1919\tVulpina montana Ibsen, 1919\tunlisted\tVulpina montana\t\t1915
        unknown\t\t\tno such name\t\u{200B}Vulpina alba\t\t1922

        """,
      stderr: "same 3, changed 0, curator 1, unknown 1, bad 0\n",
    }
  })
}

test "a drawer with no labels is clear" with scenarios {
  labels = "name\tyear"
  with_index(foxes_and_wasps(), () => {
    expect run_drawer(labels) == CommandResult {
      stdout: "status\tanswer\tread as\tnotes\tname\tyear\n",
      stderr: "same 0, changed 0, curator 0, unknown 0, bad 0\n",
    }
  })
}

test "no table is printed if the header, file, index or edition can't be used" with scenarios {
  with_index(foxes_and_wasps(), () => {
    write_file("labels", "name\tyear\nVulpina alba\t1912\n")
    write_file("headless", "name\tauthor\nVulpina alba\tHolt, 1850\n")
    write_file("twice", "name\tauthor\tyear\tAuthor\n")
    write_file("cut", index_file(foxes())[..100])
    expect run_command("drawer index headless") == refusal("headless has no year column")
    expect run_command("drawer index twice") == refusal("twice has more than one author column")
    expect run_command("drawer index x") == refusal("\"x\": no such file or folder")
    expect run_command("drawer labels labels") == refusal("labels isn't an index")
    expect run_command("drawer cut labels") == refusal("cut is damaged; pack the editions again")
    expect run_command("drawer index labels --to 1950")
      == refusal("there's no edition of 1950; the index has 1905, 1930, 1965, 2000")
  })
}

test "a table whose lines end in CR alone is refused" with scenarios {
  labels = "name\tyear\tnumber\rVulpina rufa\t1902\tF1\r"
  with_index(foxes_and_wasps(), () => {
    expect run_drawer(labels)
      == refusal("labels has a CR inside its row of column names; end each line with LF or CRLF")
  })
}
