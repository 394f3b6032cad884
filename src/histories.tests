// Whole checklists, as a user would write them, for the commands' tests.

const examples = embed "../examples/"

// The editions in examples/.
pub fn foxes() -> List<Text> {
  examples
    .filter(((name, _)) => not name.starts_with("drawer/"))
    .map(((_, text)) => text.utf8_lossy())
}

// Those editions, with a second genus that has the same initial.
pub fn foxes_and_wasps() -> List<Text> {
  vespa = "Vespa alba\tMarshall, 1871\nVespa gilva\tMarsh, 1871\nVespa gilva\t(Marsh, 1871)\n"
  var editions = foxes().map(text => text + vespa)
  editions[0].add("Vespa dubia\tOakes, 1888\n")
  editions
}

// These editions leave out three synonyms and then list them again, and make two names outdated.
pub const gapped_editions: List<Text> = [
  """
    edition 1900
    Vulpina alba\tHolt, 1850
    Vulpina nivea\tOakes, 1888\tsynonym-of\tVulpina alba\tHolt, 1850
    Vulpina cana\tReed, 1860
    Canella rufa\tMarsh, 1871
    Vulpina fulva\tQuill, 1880\tsynonym-of\tCanella rufa\tMarsh, 1871
    Vulpina minor\tHolt, 1850
    Vulpina parva\tReed, 1866\tsynonym-of\tVulpina minor\tHolt, 1850
    Canella grisea\tMarsh, 1871

    """,
  """
    edition 1910
    Vulpina alba\tHolt, 1850
    Vulpina cana\tReed, 1860\tsynonym-of\tVulpina alba\tHolt, 1850
    Vulpina rufa\t(Marsh, 1871)
    Canella rufa\tMarsh, 1871\tsynonym-of\tVulpina rufa\t(Marsh, 1871)
    Vulpina minor\tHolt, 1850
    Vulpina insularis\tSoto, 1908
    Vulpina minor\tHolt, 1850\tpartly\tVulpina insularis\tSoto, 1908
    Vulpina grisea\t(Marsh, 1871)
    Canella grisea\tMarsh, 1871\tsynonym-of\tVulpina grisea\t(Marsh, 1871)
    Vulpina montana\tAdair, 1909
    Vulpina grisea\t(Marsh, 1871)\tpartly\tVulpina montana\tAdair, 1909

    """,
  """
    edition 1920
    Vulpina alba\tHolt, 1850
    Vulpina cana\tReed, 1860\tsynonym-of\tVulpina alba\tHolt, 1850
    Vulpina nivea\tOakes, 1888
    Vulpina rufa\t(Marsh, 1871)
    Canella rufa\tMarsh, 1871\tsynonym-of\tVulpina rufa\t(Marsh, 1871)
    Vulpina fulva\tQuill, 1880
    Vulpina minor\tHolt, 1850
    Vulpina parva\tReed, 1866\tsynonym-of\tVulpina minor\tHolt, 1850
    Vulpina insularis\tSoto, 1908
    Vulpina grisea\t(Marsh, 1871)
    Vulpina montana\tAdair, 1909

    """,
]

// Species move between two genera that have the same initial.
pub const moved_editions: List<Text> = [
  """
    edition 1905
    Vespa alba\tHolt, 1852
    Vespa gilva\tQuill, 1899
    Vespa nivea\tOakes, 1890
    Vespa rufa\tMarsh, 1871
    Vulpina alba\tHolt, 1850
    Vulpina nivea\tOakes, 1888

    """,
  """
    edition 1930
    Vespa alba\tHolt, 1852
    Vespa gilva\tQuill, 1899\tsynonym-of\tVulpina gilva\t(Quill, 1899)
    Vespa nivea\tOakes, 1890
    Vespa rufa\tMarsh, 1871\tsynonym-of\tVulpina rufa\t(Marsh, 1871)
    Vulpina alba\tHolt, 1850
    Vulpina gilva\t(Quill, 1899)
    Vulpina nivea\tOakes, 1888
    Vulpina rufa\t(Marsh, 1871)

    """,
  """
    edition 1965
    Vespa alba\tHolt, 1852
    Vespa nivea\tOakes, 1890\tsynonym-of\tVulpina alba\tHolt, 1850
    Vespa rufa\tMarsh, 1871\tsynonym-of\tVulpina rufa\t(Marsh, 1871)
    Vulpina alba\tHolt, 1850
    Vulpina australis\tIbsen, 1961
    Vulpina borealis\tIbsen, 1961
    Vulpina gilva\t(Quill, 1899)\tsynonym-of\tVulpina australis\tIbsen, 1961
    Vulpina gilva\t(Quill, 1899)\tsynonym-of\tVulpina borealis\tIbsen, 1961
    Vulpina nivea\tOakes, 1888\tsynonym-of\tVulpina alba\tHolt, 1850
    Vulpina rufa\t(Marsh, 1871)

    """,
]

// The edition of 1910 divides five names, and later ones accept all but one of them again.
pub const divided_editions: List<Text> = [
  """
    edition 1900
    Vulpina alba\tHolt, 1850
    Vulpina nivea\tOakes, 1888
    Vulpina rufa\tMarsh, 1871
    Canella major\tHolt, 1852
    Canella media\tMarsh, 1871
    Canella minor\tQuill, 1899
    Vespa dubia\tOakes, 1890
    Vespa fusca\tHolt, 1852
    Vespa gilva\tQuill, 1899
    Lutra tota\tHolt, 1850
    Mus vetus\tHolt, 1850

    """,
  """
    edition 1910
    Vulpina alba\tHolt, 1850
    Vulpina nivea\tOakes, 1888
    Vulpina rufa\tMarsh, 1871\tsynonym-of\tVulpina alba\tHolt, 1850
    Vulpina rufa\tMarsh, 1871\tsynonym-of\tVulpina nivea\tOakes, 1888
    Canella major\tHolt, 1852
    Canella minor\tQuill, 1899
    Canella media\tMarsh, 1871\tsynonym-of\tCanella major\tHolt, 1852
    Canella media\tMarsh, 1871\tsynonym-of\tCanella minor\tQuill, 1899
    Vespa fusca\tHolt, 1852
    Vespa gilva\tQuill, 1899
    Vespa dubia\tOakes, 1890\tsynonym-of\tVespa fusca\tHolt, 1852
    Vespa dubia\tOakes, 1890\tsynonym-of\tVespa gilva\tQuill, 1899
    Lutra prima\tAdair, 1908
    Lutra secunda\tAdair, 1908
    Lutra tota\tHolt, 1850\tsynonym-of\tLutra prima\tAdair, 1908
    Lutra tota\tHolt, 1850\tsynonym-of\tLutra secunda\tAdair, 1908
    Mus ater\tAdair, 1908
    Mus niger\tAdair, 1908
    Mus vetus\tHolt, 1850\tsynonym-of\tMus ater\tAdair, 1908
    Mus vetus\tHolt, 1850\tsynonym-of\tMus niger\tAdair, 1908

    """,
  """
    edition 1920
    Vulpina alba\tHolt, 1850
    Vulpina nivea\tOakes, 1888
    Vulpina rufa\tMarsh, 1871
    Canella major\tHolt, 1852
    Canella minor\tQuill, 1899
    Canella media\tMarsh, 1871\tsynonym-of\tCanella major\tHolt, 1852
    Canella media\tMarsh, 1871\tsynonym-of\tCanella minor\tQuill, 1899
    Vespa fusca\tHolt, 1852
    Vespa gilva\tQuill, 1899
    Lutra tota\tHolt, 1850
    Lutra prima\tAdair, 1908\tsynonym-of\tLutra tota\tHolt, 1850
    Lutra secunda\tAdair, 1908\tsynonym-of\tLutra tota\tHolt, 1850
    Mus niger\tAdair, 1908
    Mus novus\tIbsen, 1919
    Mus vetus\tHolt, 1850
    Mus vetus\tHolt, 1850\tpartly\tMus novus\tIbsen, 1919

    """,
  """
    edition 1930
    Vulpina alba\tHolt, 1850
    Vulpina nivea\tOakes, 1888
    Vulpina rufa\tMarsh, 1871
    Canella major\tHolt, 1852
    Canella minor\tQuill, 1899
    Canella media\tMarsh, 1871\tsynonym-of\tCanella major\tHolt, 1852
    Canella media\tMarsh, 1871\tsynonym-of\tCanella minor\tQuill, 1899
    Vespa dubia\tOakes, 1890
    Vespa fusca\tHolt, 1852
    Vespa gilva\tQuill, 1899
    Lutra tota\tHolt, 1850
    Lutra prima\tAdair, 1908\tsynonym-of\tLutra tota\tHolt, 1850
    Lutra secunda\tAdair, 1908\tsynonym-of\tLutra tota\tHolt, 1850
    Mus niger\tAdair, 1908
    Mus novus\tIbsen, 1919
    Mus vetus\tHolt, 1850

    """,
]

// One name is divided, left out and accepted, and one species is split twice. The edition of 1910
// is as a spreadsheet saves it.
pub const resplit_editions: List<Text> = [
  """
    edition 1900
    Vulpina\tHolt, 1850
    Vulpina alba\tHolt, 1850\tin\tVulpina\tHolt, 1850
    Vulpina nivea\tOakes, 1888\tin\tVulpina\tHolt, 1850
    Vulpina rufa\tMarsh, 1871\tsynonym-of\tVulpina alba\tHolt, 1850
    Vulpina rufa\tMarsh, 1871\tsynonym-of\tVulpina nivea\tOakes, 1888
    Vulpina minor\tHolt, 1850\tin\tVulpina\tHolt, 1850
    Vulpina minor\tQuill, 1899\tin\tVulpina\tHolt, 1850

    """,
  """
    \u{FEFF}edition 1910\r
    # As saved.\r
    \r
    Vulpina\tHolt, 1850\r
    Vulpina alba\tHolt, 1850\tin\tVulpina\tHolt, 1850\r
    Vulpina nivea\tOakes, 1888\tin\tVulpina\tHolt, 1850\r
    Vulpina minor\tHolt, 1850\tin\tVulpina\tHolt, 1850\r
    Vulpina quilli\tAdair, 1908\tin\tVulpina\tHolt, 1850\r
    Vulpina minor\tQuill, 1899\tsynonym-of\tVulpina quilli\tAdair, 1908\r
    Vulpina insularis\tSoto, 1908\tin\tVulpina\tHolt, 1850\r
    Vulpina minor\tHolt, 1850\tpartly\tVulpina insularis\tSoto, 1908
    """,
  """
    edition 1920
    Vulpina\tHolt, 1850
    Vulpina alba\tHolt, 1850\tin\tVulpina\tHolt, 1850
    Vulpina nivea\tOakes, 1888\tin\tVulpina\tHolt, 1850
    Vulpina rufa\tMarsh, 1871\tin\tVulpina\tHolt, 1850
    Vulpina minor\tHolt, 1850\tin\tVulpina\tHolt, 1850
    Vulpina quilli\tAdair, 1908\tin\tVulpina\tHolt, 1850
    Vulpina insularis\tSoto, 1908\tsynonym-of\tVulpina minor\tHolt, 1850
    Vulpina montana\tIbsen, 1919\tin\tVulpina\tHolt, 1850
    Vulpina minor\tHolt, 1850\tpartly\tVulpina montana\tIbsen, 1919

    """,
]
