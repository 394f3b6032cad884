edition 1965
# V. nivea is only the winter coat of V. alba, and V. rufa is two species.
Fenridae	Holt, 1850
Vulpina	Holt, 1850	in	Fenridae	Holt, 1850
Canella	Marsh, 1871	synonym-of	Vulpina	Holt, 1850
Vulpina alba	Holt, 1850	in	Vulpina	Holt, 1850
Vulpina nivea	Oakes, 1888	synonym-of	Vulpina alba	Holt, 1850
Vulpina australis	Ibsen, 1961	in	Vulpina	Holt, 1850
Vulpina borealis	Ibsen, 1961	in	Vulpina	Holt, 1850
Vulpina rufa	(Marsh, 1871)	synonym-of	Vulpina australis	Ibsen, 1961
Vulpina rufa	(Marsh, 1871)	synonym-of	Vulpina borealis	Ibsen, 1961
Vulpina minor	Holt, 1850	in	Vulpina	Holt, 1850
Vulpina quilli	Adair, 1928	in	Vulpina	Holt, 1850
Vulpina minor	Quill, 1899	synonym-of	Vulpina quilli	Adair, 1928
