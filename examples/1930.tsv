edition 1930
# Canella is sunk into Vulpina, and Quill's homonym gets a new name.
Fenridae	Holt, 1850
Vulpina	Holt, 1850	in	Fenridae	Holt, 1850
Canella	Marsh, 1871	synonym-of	Vulpina	Holt, 1850
Vulpina alba	Holt, 1850	in	Vulpina	Holt, 1850
Vulpina minor	Holt, 1850	in	Vulpina	Holt, 1850
Vulpina nivea	Oakes, 1888	in	Vulpina	Holt, 1850
Vulpina quilli	Adair, 1928	in	Vulpina	Holt, 1850
Vulpina minor	Quill, 1899	synonym-of	Vulpina quilli	Adair, 1928
Vulpina rufa	(Marsh, 1871)	in	Vulpina	Holt, 1850
Canella rufa	Marsh, 1871	synonym-of	Vulpina rufa	(Marsh, 1871)
