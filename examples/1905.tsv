edition 1905
# An invented checklist of fen foxes.
Fenridae	Holt, 1850
Canella	Marsh, 1871	in	Fenridae	Holt, 1850
Canella rufa	Marsh, 1871	in	Canella	Marsh, 1871
Vulpina	Holt, 1850	in	Fenridae	Holt, 1850
Vulpina alba	Holt, 1850	in	Vulpina	Holt, 1850
Vulpina minor	Holt, 1850	in	Vulpina	Holt, 1850
Vulpina minor	Quill, 1899	in	Vulpina	Holt, 1850
Vulpina nivea	Oakes, 1888	in	Vulpina	Holt, 1850
