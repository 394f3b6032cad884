number	name	author	year
F1	vulpina alba	Holt	1912
F2	V. Nivea	(Oakes 1888)	1905-1925
F3	C. rufa	Marsh
F4	V. alba	Marsh	1912
