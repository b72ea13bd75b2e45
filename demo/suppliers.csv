supplier,name
PAP,Papirus Hurt sp. z o.o.
MLY,Młyny Małopolskie S.A.
SRU,Śrubex sp.j.
