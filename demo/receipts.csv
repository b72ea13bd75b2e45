company,order,line,receipt,date,quantity,unit
VIS,4501,1,PZ-101,2026-12-07,40,CTN
VIS,4501,1,PZ-108,2026-12-14,150,PCS
VIS,4501,2,PZ-101,2026-12-07,10,CTN
VIS,4501,2,PZ-115,2026-12-21,360,PCS
VIS,4517,1,PZ-121,2027-01-04,1,PAL
VIS,4522,1,PZ-117,2026-12-22,80,BAG
VIS,4522,1,PZ-120,2026-12-30,1487.5,KG
TAT,7102,1,PZ-55,2026-12-10,6,CTN
TAT,7102,1,PZ-61,2026-12-18,25,BOX
TAT,7102,2,PZ-55,2026-12-10,11,CTN
TAT,7110,1,PZ-64,2027-01-05,180,PCS
ELB,9001,1,WE-3307,2026-12-15,5,CTN
