company,order,line,supplier,item,description,quantity,unit,price,base_unit,packs,buyer,warehouse
VIS,4501,1,PAP,A4-80,Paper A4 80 g,100,CTN,60.00,PCS,CTN=5 PAL=200,Anna Nowak,Skawina
VIS,4501,2,PAP,TAPE-48,Packing tape 48 mm,720,PCS,3.20,PCS,CTN=36,Anna Nowak,Skawina
VIS,4517,1,PAP,A4-80,Paper A4 80 g,40,CTN,62.50,PCS,CTN=5 PAL=200,Anna Nowak,Wieliczka
VIS,4517,2,PAP,LBL-100,Thermal labels 100 mm,60,PCS,18.90,PCS,CTN=12,Anna Nowak,Wieliczka
VIS,4522,1,MLY,FLOUR-550,Wheat flour type 550,4,T,1850.00,KG,BAG=25 T=1000,Piotr Wójcik,Skawina
TAT,7102,1,SRU,M6-40,Screw M6 x 40,20000,PCS,0.0725,PCS,BOX=200 CTN=2000,Ewa Król,Nowy Targ
TAT,7102,2,SRU,HINGE-35,Cup hinge 35 mm,10,CTN,410.00,PCS,CTN=100,Ewa Król,Nowy Targ
TAT,7110,1,PAP,TAPE-48,Packing tape 48 mm,5,CTN,118.00,PCS,CTN=36,Ewa Król,Nowy Targ
ELB,9001,1,SRU,M6-40,Screw M6 x 40,50,BOX,3.40,PCS,BOX=200 CTN=2000,Jonas Weber,Dresden
