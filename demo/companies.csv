company,name,currency,price_percent,price_limit,quantity_percent
VIS,Vistula Foods sp. z o.o.,PLN,2,50.00,5
TAT,Tatra Meble S.A.,PLN,1,20.00,0
ELB,Elbe Handel GmbH,EUR,3,25.00,2
