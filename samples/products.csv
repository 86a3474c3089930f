sku,name,size,price,ean,aisle
100245,Earl Grey Tea,80 bags,2.49,5012345678900,4
100318,Crème Fraîche,300 ml,1.35,4006381333931,12
100377,Extra Mature West Country Cheddar,350 g,4.75,9780306406157,12
100412,Espresso Machine,"15 bar, brushed steel",1249.00,0036000291452,21
BULK-00731,Basmati Rice,10 kg,18.50,5012345678900,7
100590,Oat Biscuits,250 g,0.95,5012345678901,4
