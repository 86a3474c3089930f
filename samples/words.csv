column,long,short
name,Extra Mature,Ex Mat
size,brushed steel,steel
