load,kind,item,t,vcg,tank_no,pct,notes
Grain,weight,Hold 1,700,3.8,,,
Grain,weight,Hold 2,650,3.6,,,
Project,weight,Transformer,1650,9.0,,,
Departure,tank,Fuel,,,1,98,
Departure,tank,Fresh water,,,2,100,
Departure,weight,Stores,20,7.0,,,to be weighed
Arrival,tank,Fuel,,,1,10,
Arrival,tank,Ballast,,,3,30,
