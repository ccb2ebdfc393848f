crop,standard,shrink,handling,pounds-per-bushel,order,price,drying
corn,15,1.4,0.5,56,"dockage,moisture,handling",4.25,0.04
soybeans,13,1.5,0,60,"moisture,dockage,handling",10.1,0.055
wheat,13.5,1.2,0.25,60,"dockage,handling,moisture",6,0
