load,farmer,crop,loaded,empty,moisture,dockage
101,Hill Farm,corn,80000,26000,18.5,2
102,Creek Farm,corn,61240,24180,13.9,0.8
103,Hill Farm,soybeans,80000,26000,15,1
