load,loaded,empty,moisture,dockage
101,80000,26000,18.5,2
102,61240,24180,13.9,0.8
