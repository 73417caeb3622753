time,overspeed,fire,flameout,windmilling,starter,fuel_cut,relight
0.0,0,0,0,1,0,0,0
0.5,0,0,1,1,0,0,1
1.0,1,0,1,1,0,1,0
