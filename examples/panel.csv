stroke,x1,y1,x2,y2
border,0.3,0,40,0
border,40,0,40,20
border,40,20,0,20
border,0,20,0,0.4
divider,20,0.5,20,20.6
flake,5,5,15,5
flake,15,5,10,15
flake,10,15,5,5
twin-1,25,10,35,10
twin-2,25,10.4,35,10.4
