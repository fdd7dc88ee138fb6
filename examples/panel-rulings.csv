ruling,x,y,radius,reason
accept,25,10.2,1.2,cracks run side by side
meet,35,10.2,1.2,cracks run side by side
