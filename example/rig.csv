time,n2,start,ignite
0.0,8.50,1,0
0.5,12,1,1
1.0,54.99,1,1
1.5,NaN,1,1
