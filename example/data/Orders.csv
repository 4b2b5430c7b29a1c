ID,Customer,Product
10,1,Pen
11,1,Ink
12,2,Pen
