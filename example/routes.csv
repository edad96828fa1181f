route,max_headway,layover,capacity,buses_today
Troncal,15,8,80,8
Exprés,20,8,80,4
Industrial,20,6,60,8
Circuito,20,5,40,7
Rural,30,10,30,7
