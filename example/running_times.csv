route,from,to,minutes
Troncal,Central Camionera,Mercado Juárez,9
Troncal,Mercado Juárez,Zócalo,6
Troncal,Zócalo,Hospital Civil,7
Troncal,Hospital Civil,Universidad,10
Exprés,Central Camionera,Zócalo,11
Exprés,Zócalo,Universidad,12
Industrial,Las Águilas,Mercado Juárez,14
Industrial,Mercado Juárez,Zócalo,6
Industrial,Zócalo,Parque Industrial,18.5
Circuito,Zócalo,Hospital Civil,7
Circuito,Hospital Civil,Los Pinos,8
Circuito,Los Pinos,Mercado Juárez,9
Circuito,Mercado Juárez,Zócalo,6
Rural,San Isidro,Las Águilas,25
Rural,Las Águilas,Mercado Juárez,14
