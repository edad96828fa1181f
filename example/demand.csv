from,to,trips_per_hour
Central Camionera,Universidad,320
Central Camionera,Zócalo,260
Central Camionera,Parque Industrial,140
Mercado Juárez,Hospital Civil,110
Las Águilas,Parque Industrial,380
Las Águilas,Zócalo,210
Las Águilas,Universidad,120
Los Pinos,Zócalo,90
Los Pinos,Universidad,45
San Isidro,Mercado Juárez,12
Zócalo,Universidad,180
Universidad,Central Camionera,70
Hospital Civil,Las Águilas,35
El Mirador,Zócalo,25
