stop
Central Camionera
Mercado Juárez
Zócalo
Hospital Civil
Universidad
Las Águilas
Los Pinos
Parque Industrial
San Isidro
El Mirador
