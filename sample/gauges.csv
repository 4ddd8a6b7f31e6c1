gauge,name,reach,area_km2
1010,Alder at Highfell,A1,110
1020,Mill Creek at Old Dam,M1,
1025,Fern Brook at Ferny Ford,F1,
1030,Mill Creek at the Weir,M2,70
1040,Alder at Crossing,A3,
1060,Alder at Kingsmill,A4,
1050,Alder at Longmead,A4,600
2010,Birch at Stonebridge,B1,
2020,Mill Creek at Hopton,K1,
2030,Birch at Eastwick,B3,240
3010,Cormorant at Saltings,C2,
