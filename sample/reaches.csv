reach,river,flows_into,area_km2
A1,Alder River,A2,120
A2,Alder River,A3,240
A3,Alder River,A4,300
A4,Alder River,A5,620
A5,Alder River,,720
M1,Mill Creek,M2,30
M2,Mill Creek,A2,75
F1,Fern Brook,M2,18
D1,Dry Gulch,A3,22
B1,Birch River,B2,90
B2,Birch River,B3,170
B3,Birch River,A4,250
K1,Mill Creek,B2,40
T1,Tarn Beck,T2,8
T2,Tarn Beck,B3,25
L1,Ling Gill,T2,6
U1,,B3,12
R1,Rivière Blanche,A5,55
C1,Cormorant River,C2,60
C2,Cormorant River,,95
S1,Mill Creek,C2,15
