gauge,date,flow_m3s
1010,2026-03-01,2.31
1010,2026-03-02,2.23
1010,2026-03-03,5.55
1010,2026-03-04,7.14
1010,2026-03-05,4.40
1010,2026-03-06,3.24
1010,2026-03-07,2.75
1020,2026-03-01,0.58
1020,2026-03-02,0.56
1020,2026-03-03,1.40
1020,2026-03-04,
1020,2026-03-05,1.10
1020,2026-03-06,0.82
1020,2026-03-07,0.70
1025,2026-03-01,0.33
1025,2026-03-02,0.32
1025,2026-03-03,0.79
1025,2026-03-04,1.03
1025,2026-03-05,0.62
1025,2026-03-06,0.46
1025,2026-03-07,0.40
1030,2026-03-01,1.36
1030,2026-03-02,1.32
1030,2026-03-03,3.28
1030,2026-03-04,
1030,2026-03-05,2.56
1030,2026-03-06,
1030,2026-03-07,1.63
1040,2026-03-01,5.92
1040,2026-03-02,5.72
1040,2026-03-03,14.07
1040,2026-03-04,
1040,2026-03-05,4.10
1040,2026-03-06,8.32
1040,2026-03-07,7.16
2010,2026-03-01,1.84
2010,2026-03-02,1.79
2010,2026-03-03,
2010,2026-03-04,5.69
2010,2026-03-05,3.52
2010,2026-03-06,2.57
2010,2026-03-07,2.23
2020,2026-03-01,0.71
2020,2026-03-02,0.69
2020,2026-03-03,1.69
2020,2026-03-04,2.18
2020,2026-03-05,1.34
2020,2026-03-06,1.00
2020,2026-03-07,
2030,2026-03-01,4.77
2030,2026-03-02,4.64
2030,2026-03-03,11.40
2030,2026-03-04,14.79
2030,2026-03-05,9.04
2030,2026-03-06,6.66
2030,2026-03-07,
1050,2026-03-01,11.65
1050,2026-03-02,11.32
1050,2026-03-03,28.19
1050,2026-03-04,36.25
1050,2026-03-05,22.32
1050,2026-03-06,16.43
1050,2026-03-07,14.12
1060,2026-03-01,12.04
1060,2026-03-02,11.72
1060,2026-03-03,28.70
1060,2026-03-04,37.59
1060,2026-03-05,23.09
1060,2026-03-06,16.99
1060,2026-03-07,14.47
3010,2026-03-01,1.52
3010,2026-03-02,1.48
3010,2026-03-03,3.63
3010,2026-03-04,4.74
3010,2026-03-05,2.89
3010,2026-03-06,2.12
3010,2026-03-07,1.81
