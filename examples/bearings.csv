Part,Load (kN),Speed (rpm),Bore (mm),Material,Diameter (mm),Price (EUR)
6000,3.3,32200,10,steel,28,3.65
6000-2RS,3.1,20300,10,steel,28,3.55
6000-2RS-HC,2.7,31200,10,ceramic,28,17.14
6000-2RS-P,0.5,4900,10,polymer,28,2.38
6000-2Z,3.6,25900,10,steel,28,3.32
6000-2Z-P,0.6,6300,10,polymer,28,2.56
6000-SS,2.5,28400,10,stainless,28,6.42
6001-2RS,4.2,17900,12,steel,31,4.96
6001-2Z,4.3,26400,12,steel,31,3.18
6001-2Z-SS,3.7,19900,12,stainless,31,8.16
6002,4.8,25800,15,steel,35,4.71
6002-2RS,5.1,13200,15,steel,35,6.00
6002-2RS-HC,5.2,22900,15,ceramic,35,26.17
6002-2Z,5.9,21300,15,steel,35,5.08
6002-2Z-SS,4.3,17000,15,stainless,35,7.97
6003,6.0,23300,17,steel,38,4.45
6003-2RS,6.4,13200,17,steel,38,6.61
6003-2RS-SS,5.5,10500,17,stainless,38,13.57
6004-2Z,8.3,16700,20,steel,43,6.36
6004-SS,5.7,16500,20,stainless,43,10.25
6005-2RS,10.7,10000,25,steel,51,8.79
6005-2RS-SS,8.5,8200,25,stainless,51,18.30
6005-2Z-HC,9.3,21400,25,ceramic,51,32.79
6005-2Z-SS,8.1,11500,25,stainless,51,17.18
6006,12.2,13100,30,steel,58,10.21
6006-2RS-HC,11.5,12300,30,ceramic,58,45.09
6006-2RS-P,2.2,,30,polymer,58,6.97
6006-2Z-HC,10.7,18900,30,ceramic,58,45.30
6006-2Z-SS,10.6,9100,30,stainless,58,15.74
6007-2RS,15.5,7800,35,steel,66,11.76
6007-2Z,14.6,10800,35,steel,66,11.46
6007-2Z-HC,13.3,16700,35,ceramic,66,56.17
6007-SS,12.7,9900,35,stainless,66,17.12
6008,19.1,9700,40,steel,74,13.21
6008-2RS-SS,15.3,5600,40,stainless,74,
6008-2Z,15.8,9900,40,steel,74,17.64
6008-2Z-SS,14.9,7700,40,stainless,74,22.43
6008-SS,12.4,9200,40,stainless,74,27.40
6009-2Z,18.8,8900,45,steel,82,18.37
6009-2Z-SS,16.7,6200,45,stainless,82,
6010,21.7,8000,50,steel,90,16.83
6010-2RS-SS,19.5,4000,50,stainless,90,51.55
6010-2Z,22.3,8100,50,steel,90,17.13
6010-2Z-SS,18.8,5700,50,stainless,90,31.66
6010-SS,20.3,7300,50,stainless,90,41.85
6012,26.0,7800,60,steel,105,19.72
6012-2RS,31.1,4100,60,steel,105,27.38
6012-2Z,25.8,6500,60,steel,105,20.28
6012-SS,22.3,6700,60,stainless,105,52.61
6200-2RS,5.9,16600,10,steel,30,4.22
6200-2Z-HC,5.5,36800,10,ceramic,30,20.01
6200-2Z-SS,3.9,18100,10,stainless,30,8.94
6201,5.7,23300,12,steel,33,3.98
6201-2RS,6.4,13600,12,steel,33,3.69
6201-2Z,6.1,20800,12,steel,33,4.86
6201-2Z-SS,5.3,17600,12,stainless,33,6.67
6202,9.3,21800,15,steel,38,5.78
6202-2Z,8.7,17000,15,steel,38,6.14
6203-2RS,9.3,11200,17,steel,42,6.45
6203-2RS-HC,10.0,15500,17,ceramic,42,23.04
6203-2Z-HC,9.4,25600,17,ceramic,42,28.21
6203-HC,10.3,25700,17,ceramic,42,21.53
6203-SS,7.7,15000,17,stainless,42,8.43
6204-2RS,12.5,9600,20,steel,47,7.10
6204-2RS-HC,10.3,14200,20,ceramic,47,26.22
6204-2RS-SS,10.2,8500,20,stainless,47,13.61
6204-2Z,12.4,12800,20,steel,47,7.32
6204-2Z-SS,10.1,12400,20,stainless,47,12.72
6204-HC,12.7,22600,20,ceramic,47,23.51
6205,17.0,13900,25,steel,56,8.37
6205-2RS,14.4,8500,25,steel,56,7.56
6205-2RS-HC,16.7,11300,25,ceramic,56,45.70
6205-2Z,15.9,12100,25,steel,56,6.92
6205-2Z-SS,13.0,9500,25,stainless,56,18.09
6206-2Z,20.5,9700,30,steel,64,12.04
6206-2Z-HC,17.3,16000,30,ceramic,64,43.36
6206-SS,16.5,8700,30,stainless,64,17.36
6207-2RS,23.8,6000,35,steel,72,14.73
6207-2Z,23.2,9000,35,steel,72,14.42
6207-2Z-SS,17.3,,35,stainless,72,25.09
6208,26.4,9200,40,steel,81,12.11
6208-2RS,28.1,5200,40,steel,81,15.50
6208-2Z-HC,27.2,11400,40,ceramic,81,88.42
6208-2Z-SS,22.5,6100,40,stainless,81,29.76
6208-HC,28.2,14600,40,ceramic,81,62.45
6209-2RS-P,5.7,1200,45,polymer,90,18.47
6209-2Z-HC,31.6,10000,45,ceramic,90,107.04
6209-SS,27.6,7200,45,stainless,90,30.14
6210-2RS,35.4,4500,50,steel,98,23.57
6212-2RS,41.9,3700,60,steel,115,31.08
6212-2RS-HC,40.3,5900,60,ceramic,115,169.79
6212-2RS-SS,33.8,2900,60,stainless,115,51.95
6212-2Z,40.8,5000,60,steel,115,25.13
6212-HC,40.5,9100,60,ceramic,115,126.77
6212-SS,37.2,4700,60,stainless,115,60.99
6300,8.3,19000,10,steel,34,4.90
6300-2RS-HC,7.7,18300,10,ceramic,34,26.48
6300-2Z-SS,6.9,15100,10,stainless,34,11.07
6300-P,1.4,4800,10,polymer,34,3.04
6301,8.9,17600,12,steel,38,5.77
6301-2RS-HC,9.9,16200,12,ceramic,38,21.78
6301-2Z-HC,9.7,22300,12,ceramic,38,28.82
6301-P,1.7,4500,12,polymer,38,4.91
6301-SS,9.1,16200,12,stainless,38,8.28
6302,12.8,14400,15,steel,44,4.96
6302-2RS,12.9,9600,15,steel,44,
6302-2RS-SS,10.8,7500,15,stainless,44,17.64
6302-2Z,11.8,13800,15,steel,44,7.72
6302-2Z-HC,12.7,18800,15,ceramic,44,34.02
6302-2Z-SS,10.2,11500,15,stainless,44,13.17
6302-SS,11.9,14400,15,stainless,44,12.20
6303,14.5,14200,17,steel,48,7.32
6303-2Z,14.9,12200,17,steel,48,7.18
6303-HC,15.1,20700,17,ceramic,48,35.53
6303-SS,,12900,17,stainless,48,17.84
6304,20.1,13000,20,steel,54,9.11
6304-2RS,17.6,6800,20,steel,54,9.99
6304-2RS-HC,17.9,11200,20,ceramic,54,45.51
6304-2Z,19.7,10500,20,steel,54,8.02
6304-2Z-HC,16.6,16500,20,ceramic,54,47.96
6305,22.7,9600,25,steel,64,11.13
6305-2Z,26.7,9300,25,steel,64,11.35
6305-2Z-HC,24.3,13600,25,ceramic,64,65.43
6305-2Z-SS,18.3,7900,25,stainless,64,29.19
6305-SS,20.9,8100,25,stainless,64,17.94
6306-2RS,27.6,4800,30,steel,74,15.88
6306-2Z,27.6,7300,30,steel,74,17.08
6307,36.6,7800,35,steel,84,16.80
6307-2RS-SS,33.3,3600,35,stainless,84,38.25
6307-2Z-SS,31.1,5800,35,stainless,84,27.95
6307-HC,34.5,13000,35,ceramic,84,70.83
6308-2Z-SS,36.1,4700,40,stainless,94,40.57
6308-SS,34.3,5300,40,stainless,94,30.67
6309-2RS-HC,48.3,5700,45,ceramic,104,130.38
6309-2RS-SS,38.0,3300,45,stainless,104,46.48
6309-2Z,55.1,5100,45,steel,104,30.37
6310-2RS,54.7,3100,50,steel,114,25.41
6310-2Z,61.8,4600,50,steel,114,34.23
6310-2Z-SS,44.0,4200,50,stainless,114,51.66
6310-HC,58.9,8600,50,ceramic,114,137.43
6310-P,9.3,1300,50,polymer,114,16.53
6312-2Z,61.6,4000,60,steel,134,34.70
6312-HC,62.0,7500,60,ceramic,134,146.46
7200-2RS-HC,5.5,28900,10,ceramic,30,41.37
7200-2Z,6.4,29100,10,steel,30,6.22
7200-2Z-HC,6.1,47100,10,ceramic,30,38.99
7201,7.3,29700,12,steel,33,9.77
7201-2RS,8.2,18500,12,steel,33,9.24
7201-2RS-HC,7.7,29900,12,ceramic,33,43.30
7201-2Z,7.3,25000,12,steel,33,9.07
7201-2Z-HC,7.6,38000,12,ceramic,33,
7201-SS,6.7,26600,12,stainless,33,
7202,10.0,27200,15,steel,38,9.91
7202-2Z,10.7,22900,15,steel,38,12.25
7202-2Z-SS,7.5,18400,15,stainless,38,19.50
7202-HC,9.0,42400,15,ceramic,38,39.80
7203,10.6,23000,17,steel,42,9.73
7203-2RS,12.3,14700,17,steel,42,15.99
7203-2Z-SS,8.5,17800,17,stainless,42,18.67
7204,15.0,18400,20,steel,47,11.38
7204-2Z,15.4,18200,20,steel,47,
7205,16.3,18200,25,steel,56,19.49
7205-2RS,19.7,11200,25,steel,56,16.75
7205-2RS-HC,17.9,15400,25,ceramic,56,109.31
7205-2Z,19.7,13500,25,steel,56,21.59
7206,21.7,13600,30,steel,64,19.92
7206-2RS,20.9,,30,steel,64,22.59
7206-2Z,20.8,13400,30,steel,64,17.52
7206-SS,18.5,12500,30,stainless,64,38.81
7207,27.8,11900,35,steel,72,27.79
7207-2RS,29.3,7800,35,steel,72,23.58
7207-2Z-HC,23.5,17600,35,ceramic,72,112.87
7207-2Z-SS,24.0,9300,35,stainless,72,53.04
7207-HC,27.5,21300,35,ceramic,72,136.02
7208-2RS,28.3,6200,40,steel,81,33.04
7208-2RS-SS,28.2,6300,40,stainless,81,70.56
7208-2Z,30.3,9500,40,steel,81,34.84
7208-SS,26.3,9900,40,stainless,81,66.56
7209,37.5,9300,45,steel,90,39.63
7209-2RS,36.4,6200,45,steel,90,50.28
7209-HC,33.3,16100,45,ceramic,90,179.75
7210-2RS,40.0,5000,50,steel,98,41.57
7210-2RS-HC,36.2,8100,50,ceramic,98,243.45
7210-2Z,43.6,7800,50,steel,98,42.04
7210-2Z-HC,37.7,12800,50,ceramic,98,170.22
7210-SS,36.0,7700,50,stainless,98,81.92
7212-2RS,57.1,4300,60,steel,115,78.15
7212-2RS-SS,45.4,3600,60,stainless,115,111.54
7212-2Z-SS,46.6,6000,60,stainless,115,108.04
7212-HC,49.8,13100,60,ceramic,115,264.47
NU200-2RS,9.9,15400,10,steel,30,7.73
NU200-2RS-SS,8.1,11400,10,stainless,30,15.95
NU200-2Z,9.7,,10,steel,30,7.91
NU201,11.6,20700,12,steel,33,7.52
NU201-2RS,11.2,13700,12,steel,33,8.85
NU201-2RS-HC,12.1,19100,12,ceramic,33,45.22
NU201-2Z,13.6,17800,12,steel,33,10.32
NU201-2Z-HC,11.6,30200,12,ceramic,33,44.62
NU202,16.1,19700,15,steel,38,13.71
NU202-2RS,17.2,11500,15,steel,38,11.17
NU202-2RS-HC,13.8,17700,15,ceramic,38,50.76
NU202-2Z,15.8,14400,15,steel,38,9.98
NU202-HC,13.9,27400,15,ceramic,38,57.10
NU203,18.5,17200,17,steel,42,13.21
NU203-2RS,20.1,9300,17,steel,42,11.81
NU203-2RS-HC,19.9,16300,17,ceramic,42,54.72
NU203-2RS-SS,14.0,8700,17,stainless,42,27.77
NU203-2Z,18.8,14400,17,steel,42,12.73
NU203-2Z-SS,14.8,11300,17,stainless,42,29.81
NU203-HC,17.7,23000,17,ceramic,42,70.92
NU204,20.6,13700,20,steel,47,12.50
NU204-2RS,25.5,8100,20,steel,47,
NU204-2Z,21.7,12500,20,steel,47,17.72
NU204-2Z-SS,17.1,10300,20,stainless,47,30.41
NU204-HC,24.3,21300,20,ceramic,47,58.14
NU204-SS,19.0,11200,20,stainless,47,24.23
NU205,28.3,12700,25,steel,56,17.01
NU205-2RS-SS,24.5,6600,25,stainless,56,37.35
NU205-SS,25.3,10400,25,stainless,56,37.90
NU206,33.1,9900,30,steel,64,28.20
NU206-2RS-HC,32.1,8600,30,ceramic,64,108.12
NU206-2RS-SS,31.1,5000,30,stainless,64,63.22
NU206-2Z,40.2,7900,30,steel,64,29.53
NU206-HC,32.7,16100,30,ceramic,64,128.43
NU207-2RS,42.8,5100,35,steel,72,26.40
NU207-2RS-HC,37.8,8900,35,ceramic,72,192.11
NU207-2RS-SS,35.4,4100,35,stainless,72,55.69
NU207-2Z-HC,42.0,12500,35,ceramic,72,126.05
NU207-2Z-SS,32.5,6200,35,stainless,72,54.07
NU207-HC,45.1,13600,35,ceramic,72,141.31
NU207-SS,36.0,7500,35,stainless,72,53.49
NU208,51.4,8500,40,steel,81,28.76
NU208-2RS,51.0,5000,40,steel,81,49.30
NU208-2Z,58.1,6700,40,steel,81,42.10
NU209-HC,63.1,11200,45,ceramic,90,180.70
NU210,76.4,7100,50,steel,98,46.93
NU210-2RS-SS,49.7,3300,50,stainless,98,89.41
NU210-2Z,70.8,5000,50,steel,98,52.98
NU210-2Z-SS,60.0,4700,50,stainless,98,132.60
NU212-2RS-SS,74.4,2900,60,stainless,115,119.04
