# A made-up well, for trying the program.
~Version information
 VERS.        2.0     : CWLS log ASCII standard
 WRAP.        NO      : One line per depth
~Well information
 STRT.M       2400.0  : First depth
 STOP.M       2474.0  : Last depth
 STEP.M       0.2     : Step
 NULL.        -999.25 : Null value
 WELL.        Tern 7  : Well
~Curve information
 DEPT.M               : Measured depth
 GR  .API             : Gamma ray
 CALI.in              : Hole diameter
 RT  .ohm.m           : Deep resistivity
 RXO .ohm.m           : Shallow resistivity
 RHOB.g/cm3           : Bulk density
 NPHI.v/v             : Neutron porosity
~A DEPT      GR   CALI       RT     RXO    RHOB    NPHI
 2400.0    106.6   9.23     2.13    1.84   2.488   0.328
 2400.2    112.9   9.24     2.49    2.00   2.497   0.330
 2400.4    102.7   9.27     2.58    2.10   2.476   0.316
 2400.6     99.5   9.23     2.57    2.07   2.489   0.314
 2400.8    103.5   9.24     2.25    2.20   2.499   0.329
 2401.0    101.5   9.19     2.13    2.05   2.508   0.331
 2401.2    100.9   9.15     2.00    2.13   2.495   0.333
 2401.4    105.2   9.09     2.07    2.26   2.471   0.329
 2401.6    105.4   9.08     2.25    2.21   2.461   0.336
 2401.8    109.7   9.16     2.74    2.35   2.473   0.324
 2402.0    112.5   9.14     2.42    1.98   2.469   0.321
 2402.2    118.0   9.06     1.92    1.83   2.496   0.328
 2402.4    105.2   8.97     2.10    1.79   2.483   0.337
 2402.6    111.8   9.05     2.20    1.91   2.508   0.340
 2402.8    113.5   9.12     1.77    1.91   2.518   0.342
 2403.0    101.5   9.11     2.11    1.76   2.510   0.347
 2403.2     96.4   9.21     2.31    1.83   2.512   0.348
 2403.4    100.3   9.27     2.08    1.73   2.521   0.343
 2403.6     97.8   9.29     2.59    1.87   2.498   0.338
 2403.8     99.8   9.25     3.01    1.89   2.514   0.325
 2404.0     98.0   9.27     3.23    2.14   2.515   0.328
 2404.2    101.6   9.28     2.83    2.09   2.518   0.328
 2404.4    107.4   9.28     3.50    2.33   2.507   0.326
 2404.6    107.5   9.31     2.93    2.22   2.529   0.305
 2404.8    101.7   9.29     2.86    2.21   2.515   0.318
 2405.0    105.0   9.24     3.73    2.49   2.504   0.320
 2405.2    104.6   9.22     2.20    1.91   2.516   0.313
 2405.4    105.2   9.26     2.48    2.22   2.490   0.315
 2405.6    104.2   9.28     2.79    1.88   2.506   0.307
 2405.8    108.9   9.18     2.68    2.07   2.503   0.315
 2406.0    112.8   9.19     2.50    2.24   2.515   0.317
 2406.2    126.0   9.14     2.74    2.21   2.513   0.326
 2406.4    122.4   9.19     2.09    1.75   2.517   0.319
 2406.6    116.5   9.13     2.58    2.07   2.528   0.316
 2406.8    133.6   9.17     3.09    2.64   2.493   0.343
 2407.0    178.1   9.35     2.77    3.07   2.459   0.356
 2407.2    209.1   9.51     4.24    3.57   2.447   0.385
 2407.4    228.9   9.55     3.90    3.76   2.436   0.388
 2407.6    237.3   9.56     2.86    3.14   2.408   0.393
 2407.8    231.5   9.54     3.14    3.40   2.412   0.400
 2408.0    223.4   9.61     4.14    4.14   2.406   0.402
 2408.2    199.4   9.55     3.11    3.78   2.394   0.396
 2408.4    199.1   9.56     3.07    3.61   2.424   0.392
 2408.6    206.1   9.62     3.22    3.21   2.416   0.397
 2408.8    189.2   9.59     3.94    3.65   2.417   0.399
 2409.0    194.4   9.53     3.16    3.12   2.430   0.389
 2409.2    180.0   9.47     2.58    2.75   2.420   0.385
 2409.4    137.7   9.39     2.19    2.03   2.455   0.365
 2409.6     99.3   9.21     2.01    1.74   2.495   0.351
 2409.8     96.5   9.18     2.31    1.87   2.512   0.321
 2410.0    102.4   9.24     2.16    1.76   2.535   0.308
 2410.2    106.3   9.34     1.90    1.79   2.549   0.313
 2410.4    109.8   9.35     1.75    1.72   2.539   0.325
 2410.6    109.1   9.30     1.62    1.63   2.539   0.327
 2410.8    104.3   9.23     2.56    2.14   2.536   0.306
 2411.0    108.6   9.24     3.10    2.34   2.525   0.317
 2411.2     98.1   9.28     2.95    2.14   2.535   0.336
 2411.4     93.5   9.23     2.83    2.13   2.520   0.326
 2411.6    108.8   9.27     2.23    1.76   2.536   0.335
 2411.8    118.2   9.29     1.97    1.74   2.499   0.328
 2412.0    115.0   9.29     1.83    1.70   2.505   0.331
 2412.2    116.4   9.28     1.84    1.82   2.504   0.324
 2412.4    110.8   9.25     1.91    1.85   2.503   0.327
 2412.6    109.3   9.18     2.11    2.05   2.508   0.326
 2412.8    111.3   9.14     1.63    1.82   2.494   0.334
 2413.0    104.6   9.03     1.54    1.94   2.491   0.321
 2413.2    101.5   9.10     1.82    2.01   2.512   0.330
 2413.4    103.1   9.16     2.46    2.34   2.521   0.320
 2413.6    101.0   9.18     2.97    2.64   2.508   0.322
 2413.8     86.8   9.15    13.93    4.99   2.425   0.301
 2414.0     57.3   8.85   255.62   18.46   2.246   0.210
 2414.2     35.5   8.63  2445.06   51.22   2.132   0.140
 2414.4     28.8   8.52  4245.72   68.65   2.078   0.110
 2414.6     28.0   8.41  4093.59   57.52   2.067   0.110
 2414.8     28.8   8.40  3880.99   52.02   2.093   0.111
 2415.0     30.1   8.36  3759.37   47.18   2.100   0.116
 2415.2     26.9   8.37  4118.58   46.21   2.071   0.103
 2415.4     26.3   8.31  4044.65   50.68   2.082   0.108
 2415.6     28.9   8.39  3307.73   47.65   2.068   0.097
 2415.8     28.5   8.39  3683.11   46.75   2.056   0.097
 2416.0     28.1   8.38  3682.74   47.37   2.071   0.101
 2416.2     27.9   8.35  3625.71   41.43   2.061   0.101
 2416.4     25.9   8.38  3750.30   42.08   2.063   0.098
 2416.6     27.1   8.41  3745.07   43.69   2.066   0.098
 2416.8     28.4   8.42  3398.58   41.71   2.065   0.092
 2417.0     26.7   8.41  3273.53   45.26   2.076   0.091
 2417.2     30.3   8.39  3982.32   52.54   2.091   0.074
 2417.4     28.6   8.41  4276.30   66.42   2.092   0.092
 2417.6     29.5   8.45  4443.46   65.71   2.095   0.085
 2417.8     30.7   8.39  4404.03   75.35   2.088   0.089
 2418.0     31.5   8.39  3774.04   68.80   2.093   0.098
 2418.2     29.5   8.48  4775.09   72.79   2.093   0.095
 2418.4     31.0   8.42  4922.57   69.24   2.081   0.103
 2418.6     32.0   8.42  4164.18   67.79   2.080   0.104
 2418.8     33.0   8.47  3773.93   74.66   2.080   0.110
 2419.0     30.7   8.45  2959.57   72.15   2.097   0.097
 2419.2     27.9   8.35  3742.07   70.87   2.092   0.095
 2419.4     27.7   8.31  3770.91   61.25   2.087   0.099
 2419.6     28.5   8.33  3329.92   58.54   2.079   0.112
 2419.8     29.4   8.34  3234.78   54.65   2.068   0.106
 2420.0     29.4   8.38  3664.50   67.08   2.062   0.104
 2420.2     32.8   8.30  3441.31   63.90   2.069   0.107
 2420.4     31.2   8.34  3564.42   66.46   2.048   0.097
 2420.6     30.3   8.31  3135.13   63.65   2.049   0.103
 2420.8     30.7   8.35  3552.49   63.95   2.040   0.102
 2421.0     30.5   8.34  3570.03   65.83   2.040   0.107
 2421.2     32.4   8.33  3708.27   63.99   2.071   0.108
 2421.4     32.6   8.32  3668.98   62.31   2.052   0.118
 2421.6     35.8   8.28  3165.74   56.42   2.080   0.124
 2421.8     47.5   8.46   957.52   30.54   2.149   0.151
 2422.0     73.7   8.81    66.55    9.11   2.318   0.257
 2422.2     95.2   9.04     6.85    3.30   2.435   0.311
 2422.4    105.0   9.15     2.61    2.09   2.472   0.334
 2422.6    105.6   9.16     2.28    2.11   2.500   0.331
 2422.8    107.9   9.11     2.96    2.45   2.504   0.320
 2423.0     91.7   8.99     9.47    4.12   2.413   0.281
 2423.2     57.3   8.60   169.70   15.53   2.245   0.200
 2423.4     34.4   8.36  1744.37   39.77   2.112   0.129
 2423.6     29.1   8.32  3596.79   53.72   2.081   0.121
 2423.8     27.2   8.45  3528.54   54.91   2.079   0.122
 2424.0     25.8   8.33  3921.51   61.57   2.087   0.138
 2424.2     26.7   8.36  4427.16   66.07   2.106   0.117
 2424.4     26.5   8.21  4752.75   65.57   2.111   0.130
 2424.6     26.9   8.25  4162.60   58.66   2.094   0.127
 2424.8     27.3   8.29  3960.47   62.32   2.096   0.118
 2425.0     28.4   8.32  3331.34   64.01   2.098   0.105
 2425.2     29.8   8.36  2776.58   64.46   2.097   0.111
 2425.4     29.5   8.36  2440.83   62.01   2.093   0.106
 2425.6     29.6   8.38  3037.01   62.17   2.089   0.086
 2425.8     28.6   8.42  3899.20   64.67   2.085   0.103
 2426.0     28.0   8.45  4896.50   69.76   2.099   0.096
 2426.2     28.3   8.43  4634.94   72.85   2.124   0.092
 2426.4     27.4   8.45  3782.13   67.34   2.119   0.092
 2426.6     28.3   8.36  4212.23   61.06   2.099   0.089
 2426.8     27.7   8.41  4139.54   59.37   2.101   0.106
 2427.0     27.7   8.43  4675.80   65.88   2.085   0.124
 2427.2     30.0   8.33  3418.37   74.09   2.149   0.117
 2427.4     26.3   8.33  1487.07  113.71   2.306   0.080
 2427.6     22.7   8.31   499.69  168.11   2.533   0.046
 2427.8     20.0   8.35   297.12  198.68   2.640   0.039
 2428.0     21.0   8.48   240.32  193.32   2.628   0.051
 2428.2     20.0   8.48   263.28  185.59   2.644   0.045
 2428.4     18.2   8.50   310.11  180.24   2.659   0.042
 2428.6     19.2   8.52   354.30  199.23   2.670   0.035
 2428.8     20.1   8.48   320.00  226.85   2.673   0.033
 2429.0     19.2   8.44   305.80  233.05   2.670   0.038
 2429.2     21.1   8.52   243.17  165.61   2.638   0.052
 2429.4     26.8   8.45   151.95   75.22   2.508   0.091
 2429.6     35.2   8.42    77.73   26.48   2.336   0.155
 2429.8     40.5   8.47    56.61   15.75   2.243   0.208
 2430.0     39.9   8.51    51.97   14.57   2.257   0.188
 2430.2     39.1   8.50    54.50   13.62   2.276   0.193
 2430.4     36.1   8.51    44.99   13.51   2.256   0.196
 2430.6     39.7   8.49    41.05   11.21   2.263   0.203
 2430.8     38.2   8.51    50.05   12.84   2.226   0.200
 2431.0     40.5   8.51    60.92   11.63   2.229   0.204
 2431.2     45.3   8.43    59.24   12.06   2.240   0.199
 2431.4     46.1   8.39    63.12   12.30   2.239   0.194
 2431.6     41.3   8.44    66.40   12.48   2.239   0.204
 2431.8     39.0   8.43    71.18   13.78   2.233   0.185
 2432.0     41.7   8.43    69.52   13.58   2.235   0.186
 2432.2     39.2   8.39    62.75   12.69   2.219   0.195
 2432.4     36.9   8.42    54.98   12.63   2.239   0.198
 2432.6     36.3   8.42    58.83   11.61   2.229   0.200
 2432.8     36.4   8.42    67.04   13.45   2.241   0.205
 2433.0     36.9   8.41    63.99   13.11   2.236   0.189
 2433.2     37.1   8.41    56.08   12.62   2.240   0.191
 2433.4     42.0   8.28    56.78   11.30   2.250   0.216
 2433.6     36.5   8.32    63.42   12.10   2.251   0.192
 2433.8     39.2   8.36    64.06   12.11   2.253   0.190
 2434.0     39.8   8.35    46.96   11.10   2.249   0.199
 2434.2     38.2   8.36    56.08   12.38   2.260   0.216
 2434.4     36.9   8.28    65.89   14.97   2.263   0.219
 2434.6     36.6   8.28    74.33   14.48   2.231   0.205
 2434.8     42.4   8.41    65.03   13.12   2.234   0.197
 2435.0     44.3   8.40    55.85   13.78   2.225   0.200
 2435.2     43.1   8.38    60.99   13.43   2.203   0.181
 2435.4     39.7   8.35    61.88   13.62   2.218   0.188
 2435.6     38.2   8.33    46.64   12.05   2.227   0.196
 2435.8     38.5   8.34    58.35   13.25   2.237   0.202
 2436.0     39.3   8.42    55.51   12.71   2.225   0.195
 2436.2     42.6   8.50    58.20   13.61   2.241   0.203
 2436.4     44.4   8.41    54.51   13.60   2.257   0.203
 2436.6     43.9   8.42    46.36   11.60   2.278   0.202
 2436.8     56.5   8.68    31.05    9.06   2.309   0.230
 2437.0     88.8   8.98    10.23    4.58   2.413   0.277
 2437.2    110.4   9.26     2.89    2.27   2.491   0.312
 2437.4    112.7   9.33     2.87    2.23   2.514   0.312
 2437.6    122.1   9.30     2.59    1.94   2.511   0.309
 2437.8    118.6   9.30     2.48    1.97   2.498   0.327
 2438.0    112.1   9.18     2.34    1.83   2.486   0.325
 2438.2    112.5   9.13     2.25    2.03   2.498   0.325
 2438.4    111.9   9.14     2.22    2.09   2.498   0.306
 2438.6    110.7   9.11     2.43    2.02   2.500   0.331
 2438.8    104.3   9.08     1.95    1.56   2.476   0.334
 2439.0     99.7   9.00     1.85    1.70   2.463   0.325
 2439.2     90.7   8.96     4.93    3.10   2.423   0.302
 2439.4     71.9   8.75    16.78    6.62   2.329   0.253
 2439.6     48.1   8.43    42.83   10.33   2.266   0.219
 2439.8     39.2   8.45    66.83   11.67   2.263   0.212
 2440.0     45.6   8.39    65.05   12.33   2.264   0.214
 2440.2     60.8   8.48    28.21    7.32   2.300   0.230
 2440.4     88.4   8.82     8.03    3.47   2.394   0.287
 2440.6    111.7   9.08     2.84    2.21   2.467   0.329
 2440.8    121.3   9.15     2.42    1.82   2.505   0.339
 2441.0    107.3   9.18     2.28    2.03   2.488   0.331
 2441.2     95.4   9.01     4.54    2.87   2.447   0.306
 2441.4     69.1   8.58    19.43    6.60   2.320   0.256
 2441.6     48.9   8.43    44.08   12.41   2.242   0.236
 2441.8     41.7   8.40    57.60   13.17   2.236   0.226
 2442.0     43.7   8.44    56.40   11.72   2.224   0.212
 2442.2     41.2   8.46    61.02   12.26   2.228   0.207
 2442.4     43.8   8.51    63.08   11.93   2.219   0.222
 2442.6     56.6   8.69    26.09    7.53   2.275   0.229
 2442.8     80.4   9.00     8.79    4.41   2.371   0.267
 2443.0    102.6   9.24     3.37    2.26   2.465   0.314
 2443.2    104.7   9.18     3.47    2.46   2.459   0.299
 2443.4     84.6   8.95     9.02    4.61   2.377   0.265
 2443.6     56.1   8.66    40.04   10.31   2.305   0.233
 2443.8     44.7   8.52    89.13   15.66   2.249   0.198
 2444.0     42.6   8.53    95.43   16.90   2.235   0.197
 2444.2     39.0   8.54    81.33   14.55   2.224   0.191
 2444.4     41.1   8.56    62.72   14.17   2.237   0.189
 2444.6     40.1   8.50    51.48   13.02   2.240   0.179
 2444.8     53.5   8.56    32.20    8.70   2.281   0.203
 2445.0     77.0   8.93     9.91    4.50   2.390   0.247
 2445.2     95.1   9.13     3.01    2.39   2.462   0.288
 2445.4     97.2   9.10     2.43    2.25   2.492   0.300
 2445.6     86.4   9.14     2.73    2.31   2.508   0.322
 2445.8     98.4   9.14     2.98    2.45   2.486   0.321
 2446.0     93.5   9.15     2.97    2.19   2.464   0.334
 2446.2     99.6   9.23     2.27    2.10   2.500   0.350
 2446.4    100.8   9.24     2.20    2.17   2.513   0.345
 2446.6     95.6   9.26     2.06    2.13   2.513   0.354
 2446.8    105.1   9.22     2.20    2.38   2.503   0.351
 2447.0    112.2   9.28     2.37    2.10   2.486   0.347
 2447.2    113.1   9.38     2.06    2.11   2.500   0.328
 2447.4    107.2   9.34     1.97    1.99   2.504   0.323
 2447.6    108.0   9.33     2.19    2.28   2.465   0.336
 2447.8    105.1   9.61     4.96    5.09   2.298   0.392
 2448.0     76.4  10.23    24.39   22.11   1.989   0.478
 2448.2     65.7  10.72   112.76   78.05   1.736   0.565
 2448.4     58.8  10.84   228.84  132.28   1.644   0.580
 2448.6     58.5  10.85   219.13  151.26   1.626   0.586
 2448.8     61.4  10.79   232.06  170.82   1.607   0.575
 2449.0     57.0  10.70   220.86  138.20   1.619   0.588
 2449.2     53.8  10.66   132.73  108.94   1.641   0.575
 2449.4     64.3  10.41    57.68   48.90   1.800   0.528
 2449.6     79.5   9.82     8.83    8.75   2.162   0.433
 2449.8     90.1   9.36     2.34    2.22   2.412   0.364
 2450.0    100.0   9.21     1.55    1.45   2.508   0.341
 2450.2     97.6   9.09     1.37    1.67   2.498   0.335
 2450.4    101.6   9.11     1.50    1.55   2.485   0.348
 2450.6     99.4   9.18     1.32    1.46   2.493   0.352
 2450.8     95.9   9.21     1.61    1.53   2.501   0.338
 2451.0     95.0   9.21     1.20    1.38   2.488   0.324
 2451.2     96.4   9.24     1.34    1.62   2.477   0.314
 2451.4    107.9   9.25     1.76    1.68   2.493   0.321
 2451.6    111.3   9.24     2.22    1.78   2.483   0.311
 2451.8    116.5   9.19     1.91    1.60   2.482   0.306
 2452.0    112.6   9.16     1.84    1.52   2.488   0.309
 2452.2    111.9   9.19     2.03    1.42   2.484   0.308
 2452.4    114.8   9.11     1.89    1.45   2.484   0.322
 2452.6    108.1   9.15     1.81    1.36   2.494   0.323
 2452.8     96.8   9.02     3.96    2.09   2.455   0.295
 2453.0     72.4   8.72    11.36    4.01   2.363   0.247
 2453.2     48.6   8.49    32.84    7.77   2.276   0.210
 2453.4     44.8   8.42    63.82   13.08   2.268   0.208
 2453.6     43.2   8.41    64.49   12.75   2.255   0.200
 2453.8     45.5   8.44    60.71   11.16   2.247   0.196
 2454.0     41.8   8.37    45.16   10.91   2.242   0.219
 2454.2     41.3   8.37    61.21   12.81   2.240   0.211
 2454.4     39.7   8.45    71.61   15.66   2.233   0.208
 2454.6     38.1   8.49    57.35   14.60   2.246   0.218
 2454.8     36.8   8.52    53.75   13.15   2.225   0.222
 2455.0     40.9   8.45    50.97   12.52   2.258   0.225
 2455.2     39.6   8.35    49.66   13.52   2.274   0.215
 2455.4     38.3   8.34    41.12   13.09   2.248   0.220
 2455.6     35.5   8.29    48.67   12.85   2.253   0.214
 2455.8     34.4   8.35    59.38   12.07   2.269   0.215
 2456.0     37.5   8.28    55.07   11.79   2.272   0.198
 2456.2     36.5   8.21    55.77   12.51 -999.25 -999.25
 2456.4     38.4   8.34    63.88   13.11 -999.25 -999.25
 2456.6     37.6   8.37    63.75   14.97 -999.25 -999.25
 2456.8     41.3   8.42    65.01   14.05 -999.25 -999.25
 2457.0     42.7   8.38    54.04   13.21 -999.25 -999.25
 2457.2     43.2   8.45    50.60   13.72 -999.25 -999.25
 2457.4     42.7   8.45    62.15   14.55 -999.25 -999.25
 2457.6     42.2   8.41    56.63   13.30 -999.25 -999.25
 2457.8     47.4   8.44    65.55   13.26   2.218   0.200
 2458.0     45.7   8.38    81.96   14.17   2.235   0.181
 2458.2     44.1   8.40    78.89   14.89   2.237   0.187
 2458.4     39.2   8.36    53.83   13.41   2.239   0.189
 2458.6     37.8   8.34    73.48   16.99   2.236   0.203
 2458.8     35.3   8.27    66.36   14.73   2.227   0.204
 2459.0     42.6   8.27    66.43   14.85   2.227   0.211
 2459.2     45.3   8.25    67.54   14.47   2.233   0.195
 2459.4     40.4   8.18    71.92   14.96   2.233   0.176
 2459.6     39.6   8.20    57.36   12.73   2.241   0.188
 2459.8     39.6   8.28    54.59   12.70   2.238   0.196
 2460.0     39.6   8.31    56.25   12.38   2.264   0.201
 2460.2     40.6   8.45    71.29   12.43   2.263   0.208
 2460.4     44.1   8.50    76.67   12.29   2.243   0.208
 2460.6     43.8   8.42    59.17   11.10   2.241   0.209
 2460.8     41.3   8.35    29.84    8.64   2.240   0.219
 2461.0     40.0   8.40     5.38    3.13   2.254   0.231
 2461.2     36.4   8.50     1.75    1.86   2.281   0.238
 2461.4     35.5   8.44     0.91    1.32   2.273   0.240
 2461.6     32.0   8.54     1.12    1.39   2.276   0.238
 2461.8     33.6   8.49     0.97    1.22   2.271   0.233
 2462.0     34.9   8.42     0.89    1.19   2.272   0.220
 2462.2     35.9   8.47     0.90    1.18   2.260   0.218
 2462.4     37.2   8.52     0.82    1.09   2.262   0.221
 2462.6     35.3   8.45     0.78    1.14   2.244   0.212
 2462.8     36.4   8.38     0.77    1.17   2.244   0.206
 2463.0     36.2   8.37     0.78    1.10   2.259   0.196
 2463.2     35.8   8.38     0.87    1.11   2.264   0.198
 2463.4     37.2   8.47     0.77    1.12   2.248   0.212
 2463.6     39.0   8.45     0.64    1.08   2.263   0.223
 2463.8     39.6   8.35     0.60    1.15   2.244   0.232
 2464.0     41.9   8.40     0.73    1.18   2.230   0.228
 2464.2     39.9   8.40     0.80    1.19   2.238   0.229
 2464.4     38.8   8.49     0.82    1.20   2.239   0.221
 2464.6     40.4   8.47     0.67    1.06   2.240   0.217
 2464.8     41.1   8.39     0.73    1.11   2.228   0.218
 2465.0     39.5   8.42     0.68    1.10   2.213   0.210
 2465.2     39.9   8.47     0.68    1.06   2.237   0.195
 2465.4     37.4   8.48     0.75    1.03   2.217   0.214
 2465.6     37.3   8.41     0.74    1.12   2.194   0.225
 2465.8     38.2   8.31     0.81    1.03   2.224   0.227
 2466.0     41.6   8.30     0.78    1.13   2.223   0.219
 2466.2     39.4   8.33     0.65    1.09   2.237   0.220
 2466.4     41.4   8.33     0.80    1.13   2.250   0.204
 2466.6     40.2   8.34     0.72    1.05   2.246   0.202
 2466.8     35.2   8.33     0.66    0.99   2.234   0.206
 2467.0     36.8   8.34     0.63    1.09   2.251   0.218
 2467.2     38.6   8.34     0.63    1.17   2.243   0.217
 2467.4     38.7   8.38     0.63    1.22   2.244   0.224
 2467.6     42.6   8.44     0.75    1.16   2.238   0.222
 2467.8     57.0   8.66     0.77    1.21   2.279   0.237
 2468.0     83.8   8.97     1.28    1.65   2.369   0.288
 2468.2    109.5   9.19     1.98    1.88   2.439   0.317
 2468.4    110.6   9.38     2.04    2.13   2.474   0.330
 2468.6    114.3   9.30     2.39    2.24   2.464   0.336
 2468.8    115.5   9.29     2.92    2.27   2.480   0.341
 2469.0    108.6   9.33     2.20    1.82   2.493   0.328
 2469.2    107.8   9.21     2.22    1.71   2.499   0.316
 2469.4    110.3   9.19     2.24    1.76   2.501   0.309
 2469.6     96.0   9.20     1.95    1.65   2.506   0.298
 2469.8     95.4   9.17     1.74    1.66   2.503   0.300
 2470.0     93.7   9.22     1.69    1.73   2.508   0.293
 2470.2     92.0   9.21     1.91    1.91   2.516   0.312
 2470.4     94.5   9.20     2.22    1.93   2.524   0.304
 2470.6    101.7   9.19     1.68    1.85   2.522   0.311
 2470.8     97.8   9.17     2.24    1.91   2.472   0.309
 2471.0     94.3   9.17     2.11    1.75   2.469   0.324
 2471.2     90.5   9.28     1.98    1.61   2.488   0.330
 2471.4     89.9   9.29     1.57    1.43   2.505   0.328
 2471.6     88.1   9.29     1.97    1.62   2.481   0.326
 2471.8     95.9   9.30     2.63    1.85   2.480   0.327
 2472.0    105.6   9.23     3.00    1.65   2.496   0.322
 2472.2    108.7   9.25     2.33    1.60   2.500   0.329
 2472.4    103.6   9.19     1.75    1.80   2.498   0.327
 2472.6     96.9   9.24     1.73    1.96   2.509   0.328
 2472.8    103.9   9.17     1.77    1.83   2.490   0.329
 2473.0    104.3   9.25     1.18    1.46   2.482   0.325
 2473.2    107.5   9.26     1.41    1.53   2.493   0.330
 2473.4     97.9   9.23     1.32    1.38   2.497   0.330
 2473.6    101.3   9.18     1.48    1.40   2.502   0.336
 2473.8    112.5   9.25     1.48    1.41   2.490   0.337
 2474.0    121.7   9.27     1.21    1.24   2.476   0.339
