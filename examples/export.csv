month,sector,region,openings,applicants
2019-01,Care,North,851,4086
2019-01,Care,South,1076,5171
2019-01,Nursing,North,399,1915
2019-01,Nursing,South,625,3000
2019-01,Retail,North,1302,6256
2019-01,Retail,South,1528,7341
2019-02,Care,North,855,3519
2019-02,Care,South,1082,4453
2019-02,Nursing,North,401,1649
2019-02,Nursing,South,628,2584
2019-02,Retail,North,1309,5388
2019-02,Retail,South,1536,6323
2019-03,Care,North,886,3314
2019-03,Care,South,1121,4194
2019-03,Nursing,South,651,2433
2019-03,Retail,North,1357,5074
2019-03,Retail,South,1592,5954
2019-04,Care,North,871,3099
2019-04,Care,South,1102,3923
2019-04,Nursing,North,408,1453
2019-04,Nursing,South,639,2276
2019-04,Retail,North,1333,4746
2019-04,Retail,South,1565,5569
2019-05,Care,North,837,3109
2019-05,Care,South,1059,3935
2019-05,Nursing,North,392,1457
2019-05,Nursing,South,614,2283
2019-05,Retail,North,1281,4760
2019-05,Retail,South,1503,5586
2019-06,Care,North,779,3102
2019-06,Care,South,986,3926
2019-06,Nursing,North,365,1454
2019-06,Nursing,South,572,2278
2019-06,Retail,North,1192,4750
2019-06,Retail,South,1399,5574
2019-07,Care,North,745,2956
2019-07,Care,South,942,3741
2019-07,Nursing,North,349,1385
2019-07,Nursing,South,547,2171
2019-07,Retail,North,1140,4526
2019-07,Retail,South,1338,5311
2019-08,Care,North,753,2952
2019-08,Care,South,953,3736
2019-08,Nursing,North,353,1384
2019-08,Nursing,South,553,2168
2019-08,Retail,North,1153,4520
2019-08,Retail,South,1353,5304
2019-09,Care,North,768,3040
2019-09,Care,South,971,3848
2019-09,Nursing,North,360,1425
2019-09,Nursing,South,564,2233
2019-09,Retail,North,1175,4655
2019-09,Retail,South,1379,5463
2019-10,Care,North,727,2885
2019-10,Care,South,919,3652
2019-10,Nursing,North,341,1352
2019-10,Nursing,South,534,2119
2019-10,Retail,North,1112,4418
2019-10,Retail,South,1305,5184
2019-11,Care,North,657,2648
2019-11,Care,South,832,3352
2019-11,Nursing,North,308,1241
2019-11,Nursing,South,483,1945
2019-11,Retail,North,1007,4055
2019-11,Retail,South,1181,4759
2019-12,Care,North,539,2260
2019-12,Care,South,682,2860
2019-12,Nursing,North,253,1059
2019-12,Nursing,South,396,1660
2019-12,Retail,North,825,3461
2019-12,Retail,South,969,4061
2020-01,Care,North,708,3812
2020-01,Care,South,896,4824
2020-01,Nursing,North,332,1787
2020-01,Nursing,South,520,2799
2020-01,Retail,North,1085,5837
2020-01,Retail,South,1273,6849
2020-02,Care,North,687,3390
2020-02,Care,South,870,4290
2020-02,Nursing,North,322,1589
2020-02,Nursing,South,505,2489
2020-02,Retail,North,1052,5191
2020-02,Retail,South,1235,6091
2020-03,Care,North,703,3262
2020-03,Care,South,889,4128
2020-03,Nursing,North,329,1529
2020-03,Nursing,South,516,2395
2020-03,Retail,North,1076,4994
2020-03,Retail,South,1262,5861
2020-04,Care,North,677,3163
2020-04,Care,South,857,4003
2020-04,Nursing,North,318,1483
2020-04,Nursing,South,497,2323
2020-04,Retail,North,1037,4843
2020-04,Retail,South,1217,5684
2020-05,Care,North,640,3213
2020-05,Care,South,810,4066
2020-05,Nursing,North,300,1506
2020-05,Nursing,South,470,2359
2020-05,Retail,North,981,4919
2020-05,Retail,South,1151,5773
2020-06,Care,North,598,3345
2020-06,Care,South,757,4234
2020-06,Nursing,North,280,1568
2020-06,Nursing,South,439,2457
2020-06,Retail,North,916,5122
2020-06,Retail,South,1075,6011
2020-07,Care,North,563,3298
2020-07,Care,South,713,4174
2020-07,Nursing,North,264,1546
2020-07,Nursing,South,413,2422
2020-07,Retail,North,862,5050
2020-07,Retail,South,1012,5926
2020-08,Care,North,562,3405
2020-08,Care,South,711,4309
2020-08,Nursing,North,263,1596
2020-08,Nursing,South,412,2500
2020-08,Retail,North,860,5213
2020-08,Retail,South,1009,6118
2020-09,Care,North,567,3601
2020-09,Care,South,718,4558
2020-09,Nursing,North,266,1688
2020-09,Nursing,South,417,2644
2020-09,Retail,North,869,5514
2020-09,Retail,South,1019,6471
2020-10,Care,North,542,3519
2020-10,Care,South,685,4454
2020-10,Nursing,North,254,1650
2020-10,Nursing,South,398,2585
2020-10,Retail,North,829,5389
2020-10,Retail,South,973,6324
2020-11,Care,North,488,3269
2020-11,Care,South,618,4137
2020-11,Nursing,North,229,1532
2020-11,Nursing,South,359,2401
2020-11,Retail,North,748,5006
2020-11,Retail,South,878,5874
2020-12,Care,North,407,2845
2020-12,Care,South,515,3601
2020-12,Nursing,North,191,1334
2020-12,Nursing,South,299,2089
2020-12,Retail,North,622,4356
2020-12,Retail,South,730,5112
2021-01,Care,North,539,4864
2021-01,Care,South,683,6156
2021-01,Nursing,North,253,2280
2021-01,Nursing,South,396,3572
2021-01,Retail,North,826,7448
2021-01,Retail,South,969,8740
2021-02,Care,North,539,4393
2021-02,Care,South,682,5560
2021-02,Nursing,North,253,2059
2021-02,Nursing,South,396,3226
2021-02,Retail,North,826,6727
2021-02,Retail,South,969,7894
2021-03,Care,North,554,4315
2021-03,Care,South,701,5461
2021-03,Nursing,North,260,2023
2021-03,Nursing,South,407,3169
2021-03,Retail,North,848,6607
2021-03,Retail,South,995,7753
2021-04,Care,North,544,4243
2021-04,Care,South,688,5370
2021-04,Nursing,North,255,1989
2021-04,Nursing,South,399,3116
2021-04,Retail,North,833,6496
2021-04,Retail,South,977,7623
2021-05,Care,North,529,4307
2021-05,Care,South,669,5451
2021-05,Nursing,North,248,2019
2021-05,Nursing,South,388,3163
2021-05,Retail,North,810,6595
2021-05,Retail,South,950,7739
2021-06,Care,North,496,4490
2021-06,Care,South,627,5682
2021-06,Nursing,North,232,2104
2021-06,Nursing,South,364,3297
2021-06,Retail,North,759,6875
2021-06,Retail,South,891,8067
2021-07,Care,North,485,4449
2021-07,Care,South,614,5631
2021-07,Nursing,North,227,2085
2021-07,Nursing,South,356,3267
2021-07,Retail,North,743,6813
2021-07,Retail,South,871,7994
2021-08,Care,North,494,4496
2021-08,Care,South,626,5690
2021-08,Nursing,North,232,2107
2021-08,Nursing,South,363,3301
2021-08,Retail,North,757,6884
2021-08,Retail,South,888,8078
2021-09,Care,North,523,4782
2021-09,Care,South,662,6052
2021-09,Nursing,North,245,2242
2021-09,Nursing,South,384,3512
2021-09,Retail,North,801,7322
2021-09,Retail,South,940,8592
2021-10,Care,North,510,4602
2021-10,Care,South,645,5824
2021-10,Nursing,North,239,2157
2021-10,Nursing,South,374,3380
2021-10,Retail,North,780,7047
2021-10,Retail,South,916,8269
2021-11,Care,North,474,4213
2021-11,Care,South,600,5332
2021-11,Nursing,North,222,1975
2021-11,Nursing,South,348,3094
2021-11,Retail,North,726,6451
2021-11,Retail,South,852,7570
2021-12,Care,North,408,3652
2021-12,Care,South,516,4621
2021-12,Nursing,North,191,1712
2021-12,Nursing,South,300,2682
2021-12,Retail,North,625,5591
2021-12,Retail,South,733,6561
2022-01,Care,North,552,6067
2022-01,Care,South,699,7679
2022-01,Nursing,North,259,2844
2022-01,Nursing,South,406,4456
2022-01,Retail,North,846,9291
2022-01,Retail,South,993,10902
2022-02,Care,North,570,5418
2022-02,Care,South,722,6857
2022-02,Nursing,North,267,2540
2022-02,Nursing,South,419,3979
2022-02,Retail,North,874,8297
2022-02,Retail,South,1025,9736
2022-03,Care,North,605,5185
2022-03,Care,South,765,6563
2022-03,Nursing,North,283,2431
2022-03,Nursing,South,444,3808
2022-03,Retail,North,926,7940
2022-03,Retail,South,1087,9318
2022-04,Care,North,606,4964
2022-04,Care,South,767,6282
2022-04,Nursing,North,284,2327
2022-04,Nursing,South,445,3645
2022-05,Care,North,609,4910
2022-05,Care,South,770,6214
2022-05,Nursing,North,285,2301
2022-05,Nursing,South,447,3606
2022-05,Retail,North,932,7518
2022-05,Retail,South,1093,8822
2022-06,Care,North,593,4982
2022-06,Care,South,751,6305
2022-06,Nursing,North,278,2335
2022-06,Nursing,South,436,3658
2022-06,Retail,North,908,7628
2022-06,Retail,South,1066,8952
2022-07,Care,North,591,4758
2022-07,Care,South,748,6022
2022-07,Nursing,North,277,2230
2022-07,Nursing,South,434,3494
2022-07,Retail,North,905,7286
2022-07,Retail,South,1062,8550
2022-08,Care,North,617,4697
2022-08,Care,South,781,5944
2022-08,Nursing,North,289,2202
2022-08,Nursing,South,453,3449
2022-08,Retail,North,945,7192
2022-08,Retail,South,1109,8440
2022-09,Care,North,655,4835
2022-09,Nursing,North,307,2267
2022-09,Nursing,South,481,3551
2022-09,Retail,North,1002,7404
2022-09,Retail,South,1176,8689
2022-10,Care,North,656,4518
2022-10,Care,South,830,5718
2022-10,Nursing,North,307,2118
2022-10,Nursing,South,482,3318
2022-10,Retail,North,1004,6918
2022-10,Retail,South,1178,8118
2022-11,Care,North,620,4012
2022-11,Care,South,785,5078
2022-11,Nursing,North,291,1881
2022-11,Nursing,South,455,2946
2022-11,Retail,North,950,6143
2022-11,Retail,South,1114,7209
2022-12,Care,North,542,3354
2022-12,Care,South,687,4245
2022-12,Nursing,North,254,1572
2022-12,Nursing,South,398,2463
2022-12,Retail,North,831,5136
2022-12,Retail,South,975,6027
