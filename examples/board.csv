month,openings,applicants
2014-01,12574,63867
2014-02,13153,59345
2014-03,13963,55718
2014-04,14392,54622
2014-05,13642,54265
2014-06,13507,55950
2014-07,13404,54116
2014-08,13534,52220
2014-09,14018,57081
2014-10,13547,52316
2014-11,12632,47387
2014-12,11444,39051
2015-01,13604,61578
2015-02,14327,56080
2015-03,15249,52136
2015-04,15347,50017
2015-05,15085,50597
2015-06,14680,51163
2015-07,,
2015-08,,
2015-09,,
2015-10,15244,48531
2015-11,13756,43447
2015-12,12546,36147
2016-01,14840,57414
2016-02,15830,50924
2016-03,16600,49331
2016-04,16984,47148
2016-05,16793,47942
2016-06,15974,47413
2016-07,16026,45654
2016-08,16286,45417
2016-09,17083,47238
2016-10,16644,44984
2016-11,15110,40186
2016-12,13769,32767
2017-01,16616,52319
2017-02,17511,47376
2017-03,18446,45628
2017-04,18807,43248
2017-05,18194,44723
2017-06,18190,43461
2017-07,17762,42025
2017-08,17776,41696
2017-09,19148,44898
2017-10,18470,41752
2017-11,16552,37412
2017-12,15238,30987
2018-01,17942,49412
2018-02,19070,44114
2018-03,19900,42357
2018-04,19834,41683
2018-05,19149,40903
2018-06,18781,42397
2018-07,18054,41429
2018-08,18826,40195
2018-09,18636,42563
2018-10,19240,41436
2018-11,16817,37382
2018-12,15409,30577
2019-01,18117,49915
2019-02,19304,43890
2019-03,20353,42534
2019-04,19958,40564
2019-05,19906,42129
2019-06,18888,42504
2019-07,18277,39557
2019-08,18687,39808
2019-09,19278,42943
2019-10,18795,41449
2019-11,17088,36828
2019-12,15512,31063
2020-01,17794,48431
2020-02,18992,43237
2020-03,18148,45564
2020-04,13791,49882
2020-05,9896,59291
2020-06,8958,66902
2020-07,8978,66042
2020-08,10327,69857
2020-09,11515,72251
2020-10,12760,69414
2020-11,12289,64043
2020-12,11700,51632
2021-01,15057,79551
2021-02,17156,70787
2021-03,20422,65265
2021-04,21499,62550
2021-05,22833,58980
2021-06,22614,59087
2021-07,23384,53328
2021-08,24957,50101
2021-09,27208,52330
2021-10,27035,48442
2021-11,24977,40429
2021-12,22882,32128
2022-01,27866,47070
2022-02,29657,42341
2022-03,31044,39147
2022-04,31283,35034
2022-05,29803,34511
2022-06,28206,33143
2022-07,27730,31696
2022-08,28079,30527
2022-09,27815,32180
2022-10,25742,31076
2022-11,23225,26747
2022-12,20459,22777
2023-01,23017,36784
2023-02,22404,34175
2023-03,23028,33961
2023-04,22388,32836
2023-05,21241,35026
2023-06,18913,36442
2023-07,17504,35348
2023-08,17660,36334
2023-09,17203,39433
2023-10,16059,39558
2023-11,13651,36061
2023-12,12231,30807
2024-01,13455,50801
2024-02,13734,46557
2024-03,13929,46181
2024-04,13500,44965
2024-05,13299,46529
2024-06,12240,48556
2024-07,11720,47007
2024-08,11585,47648
2024-09,11826,51261
2024-10,11140,49422
2024-11,9981,44976
2024-12,8783,38942
2025-01,10489,61147
2025-02,11172,55918
2025-03,11795,56359
2025-04,11911,54054
2025-05,11954,55902
2025-06,11355,57000
2025-07,11317,54834
2025-08,12093,54797
2025-09,12474,60074
2025-10,12291,59054
2025-11,11649,52979
2025-12,10409,42993
2026-01,12846,68271
2026-02,13454,63653
2026-03,14632,61498
2026-04,15121,57787
2026-05,14840,58667
2026-06,14768,58335
2026-07,15512,56761
2026-08,15738,57379
2026-09,16601,57051
2026-10,17033,55020
2026-11,15334,50161
2026-12,14375,41752
