month,openings,applicants
2014-01,10722,70835
2014-02,11279,65574
2014-03,12040,61328
2014-04,12478,59882
2014-05,11891,59247
2014-06,11835,60834
2014-07,11806,58596
2014-08,11981,56310
2014-09,12472,61301
2014-10,12112,55958
2014-11,11347,50489
2014-12,10327,41451
2015-01,12332,65130
2015-02,13043,59113
2015-03,13937,54775
2015-04,14081,52378
2015-05,13891,52820
2015-06,13566,53248
2015-07,,
2015-08,,
2015-09,,
2015-10,14286,49936
2015-11,12939,44586
2015-12,11846,36999
2016-01,14069,58623
2016-02,15074,51873
2016-03,15882,50136
2016-04,16332,47815
2016-05,16233,48521
2016-06,15523,47894
2016-07,15655,46034
2016-08,15987,45719
2016-09,16849,47478
2016-10,16486,45148
2016-11,15024,40278
2016-12,13734,32802
2017-01,16616,52319
2017-02,17541,47336
2017-03,18496,45567
2017-04,18865,43181
2017-05,18249,44655
2017-06,18237,43403
2017-07,17797,41981
2017-08,17799,41667
2017-09,19161,44882
2017-10,18473,41748
2017-11,16552,37412
2017-12,15238,30987
2018-01,17942,49412
2018-02,19070,44114
2018-03,19900,42357
2018-04,19834,41683
2018-05,19149,40903
2018-06,18781,42397
2018-07,18054,41429
2018-08,18826,40195
2018-09,18636,42563
2018-10,19240,41436
2018-11,16817,37382
2018-12,15409,30577
2019-01,18117,49915
2019-02,19304,43890
2019-03,20353,42534
2019-04,19958,40564
2019-05,19906,42129
2019-06,18888,42504
2019-07,18277,39557
2019-08,18687,39808
2019-09,19278,42943
2019-10,18795,41449
2019-11,17088,36828
2019-12,15512,31063
2020-01,17794,48431
2020-02,18992,43237
2020-03,18148,45564
2020-04,13791,49882
2020-05,9896,59291
2020-06,8958,66902
2020-07,8978,66042
2020-08,10327,69857
2020-09,11515,72251
2020-10,12760,69414
2020-11,12289,64043
2020-12,11700,51632
2021-01,15057,79551
2021-02,17156,70787
2021-03,20422,65265
2021-04,21499,62550
2021-05,22833,58980
2021-06,22614,59087
2021-07,23384,53328
2021-08,24957,50101
2021-09,27208,52330
2021-10,27035,48442
2021-11,24977,40429
2021-12,22882,32128
2022-01,27866,47070
2022-02,29657,42341
2022-03,31044,39147
2022-04,31283,35034
2022-05,29803,34511
2022-06,28206,33143
2022-07,27730,31696
2022-08,28079,30527
2022-09,27815,32180
2022-10,25742,31076
2022-11,23225,26747
2022-12,20459,22777
2023-01,23017,36784
2023-02,22404,34175
2023-03,23028,33961
2023-04,22388,32836
2023-05,21241,35026
2023-06,18906,36442
2023-07,17483,35348
2023-08,17622,36334
2023-09,17157,39433
2023-10,16023,39558
2023-11,13651,36061
2023-12,12288,30831
2024-01,13608,50922
2024-02,14008,46740
2024-03,14339,46392
2024-04,14030,45122
2024-05,13943,46529
2024-06,12954,48297
2024-07,12541,46479
2024-08,12541,46811
2024-09,12941,50021
2024-10,12296,47896
2024-11,11072,43287
2024-12,9743,37228
2025-01,11561,58078
2025-02,12166,52749
2025-03,12639,52762
2025-04,12515,50175
2025-05,12286,51401
2025-06,11391,51900
2025-07,11058,49459
2025-08,11491,49008
2025-09,11508,53358
2025-10,10995,52204
2025-11,10093,46741
2025-12,8726,37982
2026-01,10403,60620
2026-02,10504,56993
2026-03,10993,55670
2026-04,10919,53001
2026-05,10291,54613
2026-06,9829,55188
2026-07,9907,54621
2026-08,9647,56187
2026-09,9769,56850
2026-10,9629,55768
2026-11,8335,51670
2026-12,7522,43650
