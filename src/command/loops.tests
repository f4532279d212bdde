// The crossings and loops that the command's chart shows.
import server/scenarios
import ../main { with_tool }
import ./boards { board, rows_from, wide_circle }
import ./runs { adjusted, printed_chart, rough, saved_chart }

test "a crossing cuts the earlier line in two" with scenarios {
  with_tool(() => {
    rows = "month,openings,applicants\n2024-01,0,0\n2024-02,4,4\n2024-03,4,0\n2024-04,0,4\n"
    image = printed_chart("", input: rows)
    expect image.svg.count(`class="line"`) == 4 and image.svg.contains("crosses itself once")
    expect image.svg.count(`class="loop"`) == 0 and image.svg.contains("No loop stands out")
  })
}

test "averages that rise along a straight line are one unbroken line" with scenarios {
  with_tool(() => {
    image = saved_chart(rows_from(2024, "19,133 24,168 32,224 41,287 50,350 53,371"), "--smooth")
    expect image.notes() == "" and image.svg.count(`class="line"`) == 5
  })
}

test "decimals that rise along a straight line are one unbroken line" with scenarios {
  with_tool(() => {
    rows = """
      month,openings,applicants
      2024-01,3.2,9.6
      2024-02,3.6,10.8
      2024-03,3.7,11.1
      2024-04,3.8,11.4
      2024-05,4.1,12.3
      """
    image = printed_chart("", input: rows)
    expect image.notes() == "" and image.svg.count(`class="line"`) == 4
  })
}

const ends_on_its_line = """
  57,144 59,150 61,156 62,159 63,162 64,165
  66,159 67,156 68,153 67,150 66,147 65,144
  64,147 62,153 61,156 60,159
  """

test "averages that end exactly on their own line close a loop" with scenarios {
  with_tool(() => {
    image = saved_chart(rows_from(2024, ends_on_its_line), "--smooth")
    expect image.loops() == ["Loop: May 2024 to Mar 2025"]
    expect image.notes().contains("crosses itself once")
  })
}

test "the example's one large loop is shaded, labeled and described" with scenarios {
  with_tool(() => {
    image = printed_chart("", input: board)
    expect image.svg.count(`class="loop"`) == 1 and image.svg.contains(">Loop</text>")
    expect image.svg.contains(">Loop: May 2020 to Apr 2025, counterclockwise, about")
  })
}

test "the noise isn't blamed for a loop that a missing month breaks" with scenarios {
  with_tool(() => {
    image = saved_chart(rows_from(2019, wide_circle).filter(row => row.offset != 29))
    expect image.season_words() == adjusted
    expect image.notes()
      == [
        "The trail crosses itself once, with later months bridging over earlier ones.",
        "No unbroken loop stands out from the month-to-month noise.",
        "The line breaks at hollow dots, where months are missing: Jun 2021.",
        "No loop is called out across a break.",
        rough,
      ].join(" ")
  })
}

const one_trip = """
  102,493 101,499 98,491 99,509 101,502 100,491
  70,550 60,750 100,850 130,700 102,508 100,493
  101,501 98,502 101,499 101,494 99,500 98,492
  102,497 100,506 99,507 102,507 98,502 99,504
  """

test "a trip that jitter closes several times is one loop" with scenarios {
  with_tool(() => {
    image = saved_chart(rows_from(2024, one_trip))
    expect image.loops() == ["Loop: Mar 2024 to Nov 2024"] and image.svg.count(`class="loop"`) == 1
  })
}

const two_trips = """
  1020,5110 1001,4943 984,5002 985,4893 1003,5010 1008,4932
  1000,4995 978,5041 1005,5182 1003,4989 1019,5015 1014,4973
  1003,5077 1010,5010 1107,5202 1218,5686 1254,6353 1216,6896
  1136,7214 994,7444 901,7322 791,6939 747,6106 795,5591
  884,5067 993,5095 1022,4903 980,4997 1011,5012 1005,4926
  1009,5084 993,4894 989,5057 974,4993 985,4990 996,5001
  1023,5032 1020,4989 993,5028 958,4997 1002,4908 1007,4958
  964,4984 985,4961 998,5095 1002,4998 1006,4866 1019,4920
  1007,4916 985,4970 1157,5222 1206,5601 1229,6247 1206,6950
  1102,7296 987,7420 884,7346 790,6999 763,6123 790,5478
  874,5318 997,4972 1003,5001 1000,4944 1016,5067 997,5024
  1010,5078 1006,5052 996,4920 993,5077 1015,5011 992,5023
  """

test "two trips are two loops, each dated by its shortest closing" with scenarios {
  with_tool(() => {
    expect saved_chart(rows_from(2018, two_trips), "--raw").loops()
      == ["Loop 1: Feb 2019 to Apr 2020", "Loop 2: Mar 2022 to Jan 2023"]
  })
}

const square_lap = """
  50,50 50,51 50,52 50,53 50,54 50,55 51,55 52,55 53,55 54,55
  55,55 55,54 55,53 55,52 55,51 55,50 54,50 53,50 52,50 51,50

  """

test "twice round one square is two loops, which share two months" with scenarios {
  with_tool(() => {
    image = saved_chart(rows_from(2024, square_lap.repeat(2) + "50,50"), "--raw")
    shape = "counterclockwise, about 5 times as wide as an ordinary month&#39;s change."
    expect image.note_lines.filter(line => line.starts_with("Loop"))
      == ["Loop 1: Feb 2024 to Aug 2025, {shape}", "Loop 2: Jul 2025 to Jan 2027, {shape}"]
    expect image.svg.count(`class="loop"`) == 2
  })
}

const nested_loops = """
  909,6852 948,6918 990,6948 1032,6941 1072,6896 1110,6815
  1145,6702 1174,6562 1198,6398 1215,6219 1225,6030 1227,5839
  1223,5654 1212,5480 1194,5325 1172,5193 1146,5089 1116,5016
  1086,4975 1055,4967 1026,4991 999,5044 976,5122 958,5221
  945,5334 937,5457 936,5581 940,5701 950,5811 964,5904
  982,5978 1003,6027 1025,6049 1048,6043 1070,6010 1090,5951
  1107,5869 1119,5768 1127,5654 1129,5531 1125,5407 1115,5288
  1100,5179 1080,5088 1055,5020 1027,4978 997,4967 966,4987
  936,5041 908,5127 883,5242 863,5384 848,5548 839,5727
  837,5915 843,6106 856,6292 875,6466 901,6621 933,6751
  969,6852 1008,6918 1050,6948 1092,6941 1132,6896 1170,6815
  1205,6702 1234,6562
  """

test "a five-year loop is called out, as well as the two-year one inside it" with scenarios {
  with_tool(() => {
    expect saved_chart(rows_from(2019, nested_loops), "--raw").loops()
      == ["Loop 1: May 2019 to Feb 2024", "Loop 2: Sep 2020 to Sep 2022"]
  })
}
