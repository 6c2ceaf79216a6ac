// True rows that the first call once gave. They're written out so that the tests of the layout stay
// the same when the search changes.
#pragma once

#include "trays.hpp"

struct Row {
  int64_t fixed, moved;
  double rotation, x, y;
};

// For Ceiling(8, 8, 14, {.is_plain = true}).
const std::vector<Row> rows_of_64 = {
    {54, 55, -1.612211, 206.0225, 1079.4596}, {42, 43, 2.938730, 267.2879, 90.9159},
    {10, 11, 1.982036, 1663.4599, -4.7874}, {62, 63, -1.354288, -287.1604, 1275.8387},
    {29, 30, -2.198547, 913.1829, 1877.6891}, {3, 4, 1.411955, 948.0259, 149.0568},
    {49, 50, -0.547849, -846.7996, 100.3377}, {50, 51, 0.800838, 547.7363, -820.6253},
    {40, 41, 2.596034, 1621.4884, 1322.9226}, {11, 12, -1.516420, -163.1476, 1113.2274},
    {2, 3, -3.076012, 1250.4718, 328.9378}, {58, 59, 1.205537, 1154.1316, 358.3351},
    {1, 2, 2.747646, 1414.7210, 710.2603}, {34, 35, 1.471719, 464.1536, 31.3522},
    {45, 46, -0.720339, -155.3910, 186.6929}, {41, 42, 2.542688, 742.1652, 1068.9774},
    {28, 29, 2.157022, 1314.9743, 869.5275}, {59, 60, -1.926735, -315.4097, 1454.3541},
    {18, 19, -2.901669, 1119.0517, 729.0431}, {44, 45, 1.555765, 148.1287, 255.4095},
    {43, 44, -0.903064, -382.5117, -138.2704}, {43, 51, -1.389086, -864.4084, 774.7547},
    {13, 22, -2.981778, 1093.9589, 1237.1130}, {19, 20, 0.524857, 537.2370, -138.2547},
    {60, 61, -2.328013, 425.1894, 1637.7735}, {27, 28, 1.800800, 1760.3443, 922.3478},
    {46, 47, -0.892504, -459.9152, 475.1165}, {22, 30, -0.483205, -157.1178, 502.3721},
    {36, 37, -2.677882, 692.5255, 1262.7748}, {24, 25, 2.282035, 1265.3679, 46.4646},
    {35, 36, -2.427478, 612.4660, 542.5221}, {57, 58, -0.899642, -767.2527, 477.5083},
    {30, 31, -1.057896, 186.1553, 198.3366}, {29, 38, -1.009564, 271.1811, 1432.1308},
    {38, 39, 2.902088, 1439.4417, 213.8634}, {22, 23, -0.385206, 84.8920, -151.2149},
    {32, 40, 2.853683, 1675.5534, 1390.5008}, {19, 27, -2.356884, 700.1064, 1584.1883},
    {25, 26, 0.846385, 884.6411, -112.5671}, {26, 27, 2.249267, 1152.1758, 34.0257},
    {8, 9, 2.639217, 434.6998, 959.0396}, {52, 53, -1.048856, -382.9122, 1265.5749},
    {21, 22, -1.444469, -12.2851, 1327.2689}, {3, 11, -0.689313, -308.2604, 146.6969},
    {53, 54, 1.199807, 856.7455, -398.1356}, {53, 60, 1.770348, 1510.6418, 117.2531},
    {34, 42, 1.843691, 567.6123, 731.3850}, {36, 44, -1.444621, -375.5270, 579.0043},
    {9, 17, -2.042650, -220.9602, 424.8984}, {39, 47, -1.005776, -216.5057, 493.7059},
    {5, 6, -1.529108, -113.9709, 740.8137}, {3, 10, -2.670942, 1176.6159, 895.9984},
    {21, 28, -1.884277, -331.2984, 1011.4364}, {40, 48, -0.841719, 304.5547, 1126.9860},
    {48, 49, 1.000334, 693.7764, -55.1030}, {20, 21, 0.791368, 487.3127, -399.9749},
    {49, 57, -1.292212, -923.0187, 117.2671}, {37, 38, -0.732306, 14.8789, 754.9717},
    {9, 18, 2.118420, 778.5819, -702.2668}, {12, 21, 0.172302, 188.1245, -80.4300},
    {10, 18, 2.222666, 1418.8674, -118.6679}, {15, 23, -1.018851, -562.3326, 258.3965},
    {54, 62, 0.412833, 587.8550, 74.9533}, {29, 37, -0.276936, 50.6439, 710.0131},
    {26, 34, -3.011580, 602.1198, 998.3460}, {40, 49, 0.159833, 725.8603, 572.7452},
    {21, 29, 0.278553, 96.9257, -510.4425}, {11, 20, -2.137264, 366.5231, 1118.4701},
    {0, 8, 2.147479, 1527.6846, 1188.7902}, {55, 62, 2.022012, 987.5689, 421.3999},
    {18, 25, -2.082342, 923.6868, 816.2266}, {33, 34, 0.045343, -42.3918, -434.9717},
    {30, 38, 1.188860, 737.4854, -258.1397}, {8, 16, -3.128410, 487.8245, 968.1358},
    {4, 12, 2.663548, 842.7718, 816.1425}, {34, 41, -0.691661, -686.4087, 382.4118},
    {45, 54, 0.517556, -93.1571, -597.0787}, {33, 40, 3.038017, 1002.8584, 1067.5285},
    {35, 42, 0.377162, 707.0482, -33.2039}, {55, 63, 0.667752, -35.5992, -393.3205},
    {14, 15, 1.488241, 924.2061, 391.1847}, {44, 52, 1.919934, 944.9637, 545.9357},
    {36, 43, -0.543136, 23.2950, 500.1308}, {47, 55, 0.516598, 414.3000, -243.1141},
    {16, 17, -2.556648, 69.4505, 486.6811}, {50, 57, -0.747185, -75.4078, -22.9795},
    {46, 55, -0.374714, -388.8783, -0.6240}, {24, 33, 0.078309, 170.7709, 234.8091},
    {17, 18, -2.123715, 550.7122, 1401.9941}, {17, 24, -0.198526, -486.5052, 395.1434},
    {14, 22, 0.863334, 457.9608, -115.6877}, {51, 52, 2.402602, 1567.0533, 1230.4616},
    {56, 57, 0.647849, 589.4543, -111.4583}, {32, 33, -0.179884, 494.4545, 523.5245},
    {31, 39, -1.139112, -397.0239, 1248.5713}, {38, 45, -2.766755, 1050.2082, 408.5506},
    {28, 37, 1.876160, 693.9940, 516.8028}, {13, 21, -1.549432, -226.5088, 1187.9537},
    {20, 27, -2.889266, 1010.5765, 1404.0415}, {49, 56, -1.934623, -608.1958, 623.5619},
    {14, 23, 0.475210, 626.0696, -148.7844}, {50, 58, -1.647155, -313.5994, 848.8235},
    {51, 58, -2.443449, 595.2207, 1778.5348}, {28, 36, -1.727490, -444.7443, 1399.2967},
    {61, 62, 2.163767, 1016.9573, 592.8065}, {52, 59, 2.641187, 886.5657, 1440.3784},
    {19, 26, 1.669772, 855.5516, 440.1150}, {26, 35, -1.537763, 144.6844, 907.1810},
    {4, 5, -0.082960, -739.7005, -172.1120}, {9, 10, -0.108723, -621.5512, -432.5068},
    {1, 8, 0.755102, 1381.8833, -214.0321}, {22, 29, 1.715483, 1832.1003, -130.4460},
    {0, 1, 1.402579, 1081.9226, -127.9087}, {23, 30, -0.093391, -469.0517, 509.9939},
    {5, 13, -1.811180, 141.7367, 1326.4424}, {37, 44, 1.226110, 1259.2142, 129.7649},
    {27, 35, 2.498817, 1313.1734, 237.7653}, {42, 51, 1.552717, 960.9253, -839.8123},
    {44, 53, 0.870595, -114.0285, -247.0116}, {5, 12, 2.746836, 1494.6729, 1115.8102},
    {30, 39, -2.193701, 1076.7800, 1157.2658}, {24, 32, 0.247958, -182.3621, -391.1996},
    {25, 34, -2.173064, 541.6426, 1001.9486}, {41, 49, -2.438935, 376.7701, 1106.4271},
    {51, 59, -1.233680, -59.1715, 757.6686}, {1, 9, -2.890537, 1041.5075, 782.0279},
    {11, 19, -2.656523, 903.3817, 1245.3911}, {2, 9, 0.652012, 372.6931, 75.7620},
    {13, 14, 2.442304, 1368.5564, 857.1698}, {7, 15, -1.165181, 774.6413, 452.6620},
    {2, 10, 0.533213, 132.7792, -641.0142}, {17, 25, 2.089593, 766.9279, 195.3813},
    {54, 61, -1.752883, 187.8483, 1182.6673}, {10, 19, -0.672275, 161.1398, 323.6979},
    {25, 33, -2.212486, 860.3469, 706.4414}, {7, 14, -2.648445, 1402.8961, 1233.8642},
    {52, 60, 0.718273, 469.0056, 13.9201}, {27, 36, 0.064099, 493.9658, 173.4123},
    {4, 11, -2.096315, -205.2328, 1238.5649}, {39, 46, -0.103802, 190.8769, -34.1726},
    {33, 41, -0.651995, -746.8274, -77.5911}, {12, 13, 1.710781, 1326.1275, 313.5109},
    {45, 53, -0.674157, -507.3695, 245.0094}, {41, 50, -2.990034, 1089.7368, 1575.7365},
    {53, 61, -0.555152, -178.1962, 207.3486}, {12, 20, -0.641947, 19.8678, 540.6724},
};

// For Ceiling(6, 6, 14, {.is_plain = true}).
const std::vector<Row> rows_of_36 = {
    {15, 16, -2.933188, 1003.9080, 777.8148}, {19, 20, -1.706948, -323.0137, 1042.3088},
    {25, 26, -3.124940, 961.2470, 1352.3906}, {3, 4, 1.411955, 948.0259, 149.0568},
    {22, 23, 0.477993, -17.3140, -577.7116}, {21, 22, 0.213908, 346.3330, 46.8408},
    {9, 10, -0.116691, -837.1383, -192.0519}, {27, 28, -1.309088, 216.1936, 970.7117},
    {2, 3, -3.076012, 1250.4718, 328.9378}, {1, 2, 2.747646, 1414.7210, 710.2603},
    {15, 20, -0.352104, -135.7123, -522.9998}, {30, 31, 1.468568, 737.3220, -355.6510},
    {33, 34, 0.185612, 245.4923, 476.8132}, {25, 31, -2.335782, -32.0328, 1398.7734},
    {14, 15, 1.723732, 548.8139, 81.3366}, {9, 16, 1.840375, 1007.6987, 41.5670},
    {29, 35, -2.274646, 858.3322, 958.3361}, {8, 9, -1.745602, 653.5894, 839.8928},
    {13, 14, 2.264083, 1407.4257, 660.5336}, {0, 6, 0.870185, 1316.9057, 107.7879},
    {6, 7, 1.948025, 162.0639, 1081.9146}, {20, 26, 2.887703, 1904.7822, 1703.3699},
    {12, 18, -0.422451, -198.4114, 908.7054}, {26, 31, 0.794341, 997.7068, -62.8968},
    {18, 19, -1.563411, 600.3615, 1131.1097}, {26, 27, -1.077499, 30.7426, 1245.3175},
    {5, 11, 1.331032, 1627.5037, 380.3396}, {18, 25, 2.738194, 944.8246, 889.1696},
    {24, 25, -0.511273, 448.3743, 482.9344}, {21, 27, -1.300911, -104.8331, 773.9523},
    {7, 14, 0.086538, -204.1341, -699.6074}, {19, 26, 1.181746, 1106.9032, -1075.8371},
    {13, 18, 0.624059, 213.7484, -666.0827}, {29, 34, -0.725418, -243.6362, 322.5119},
    {4, 10, -2.750772, 691.3031, 1171.1065}, {28, 29, -0.866227, 39.1949, 357.3058},
    {3, 9, -1.218870, 367.2513, 294.9288}, {17, 22, 1.957872, 979.7765, 493.1428},
    {8, 14, 1.306140, 1540.1886, -50.3764}, {10, 11, -2.289002, 215.8788, 1103.1150},
    {10, 16, 1.953158, 1805.8354, 443.3052}, {32, 33, -3.071753, 847.4683, 1566.9133},
    {20, 21, 3.110940, 1480.8778, 1282.1028}, {5, 10, -2.669288, 1315.5638, 1456.0129},
    {16, 17, -2.335981, 85.2752, 1632.6147},
};
