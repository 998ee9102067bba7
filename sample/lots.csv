serial,component,lot
TH0000000,heads,H1
TH0000000,media,M3
TH0000001,heads,H2
TH0000001,media,M2
TH0000002,heads,H3
TH0000002,media,M1
TH0000003,heads,H1
TH0000003,media,M3
TH0000004,heads,H3
TH0000004,media,M2
TH0000005,heads,H2
TH0000005,media,M1
TH0000006,heads,H2
TH0000006,media,M2
TH0000007,heads,H1
TH0000007,media,M2
TH0000008,heads,H3
TH0000008,media,M2
TH0000009,heads,H3
TH0000009,media,M3
TH0000010,heads,H2
TH0000010,media,M2
TH0000011,heads,H3
TH0000011,media,M2
TH0000012,heads,H1
TH0000012,media,M3
TH0000013,heads,H2
TH0000013,media,M2
TH0000014,heads,H1
TH0000014,media,M1
TH0000015,heads,H2
TH0000015,media,M3
TH0000016,heads,H3
TH0000016,media,M2
TH0000017,heads,H2
TH0000017,media,M1
TH0000018,heads,H2
TH0000018,media,M1
TH0000019,heads,H1
TH0000019,media,M1
TH0000020,heads,H1
TH0000020,media,M3
TH0000021,heads,H2
TH0000021,media,M1
TH0000022,heads,H1
TH0000022,media,M2
TH0000023,heads,H2
TH0000023,media,M1
TH0000024,heads,H2
TH0000024,media,M3
TH0000025,heads,H2
TH0000025,media,M2
TH0000026,heads,H1
TH0000026,media,M2
TH0000027,heads,H1
TH0000027,media,M2
TH0000028,heads,H1
TH0000028,media,M1
TH0000029,heads,H3
TH0000029,media,M2
TH0000030,heads,H2
TH0000030,media,M3
TH0000031,heads,H1
TH0000031,media,M2
TH0000032,heads,H2
TH0000032,media,M3
TH0000033,heads,H3
TH0000033,media,M3
TH0000034,heads,H3
TH0000034,media,M3
TH0000035,heads,H1
TH0000035,media,M2
TH0000036,heads,H3
TH0000036,media,M3
TH0000037,heads,H2
TH0000037,media,M3
TH0000038,heads,H3
TH0000038,media,M3
TH0000039,heads,H2
TH0000039,media,M1
TH0000040,heads,H1
TH0000040,media,M1
TH0000041,heads,H1
TH0000041,media,M3
TH0000042,heads,H3
TH0000042,media,M3
TH0000043,heads,H3
TH0000043,media,M2
TH0000044,heads,H3
TH0000044,media,M3
TH0000045,heads,H1
TH0000045,media,M3
TH0000046,heads,H1
TH0000046,media,M3
TH0000047,heads,H2
TH0000047,media,M3
TH0000048,heads,H3
TH0000048,media,M3
TH0000049,heads,H2
TH0000049,media,M3
TH0000050,heads,H2
TH0000050,media,M1
TH0000051,heads,H1
TH0000051,media,M3
TH0000052,heads,H2
TH0000052,media,M2
TH0000053,heads,H3
TH0000053,media,M3
TH0000054,heads,H2
TH0000054,media,M2
TH0000055,heads,H1
TH0000055,media,M1
TH0000056,heads,H3
TH0000056,media,M1
TH0000057,heads,H3
TH0000057,media,M1
TH0000058,heads,H1
TH0000058,media,M3
TH0000059,heads,H1
TH0000059,media,M3
TH0000060,heads,H1
TH0000060,media,M1
TH0000061,heads,H2
TH0000061,media,M3
TH0000062,heads,H2
TH0000062,media,M1
TH0000063,heads,H2
TH0000063,media,M3
TH0000064,heads,H1
TH0000064,media,M3
TH0000065,heads,H2
TH0000065,media,M3
TH0000066,heads,H1
TH0000066,media,M1
TH0000067,heads,H2
TH0000067,media,M3
TH0000068,heads,H2
TH0000068,media,M3
TH0000069,heads,H2
TH0000069,media,M1
TH0000070,heads,H3
TH0000070,media,M2
TH0000071,heads,H1
TH0000071,media,M2
TH0000072,heads,H3
TH0000072,media,M2
TH0000073,heads,H3
TH0000073,media,M3
TH0000074,heads,H3
TH0000074,media,M2
TH0000075,heads,H3
TH0000075,media,M3
TH0000076,heads,H1
TH0000076,media,M1
TH0000077,heads,H1
TH0000077,media,M1
TH0000078,heads,H2
TH0000078,media,M1
TH0000079,heads,H1
TH0000079,media,M2
TH0000080,heads,H1
TH0000080,media,M3
TH0000081,heads,H3
TH0000081,media,M1
TH0000082,heads,H3
TH0000082,media,M1
TH0000083,heads,H1
TH0000083,media,M3
TH0000084,heads,H2
TH0000084,media,M2
TH0000085,heads,H2
TH0000085,media,M2
TH0000086,heads,H1
TH0000086,media,M1
TH0000087,heads,H1
TH0000087,media,M3
TH0000088,heads,H1
TH0000088,media,M2
TH0000089,heads,H2
TH0000089,media,M1
TH0000090,heads,H1
TH0000090,media,M1
TH0000091,heads,H2
TH0000091,media,M1
TH0000092,heads,H2
TH0000092,media,M2
TH0000093,heads,H3
TH0000093,media,M2
TH0000094,heads,H3
TH0000094,media,M1
TH0000095,heads,H2
TH0000095,media,M2
TH0000096,heads,H3
TH0000096,media,M1
TH0000097,heads,H2
TH0000097,media,M1
TH0000098,heads,H1
TH0000098,media,M3
TH0000099,heads,H2
TH0000099,media,M2
TH0000100,heads,H1
TH0000100,media,M2
TH0000101,heads,H3
TH0000101,media,M2
TH0000102,heads,H1
TH0000102,media,M2
TH0000103,heads,H1
TH0000103,media,M2
TH0000104,heads,H2
TH0000104,media,M3
TH0000105,heads,H3
TH0000105,media,M3
TH0000106,heads,H3
TH0000106,media,M1
TH0000107,heads,H3
TH0000107,media,M3
TH0000108,heads,H2
TH0000108,media,M1
TH0000109,heads,H1
TH0000109,media,M1
TH0000110,heads,H2
TH0000110,media,M2
TH0000111,heads,H1
TH0000111,media,M3
TH0000112,heads,H1
TH0000112,media,M3
TH0000113,heads,H2
TH0000113,media,M3
TH0000114,heads,H2
TH0000114,media,M3
TH0000115,heads,H3
TH0000115,media,M3
TH0000116,heads,H1
TH0000116,media,M2
TH0000117,heads,H2
TH0000117,media,M1
TH0000118,heads,H2
TH0000118,media,M1
TH0000119,heads,H3
TH0000119,media,M3
TH0000120,heads,H3
TH0000120,media,M2
TH0000121,heads,H1
TH0000121,media,M3
TH0000122,heads,H3
TH0000122,media,M1
TH0000123,heads,H2
TH0000123,media,M3
TH0000124,heads,H3
TH0000124,media,M2
TH0000125,heads,H3
TH0000125,media,M3
TH0000126,heads,H3
TH0000126,media,M2
TH0000127,heads,H2
TH0000127,media,M3
TH0000128,heads,H1
TH0000128,media,M1
TH0000129,heads,H2
TH0000129,media,M3
TH0000130,heads,H1
TH0000130,media,M1
TH0000131,heads,H2
TH0000131,media,M3
TH0000132,heads,H2
TH0000132,media,M2
TH0000133,heads,H1
TH0000133,media,M2
TH0000134,heads,H3
TH0000134,media,M3
TH0000135,heads,H1
TH0000135,media,M2
TH0000136,heads,H3
TH0000136,media,M3
TH0000137,heads,H1
TH0000137,media,M3
TH0000138,heads,H2
TH0000138,media,M1
TH0000139,heads,H1
TH0000139,media,M3
TH0000140,heads,H3
TH0000140,media,M3
TH0000141,heads,H1
TH0000141,media,M1
TH0000142,heads,H1
TH0000142,media,M2
TH0000143,heads,H2
TH0000143,media,M2
TH0000144,heads,H1
TH0000144,media,M3
TH0000145,heads,H1
TH0000145,media,M2
TH0000146,heads,H1
TH0000146,media,M1
TH0000147,heads,H2
TH0000147,media,M2
TH0000148,heads,H1
TH0000148,media,M1
TH0000149,heads,H2
TH0000149,media,M2
TH0000150,heads,H3
TH0000150,media,M3
TH0000151,heads,H3
TH0000151,media,M2
TH0000152,heads,H1
TH0000152,media,M3
TH0000153,heads,H3
TH0000153,media,M3
TH0000154,heads,H3
TH0000154,media,M3
TH0000155,heads,H3
TH0000155,media,M3
TH0000156,heads,H2
TH0000156,media,M1
TH0000157,heads,H2
TH0000157,media,M3
TH0000158,heads,H1
TH0000158,media,M2
TH0000159,heads,H1
TH0000159,media,M2
TH0000160,heads,H2
TH0000160,media,M3
TH0000161,heads,H3
TH0000161,media,M1
TH0000162,heads,H1
TH0000162,media,M3
TH0000163,heads,H3
TH0000163,media,M3
TH0000164,heads,H1
TH0000164,media,M3
TH0000165,heads,H1
TH0000165,media,M3
TH0000166,heads,H2
TH0000166,media,M2
TH0000167,heads,H3
TH0000167,media,M3
TH0000168,heads,H3
TH0000168,media,M1
TH0000169,heads,H2
TH0000169,media,M2
TH0000170,heads,H2
TH0000170,media,M3
TH0000171,heads,H3
TH0000171,media,M2
TH0000172,heads,H2
TH0000172,media,M1
TH0000173,heads,H3
TH0000173,media,M3
TH0000174,heads,H2
TH0000174,media,M3
TH0000175,heads,H2
TH0000175,media,M1
TH0000176,heads,H3
TH0000176,media,M2
TH0000177,heads,H3
TH0000177,media,M3
TH0000178,heads,H3
TH0000178,media,M3
TH0000179,heads,H3
TH0000179,media,M2
TH0000180,heads,H3
TH0000180,media,M2
TH0000181,heads,H1
TH0000181,media,M2
TH0000182,heads,H1
TH0000182,media,M1
TH0000183,heads,H3
TH0000183,media,M1
TH0000184,heads,H3
TH0000184,media,M1
TH0000185,heads,H1
TH0000185,media,M2
TH0000186,heads,H3
TH0000186,media,M1
TH0000187,heads,H1
TH0000187,media,M3
TH0000188,heads,H3
TH0000188,media,M2
TH0000189,heads,H3
TH0000189,media,M1
TH0000190,heads,H3
TH0000190,media,M1
TH0000191,heads,H1
TH0000191,media,M2
TH0000192,heads,H2
TH0000192,media,M1
TH0000193,heads,H1
TH0000193,media,M3
TH0000194,heads,H2
TH0000194,media,M3
TH0000195,heads,H3
TH0000195,media,M1
TH0000196,heads,H1
TH0000196,media,M1
TH0000197,heads,H1
TH0000197,media,M1
TH0000198,heads,H3
TH0000198,media,M3
TH0000199,heads,H1
TH0000199,media,M1
TH0000200,heads,H1
TH0000200,media,M3
TH0000201,heads,H2
TH0000201,media,M2
TH0000202,heads,H1
TH0000202,media,M2
TH0000203,heads,H1
TH0000203,media,M3
TH0000204,heads,H1
TH0000204,media,M2
TH0000205,heads,H2
TH0000205,media,M3
TH0000206,heads,H2
TH0000206,media,M3
TH0000207,heads,H2
TH0000207,media,M2
TH0000208,heads,H1
TH0000208,media,M3
TH0000209,heads,H2
TH0000209,media,M3
TH0000210,heads,H2
TH0000210,media,M2
TH0000211,heads,H1
TH0000211,media,M3
TH0000212,heads,H1
TH0000212,media,M1
TH0000213,heads,H1
TH0000213,media,M2
TH0000214,heads,H1
TH0000214,media,M2
TH0000215,heads,H3
TH0000215,media,M2
TH0000216,heads,H3
TH0000216,media,M2
TH0000217,heads,H3
TH0000217,media,M2
TH0000218,heads,H1
TH0000218,media,M2
TH0000219,heads,H1
TH0000219,media,M1
TH0000220,heads,H3
TH0000220,media,M1
TH0000221,heads,H3
TH0000221,media,M3
TH0000222,heads,H2
TH0000222,media,M3
TH0000223,heads,H3
TH0000223,media,M2
TH0000224,heads,H2
TH0000224,media,M3
TH0000225,heads,H1
TH0000225,media,M3
TH0000226,heads,H3
TH0000226,media,M3
TH0000227,heads,H3
TH0000227,media,M1
TH0000228,heads,H3
TH0000228,media,M3
TH0000229,heads,H3
TH0000229,media,M2
TH0000230,heads,H2
TH0000230,media,M3
TH0000231,heads,H2
TH0000231,media,M2
TH0000232,heads,H3
TH0000232,media,M2
TH0000233,heads,H2
TH0000233,media,M3
TH0000234,heads,H2
TH0000234,media,M2
TH0000235,heads,H3
TH0000235,media,M2
TH0000236,heads,H3
TH0000236,media,M1
TH0000237,heads,H1
TH0000237,media,M3
TH0000238,heads,H2
TH0000238,media,M2
TH0000239,heads,H3
TH0000239,media,M2
TH0000240,heads,H3
TH0000240,media,M1
TH0000241,heads,H2
TH0000241,media,M3
TH0000242,heads,H3
TH0000242,media,M3
TH0000243,heads,H3
TH0000243,media,M2
TH0000244,heads,H2
TH0000244,media,M3
TH0000245,heads,H2
TH0000245,media,M1
TH0000246,heads,H2
TH0000246,media,M1
TH0000247,heads,H2
TH0000247,media,M3
TH0000248,heads,H3
TH0000248,media,M1
TH0000249,heads,H3
TH0000249,media,M1
TH0000250,heads,H1
TH0000250,media,M3
TH0000251,heads,H1
TH0000251,media,M2
TH0000252,heads,H2
TH0000252,media,M3
TH0000253,heads,H2
TH0000253,media,M3
TH0000254,heads,H1
TH0000254,media,M2
TH0000255,heads,H2
TH0000255,media,M3
TH0000256,heads,H3
TH0000256,media,M1
TH0000257,heads,H2
TH0000257,media,M1
TH0000258,heads,H1
TH0000258,media,M2
TH0000259,heads,H2
TH0000259,media,M2
TH0000260,heads,H1
TH0000260,media,M1
TH0000261,heads,H2
TH0000261,media,M1
TH0000262,heads,H3
TH0000262,media,M2
TH0000263,heads,H3
TH0000263,media,M3
TH0000264,heads,H3
TH0000264,media,M2
TH0000265,heads,H2
TH0000265,media,M1
TH0000266,heads,H2
TH0000266,media,M1
TH0000267,heads,H3
TH0000267,media,M1
TH0000268,heads,H2
TH0000268,media,M3
TH0000269,heads,H1
TH0000269,media,M3
TH0000270,heads,H2
TH0000270,media,M1
TH0000271,heads,H1
TH0000271,media,M3
TH0000272,heads,H2
TH0000272,media,M3
TH0000273,heads,H2
TH0000273,media,M2
TH0000274,heads,H2
TH0000274,media,M2
TH0000275,heads,H1
TH0000275,media,M3
TH0000276,heads,H1
TH0000276,media,M3
TH0000277,heads,H2
TH0000277,media,M3
TH0000278,heads,H1
TH0000278,media,M1
TH0000279,heads,H3
TH0000279,media,M2
TH0000280,heads,H3
TH0000280,media,M3
TH0000281,heads,H3
TH0000281,media,M2
TH0000282,heads,H3
TH0000282,media,M1
TH0000283,heads,H3
TH0000283,media,M1
TH0000284,heads,H1
TH0000284,media,M3
TH0000285,heads,H3
TH0000285,media,M3
TH0000286,heads,H2
TH0000286,media,M3
TH0000287,heads,H2
TH0000287,media,M1
TH0000288,heads,H1
TH0000288,media,M2
TH0000289,heads,H1
TH0000289,media,M2
TH0000290,heads,H2
TH0000290,media,M2
TH0000291,heads,H2
TH0000291,media,M2
TH0000292,heads,H2
TH0000292,media,M2
TH0000293,heads,H2
TH0000293,media,M2
TH0000294,heads,H2
TH0000294,media,M3
TH0000295,heads,H1
TH0000295,media,M3
TH0000296,heads,H1
TH0000296,media,M3
TH0000297,heads,H3
TH0000297,media,M1
TH0000298,heads,H2
TH0000298,media,M1
TH0000299,heads,H3
TH0000299,media,M1
TH0000300,heads,H3
TH0000300,media,M2
TH0000301,heads,H2
TH0000301,media,M2
TH0000302,heads,H1
TH0000302,media,M1
TH0000303,heads,H1
TH0000303,media,M2
TH0000304,heads,H2
TH0000304,media,M3
TH0000305,heads,H2
TH0000305,media,M3
TH0000306,heads,H1
TH0000306,media,M1
TH0000307,heads,H3
TH0000307,media,M1
TH0000308,heads,H3
TH0000308,media,M3
TH0000309,heads,H1
TH0000309,media,M1
TH0000310,heads,H2
TH0000310,media,M1
TH0000311,heads,H1
TH0000311,media,M3
TH0000312,heads,H3
TH0000312,media,M2
TH0000313,heads,H3
TH0000313,media,M1
TH0000314,heads,H1
TH0000314,media,M3
TH0000315,heads,H2
TH0000315,media,M2
TH0000316,heads,H2
TH0000316,media,M2
TH0000317,heads,H1
TH0000317,media,M2
TH0000318,heads,H2
TH0000318,media,M1
TH0000319,heads,H3
TH0000319,media,M1
TH0000320,heads,H2
TH0000320,media,M2
TH0000321,heads,H2
TH0000321,media,M1
TH0000322,heads,H3
TH0000322,media,M2
TH0000323,heads,H2
TH0000323,media,M1
TH0000324,heads,H2
TH0000324,media,M3
TH0000325,heads,H1
TH0000325,media,M2
TH0000326,heads,H2
TH0000326,media,M3
TH0000327,heads,H2
TH0000327,media,M3
TH0000328,heads,H3
TH0000328,media,M3
TH0000329,heads,H1
TH0000329,media,M2
TH0000330,heads,H3
TH0000330,media,M1
TH0000331,heads,H3
TH0000331,media,M2
TH0000332,heads,H1
TH0000332,media,M2
TH0000333,heads,H1
TH0000333,media,M2
TH0000334,heads,H1
TH0000334,media,M2
TH0000335,heads,H2
TH0000335,media,M3
TH0000336,heads,H3
TH0000336,media,M3
TH0000337,heads,H2
TH0000337,media,M2
TH0000338,heads,H2
TH0000338,media,M1
TH0000339,heads,H1
TH0000339,media,M3
TH0000340,heads,H3
TH0000340,media,M1
TH0000341,heads,H1
TH0000341,media,M3
TH0000342,heads,H2
TH0000342,media,M2
TH0000343,heads,H2
TH0000343,media,M2
TH0000344,heads,H2
TH0000344,media,M1
TH0000345,heads,H3
TH0000345,media,M2
TH0000346,heads,H1
TH0000346,media,M1
TH0000347,heads,H1
TH0000347,media,M2
TH0000348,heads,H3
TH0000348,media,M1
TH0000349,heads,H1
TH0000349,media,M2
TH0000350,heads,H2
TH0000350,media,M3
TH0000351,heads,H2
TH0000351,media,M2
TH0000352,heads,H2
TH0000352,media,M2
TH0000353,heads,H2
TH0000353,media,M3
TH0000354,heads,H1
TH0000354,media,M1
TH0000355,heads,H1
TH0000355,media,M2
TH0000356,heads,H3
TH0000356,media,M3
TH0000357,heads,H2
TH0000357,media,M1
TH0000358,heads,H2
TH0000358,media,M2
TH0000359,heads,H1
TH0000359,media,M1
TH0000360,heads,H2
TH0000360,media,M2
TH0000361,heads,H3
TH0000361,media,M1
TH0000362,heads,H2
TH0000362,media,M2
TH0000363,heads,H1
TH0000363,media,M1
TH0000364,heads,H2
TH0000364,media,M1
TH0000365,heads,H1
TH0000365,media,M3
TH0000366,heads,H1
TH0000366,media,M2
TH0000367,heads,H1
TH0000367,media,M3
TH0000368,heads,H1
TH0000368,media,M2
TH0000369,heads,H3
TH0000369,media,M1
TH0000370,heads,H1
TH0000370,media,M1
TH0000371,heads,H2
TH0000371,media,M2
TH0000372,heads,H1
TH0000372,media,M3
TH0000373,heads,H1
TH0000373,media,M1
TH0000374,heads,H1
TH0000374,media,M3
TH0000375,heads,H1
TH0000375,media,M2
TH0000376,heads,H2
TH0000376,media,M1
TH0000377,heads,H2
TH0000377,media,M2
TH0000378,heads,H3
TH0000378,media,M2
TH0000379,heads,H1
TH0000379,media,M2
TH0000380,heads,H3
TH0000380,media,M2
TH0000381,heads,H3
TH0000381,media,M1
TH0000382,heads,H3
TH0000382,media,M2
TH0000383,heads,H1
TH0000383,media,M2
TH0000384,heads,H3
TH0000384,media,M3
TH0000385,heads,H1
TH0000385,media,M2
TH0000386,heads,H3
TH0000386,media,M3
TH0000387,heads,H3
TH0000387,media,M1
TH0000388,heads,H3
TH0000388,media,M2
TH0000389,heads,H1
TH0000389,media,M2
TH0000390,heads,H2
TH0000390,media,M2
TH0000391,heads,H3
TH0000391,media,M1
TH0000392,heads,H1
TH0000392,media,M1
TH0000393,heads,H3
TH0000393,media,M3
TH0000394,heads,H3
TH0000394,media,M1
TH0000395,heads,H1
TH0000395,media,M2
TH0000396,heads,H3
TH0000396,media,M3
TH0000397,heads,H2
TH0000397,media,M1
TH0000398,heads,H2
TH0000398,media,M1
TH0000399,heads,H3
TH0000399,media,M1
