time,serial,stage,station,slot,result,failure_code
2027-01-06 08:03:00,TH0000000,servo,S2,1,pass,
2027-01-06 09:06:00,TH0000000,final,F2,2,pass,
2027-01-06 08:33:48,TH0000001,servo,S2,3,pass,
2027-01-06 10:56:48,TH0000001,final,F2,1,pass,
2027-01-06 08:35:36,TH0000002,servo,S2,4,pass,
2027-01-06 10:19:36,TH0000002,final,F2,4,pass,
2027-01-06 07:58:24,TH0000003,servo,S2,1,pass,
2027-01-06 10:18:24,TH0000003,final,F1,2,pass,
2027-01-06 07:45:12,TH0000004,servo,S2,2,pass,
2027-01-06 08:49:12,TH0000004,final,F2,4,pass,
2027-01-06 08:19:00,TH0000005,servo,S2,3,pass,
2027-01-06 10:25:00,TH0000005,final,F2,1,pass,
2027-01-06 07:33:36,TH0000007,servo,S2,2,pass,
2027-01-06 09:24:36,TH0000007,final,F1,2,pass,
2027-01-06 08:38:24,TH0000008,servo,S2,3,pass,
2027-01-06 11:18:24,TH0000008,final,F1,4,pass,
2027-01-06 07:23:12,TH0000009,servo,S1,4,pass,
2027-01-06 09:25:12,TH0000009,final,F1,4,pass,
2027-01-06 08:34:00,TH0000010,servo,S2,4,pass,
2027-01-06 11:16:00,TH0000010,final,F1,1,pass,
2027-01-06 09:10:48,TH0000011,servo,S1,1,pass,
2027-01-06 10:44:48,TH0000011,final,F2,2,fail,MEDIA-DEFECT
2027-01-06 12:05:48,TH0000011,final,F1,3,fail,LINK-TIMEOUT
2027-01-06 14:12:48,TH0000011,,,,scrap,
2027-01-06 08:24:36,TH0000012,servo,S2,3,pass,
2027-01-06 09:18:24,TH0000013,servo,S1,3,pass,
2027-01-06 11:08:24,TH0000013,final,F2,1,pass,
2027-01-06 08:45:12,TH0000014,servo,S2,2,pass,
2027-01-06 10:58:12,TH0000014,final,F2,1,pass,
2027-01-06 07:54:00,TH0000015,servo,S2,2,pass,
2027-01-06 09:47:00,TH0000015,final,F2,3,pass,
2027-01-06 09:23:48,TH0000016,servo,S1,2,pass,
2027-01-06 10:48:48,TH0000016,final,F1,4,pass,
2027-01-06 08:33:36,TH0000017,servo,S2,2,pass,
2027-01-06 10:24:36,TH0000017,final,F2,3,pass,
2027-01-06 08:26:24,TH0000018,servo,S1,3,pass,
2027-01-06 10:34:24,TH0000018,final,F2,4,pass,
2027-01-06 08:08:12,TH0000019,servo,S2,2,pass,
2027-01-06 09:45:12,TH0000019,final,F2,3,pass,
2027-01-06 08:50:00,TH0000020,servo,S2,2,pass,
2027-01-06 09:59:00,TH0000020,final,F1,4,pass,
2027-01-06 07:46:48,TH0000021,servo,S2,4,pass,
2027-01-06 10:44:48,TH0000021,final,F2,3,pass,
2027-01-06 07:40:36,TH0000022,servo,S1,3,pass,
2027-01-06 08:01:24,TH0000023,servo,S2,4,pass,
2027-01-06 10:57:24,TH0000023,final,F1,4,pass,
2027-01-06 08:23:12,TH0000024,servo,S2,4,pass,
2027-01-06 10:03:12,TH0000024,final,F1,3,pass,
2027-01-06 07:59:00,TH0000025,servo,S2,4,pass,
2027-01-06 10:08:00,TH0000025,final,F2,3,pass,
2027-01-06 09:22:48,TH0000026,servo,S2,1,pass,
2027-01-06 11:01:48,TH0000026,final,F2,2,pass,
2027-01-06 08:30:36,TH0000027,servo,S2,2,pass,
2027-01-06 09:58:36,TH0000027,final,F1,2,pass,
2027-01-06 09:11:24,TH0000028,servo,S1,1,pass,
2027-01-06 11:15:24,TH0000028,final,F1,1,fail,READ-ERROR
2027-01-06 12:37:24,TH0000028,final,F2,2,fail,READ-ERROR
2027-01-06 13:55:24,TH0000028,final,,,rework,
2027-01-06 16:41:24,TH0000028,final,F2,1,pass,
2027-01-06 09:37:12,TH0000029,servo,S1,3,pass,
2027-01-06 11:15:12,TH0000029,final,F1,2,pass,
2027-01-06 09:33:00,TH0000030,servo,S1,3,pass,
2027-01-06 11:31:00,TH0000030,final,F2,4,pass,
2027-01-06 09:36:48,TH0000031,servo,S2,1,pass,
2027-01-06 12:04:48,TH0000031,final,F1,1,pass,
2027-01-06 08:47:36,TH0000032,servo,S2,3,pass,
2027-01-06 10:27:36,TH0000032,final,F2,1,pass,
2027-01-06 08:39:24,TH0000033,servo,S1,2,pass,
2027-01-06 10:22:24,TH0000033,final,F1,4,pass,
2027-01-06 08:07:12,TH0000034,servo,S2,2,pass,
2027-01-06 10:48:12,TH0000034,final,F2,2,pass,
2027-01-06 09:32:00,TH0000035,servo,S2,2,pass,
2027-01-06 12:26:00,TH0000035,final,F1,1,pass,
2027-01-06 08:31:48,TH0000036,servo,S2,4,pass,
2027-01-06 10:58:48,TH0000036,final,F1,4,pass,
2027-01-06 09:13:36,TH0000037,servo,S1,1,pass,
2027-01-06 10:30:36,TH0000037,final,F2,1,pass,
2027-01-06 09:50:24,TH0000038,servo,S1,4,pass,
2027-01-06 12:46:24,TH0000038,final,F2,4,pass,
2027-01-06 09:34:12,TH0000039,servo,S2,1,pass,
2027-01-06 11:48:12,TH0000039,final,F2,2,pass,
2027-01-06 08:48:00,TH0000040,servo,S1,2,pass,
2027-01-06 10:45:00,TH0000040,final,F2,3,pass,
2027-01-06 09:26:48,TH0000041,servo,S1,2,pass,
2027-01-06 10:41:48,TH0000041,final,F1,1,pass,
2027-01-06 09:19:36,TH0000042,servo,S1,1,fail,SERVO-SEEK
2027-01-06 11:23:36,TH0000042,servo,S2,4,fail,SERVO-SEEK
2027-01-06 14:00:36,TH0000042,servo,,,rework,
2027-01-06 15:56:36,TH0000042,servo,S1,1,pass,
2027-01-06 18:23:36,TH0000042,final,F2,3,pass,
2027-01-06 09:28:24,TH0000043,servo,S2,2,pass,
2027-01-06 11:44:24,TH0000043,final,F1,4,fail,READ-ERROR
2027-01-06 14:13:24,TH0000043,final,F2,3,fail,READ-ERROR
2027-01-06 16:32:24,TH0000043,,,,scrap,
2027-01-06 09:10:12,TH0000044,servo,S2,4,pass,
2027-01-06 11:45:12,TH0000044,final,F1,4,pass,
2027-01-06 09:53:00,TH0000045,servo,S1,4,pass,
2027-01-06 12:31:00,TH0000045,final,F2,3,pass,
2027-01-06 08:41:48,TH0000046,servo,S2,3,fail,SERVO-SEEK
2027-01-06 10:02:48,TH0000046,servo,S2,4,fail,SERVO-SEEK
2027-01-06 11:07:48,TH0000046,,,,scrap,
2027-01-06 08:32:36,TH0000047,servo,S1,3,pass,
2027-01-06 10:23:36,TH0000047,final,F1,1,fail,HEAD-AMPLITUDE
2027-01-06 11:49:36,TH0000047,final,F2,3,fail,HEAD-AMPLITUDE
2027-01-06 13:19:36,TH0000047,final,,,rework,
2027-01-06 16:05:36,TH0000047,final,F2,1,pass,
2027-01-06 09:04:24,TH0000048,servo,S1,2,pass,
2027-01-06 10:33:24,TH0000048,final,F2,3,pass,
2027-01-06 09:59:12,TH0000049,servo,S2,3,pass,
2027-01-06 11:39:12,TH0000049,final,F1,4,pass,
2027-01-06 10:21:00,TH0000050,servo,S2,2,pass,
2027-01-06 11:38:00,TH0000050,final,F2,4,pass,
2027-01-06 08:45:48,TH0000051,servo,S2,2,pass,
2027-01-06 10:35:48,TH0000051,final,F2,1,pass,
2027-01-06 10:16:36,TH0000052,servo,S1,1,pass,
2027-01-06 12:46:36,TH0000052,final,F1,4,pass,
2027-01-06 08:50:24,TH0000053,servo,S2,3,pass,
2027-01-06 10:19:24,TH0000053,final,F1,4,pass,
2027-01-06 10:21:12,TH0000054,servo,S1,2,pass,
2027-01-06 12:36:12,TH0000054,final,F2,3,pass,
2027-01-06 10:32:00,TH0000055,servo,S2,3,pass,
2027-01-06 13:09:00,TH0000055,final,F2,2,pass,
2027-01-06 09:52:48,TH0000056,servo,S2,1,pass,
2027-01-06 10:56:48,TH0000056,final,F2,3,pass,
2027-01-06 08:53:36,TH0000057,servo,S1,4,pass,
2027-01-06 11:41:36,TH0000057,final,F2,3,pass,
2027-01-06 10:06:24,TH0000058,servo,S2,3,pass,
2027-01-06 12:35:24,TH0000058,final,F1,3,fail,LINK-TIMEOUT
2027-01-06 14:43:24,TH0000058,final,F1,3,pass,
2027-01-06 10:21:12,TH0000059,servo,S1,3,pass,
2027-01-06 11:33:12,TH0000059,final,F1,3,fail,LINK-TIMEOUT
2027-01-06 14:22:12,TH0000059,final,F1,4,pass,
2027-01-06 09:00:00,TH0000060,servo,S2,3,pass,
2027-01-06 11:54:00,TH0000060,final,F2,4,pass,
2027-01-06 09:21:48,TH0000061,servo,S2,1,pass,
2027-01-06 11:54:48,TH0000061,final,F2,1,fail,HEAD-AMPLITUDE
2027-01-06 14:37:48,TH0000061,final,F1,3,fail,HEAD-AMPLITUDE
2027-01-06 17:03:48,TH0000061,,,,scrap,
2027-01-06 10:49:36,TH0000062,servo,S2,3,pass,
2027-01-06 13:33:36,TH0000062,final,F2,1,pass,
2027-01-06 10:28:24,TH0000063,servo,S1,3,pass,
2027-01-06 12:12:24,TH0000063,final,F1,4,pass,
2027-01-06 09:33:12,TH0000064,servo,S2,4,pass,
2027-01-06 10:52:12,TH0000064,final,F1,1,pass,
2027-01-06 09:32:00,TH0000065,servo,S1,4,pass,
2027-01-06 12:14:00,TH0000065,final,F2,1,pass,
2027-01-06 10:27:48,TH0000066,servo,S2,2,pass,
2027-01-06 12:43:48,TH0000066,final,F2,4,pass,
2027-01-06 10:40:24,TH0000068,servo,S1,2,pass,
2027-01-06 12:06:24,TH0000068,final,F1,3,pass,
2027-01-06 10:45:12,TH0000069,servo,S2,1,pass,
2027-01-06 12:47:12,TH0000069,final,F1,3,pass,
2027-01-06 10:00:00,TH0000070,servo,S2,2,pass,
2027-01-06 12:32:00,TH0000070,final,F1,4,pass,
2027-01-06 09:14:36,TH0000072,servo,S2,4,pass,
2027-01-06 10:52:36,TH0000072,final,F1,2,pass,
2027-01-06 10:50:24,TH0000073,servo,S2,3,pass,
2027-01-06 13:34:24,TH0000073,final,F2,4,pass,
2027-01-06 09:29:12,TH0000074,servo,S2,3,pass,
2027-01-06 11:23:12,TH0000074,final,F1,3,pass,
2027-01-06 11:14:00,TH0000075,servo,S2,3,pass,
2027-01-06 14:12:00,TH0000075,final,F1,1,pass,
2027-01-06 10:54:48,TH0000076,servo,S2,4,pass,
2027-01-06 12:12:48,TH0000076,final,F2,3,pass,
2027-01-06 10:10:36,TH0000077,servo,S2,3,pass,
2027-01-06 13:06:36,TH0000077,final,F2,4,pass,
2027-01-06 09:28:24,TH0000078,servo,S2,1,pass,
2027-01-06 12:07:24,TH0000078,final,F2,3,pass,
2027-01-06 10:16:12,TH0000079,servo,S1,1,pass,
2027-01-06 12:00:12,TH0000079,final,F1,4,pass,
2027-01-06 09:57:00,TH0000080,servo,S2,1,pass,
2027-01-06 12:23:00,TH0000080,final,F1,2,pass,
2027-01-06 11:20:48,TH0000081,servo,S2,4,pass,
2027-01-06 14:15:48,TH0000081,final,F2,2,pass,
2027-01-06 10:48:36,TH0000082,servo,S2,4,pass,
2027-01-06 12:01:36,TH0000082,final,F2,3,pass,
2027-01-06 10:38:24,TH0000083,servo,S2,1,pass,
2027-01-06 12:43:24,TH0000083,final,F1,2,pass,
2027-01-06 09:55:12,TH0000084,servo,S1,3,pass,
2027-01-06 11:47:12,TH0000084,final,F1,2,pass,
2027-01-06 10:36:00,TH0000085,servo,S2,2,pass,
2027-01-06 12:44:00,TH0000085,final,F1,4,pass,
2027-01-06 10:14:48,TH0000086,servo,S2,2,pass,
2027-01-06 11:42:48,TH0000086,final,F2,2,pass,
2027-01-06 10:04:36,TH0000087,servo,S1,1,pass,
2027-01-06 12:43:36,TH0000087,final,F2,4,pass,
2027-01-06 11:05:24,TH0000088,servo,S1,3,pass,
2027-01-06 12:47:24,TH0000088,final,F2,4,pass,
2027-01-06 10:24:12,TH0000089,servo,S2,1,pass,
2027-01-06 12:10:12,TH0000089,final,F2,3,pass,
2027-01-06 11:08:00,TH0000090,servo,S1,1,pass,
2027-01-06 11:00:48,TH0000091,servo,S2,2,pass,
2027-01-06 13:08:48,TH0000091,final,F2,4,pass,
2027-01-06 11:01:36,TH0000092,servo,S1,1,pass,
2027-01-06 12:33:36,TH0000092,final,F2,3,pass,
2027-01-06 11:17:24,TH0000093,servo,S1,4,pass,
2027-01-06 13:14:24,TH0000093,final,F2,1,pass,
2027-01-06 10:50:12,TH0000094,servo,S2,2,pass,
2027-01-06 13:38:12,TH0000094,final,F2,3,pass,
2027-01-06 10:28:00,TH0000095,servo,S1,3,pass,
2027-01-06 13:25:00,TH0000095,final,F1,1,pass,
2027-01-06 11:31:48,TH0000096,servo,S2,1,pass,
2027-01-06 13:48:48,TH0000096,final,F2,3,pass,
2027-01-06 11:37:36,TH0000097,servo,S2,1,pass,
2027-01-06 13:47:36,TH0000097,final,F2,3,fail,HEAD-AMPLITUDE
2027-01-06 16:31:36,TH0000097,final,F2,4,fail,HEAD-AMPLITUDE
2027-01-06 19:29:36,TH0000097,final,,,rework,
2027-01-06 20:43:36,TH0000097,final,F2,3,pass,
2027-01-06 11:20:24,TH0000098,servo,S2,3,pass,
2027-01-06 13:13:24,TH0000098,final,F1,4,pass,
2027-01-06 11:19:12,TH0000099,servo,S2,2,pass,
2027-01-06 13:28:12,TH0000099,final,F1,2,fail,HEAD-AMPLITUDE
2027-01-06 16:04:12,TH0000099,final,F2,3,fail,HEAD-AMPLITUDE
2027-01-06 18:18:12,TH0000099,final,,,rework,
2027-01-06 10:12:00,TH0000100,servo,S2,2,pass,
2027-01-06 12:11:00,TH0000100,final,F2,2,pass,
2027-01-06 10:57:48,TH0000101,servo,S1,4,pass,
2027-01-06 12:16:48,TH0000101,final,F2,3,pass,
2027-01-06 11:01:36,TH0000102,servo,S1,2,pass,
2027-01-06 13:08:36,TH0000102,final,F2,2,pass,
2027-01-06 10:05:24,TH0000103,servo,S1,4,fail,SERVO-SEEK
2027-01-06 13:01:24,TH0000103,servo,S1,4,fail,SERVO-SEEK
2027-01-06 14:23:24,TH0000103,,,,scrap,
2027-01-06 10:55:12,TH0000104,servo,S1,2,pass,
2027-01-06 13:24:12,TH0000104,final,F1,2,pass,
2027-01-06 10:59:00,TH0000105,servo,S1,2,pass,
2027-01-06 12:10:00,TH0000105,final,F1,4,pass,
2027-01-06 10:12:48,TH0000106,servo,S1,1,pass,
2027-01-06 11:29:48,TH0000106,final,F2,4,pass,
2027-01-06 11:22:36,TH0000107,servo,S2,4,pass,
2027-01-06 12:57:36,TH0000107,final,F2,2,pass,
2027-01-06 11:47:24,TH0000108,servo,S2,1,pass,
2027-01-06 13:46:24,TH0000108,final,F2,4,pass,
2027-01-06 11:58:12,TH0000109,servo,S2,1,pass,
2027-01-06 14:08:12,TH0000109,final,F2,2,pass,
2027-01-06 11:58:00,TH0000110,servo,S1,2,pass,
2027-01-06 14:13:00,TH0000110,final,F2,2,fail,HEAD-AMPLITUDE
2027-01-06 17:01:00,TH0000110,final,F1,2,fail,HEAD-AMPLITUDE
2027-01-06 18:37:00,TH0000110,,,,scrap,
2027-01-06 10:57:48,TH0000111,servo,S1,2,pass,
2027-01-06 12:35:48,TH0000111,final,F2,1,pass,
2027-01-06 11:57:36,TH0000112,servo,S1,3,pass,
2027-01-06 13:13:36,TH0000112,final,F1,3,fail,LINK-TIMEOUT
2027-01-06 16:02:36,TH0000112,final,F1,1,pass,
2027-01-06 12:19:24,TH0000113,servo,S2,1,pass,
2027-01-06 14:33:24,TH0000113,final,F2,2,pass,
2027-01-06 11:34:12,TH0000114,servo,S2,4,fail,SERVO-SEEK
2027-01-06 13:55:12,TH0000114,servo,S2,1,fail,SERVO-SEEK
2027-01-06 16:20:12,TH0000114,,,,scrap,
2027-01-06 11:18:00,TH0000115,servo,S2,4,pass,
2027-01-06 13:29:00,TH0000115,final,F1,2,pass,
2027-01-06 12:24:48,TH0000116,servo,S2,3,pass,
2027-01-06 15:10:48,TH0000116,final,F1,4,pass,
2027-01-06 11:36:36,TH0000117,servo,S2,4,pass,
2027-01-06 12:42:36,TH0000117,final,F2,1,pass,
2027-01-06 11:32:24,TH0000118,servo,S2,3,pass,
2027-01-06 14:13:24,TH0000118,final,F2,1,pass,
2027-01-06 12:33:12,TH0000119,servo,S2,4,pass,
2027-01-06 14:48:12,TH0000119,final,F2,1,pass,
2027-01-06 12:26:00,TH0000120,servo,S2,1,pass,
2027-01-06 14:32:00,TH0000120,final,F2,4,pass,
2027-01-06 12:32:48,TH0000121,servo,S1,1,pass,
2027-01-06 14:34:48,TH0000121,final,F1,3,pass,
2027-01-06 12:37:36,TH0000122,servo,S2,1,pass,
2027-01-06 14:28:36,TH0000122,final,F2,2,pass,
2027-01-06 11:58:24,TH0000123,servo,S2,3,pass,
2027-01-06 13:48:24,TH0000123,final,F1,3,pass,
2027-01-06 12:38:12,TH0000124,servo,S1,2,pass,
2027-01-06 14:14:12,TH0000124,final,F1,2,pass,
2027-01-06 12:17:00,TH0000125,servo,S1,3,pass,
2027-01-06 13:26:00,TH0000125,final,F2,2,pass,
2027-01-06 11:42:48,TH0000126,servo,S1,1,pass,
2027-01-06 13:22:48,TH0000126,final,F1,1,pass,
2027-01-06 12:43:36,TH0000127,servo,S2,2,pass,
2027-01-06 15:23:36,TH0000127,final,F1,3,fail,LINK-TIMEOUT
2027-01-06 18:21:36,TH0000127,final,F2,3,fail,HEAD-AMPLITUDE
2027-01-06 20:53:36,TH0000127,final,,,rework,
2027-01-06 22:55:36,TH0000127,final,F1,1,pass,
2027-01-06 11:57:24,TH0000128,servo,S2,1,pass,
2027-01-06 13:28:24,TH0000128,final,F2,2,pass,
2027-01-06 12:08:12,TH0000129,servo,S1,2,pass,
2027-01-06 14:10:12,TH0000129,final,F2,4,pass,
2027-01-06 12:39:00,TH0000130,servo,S2,4,pass,
2027-01-06 14:44:00,TH0000130,final,F2,4,pass,
2027-01-06 12:12:48,TH0000131,servo,S2,4,pass,
2027-01-06 13:45:48,TH0000131,final,F2,4,pass,
2027-01-06 11:26:36,TH0000132,servo,S2,3,fail,SERVO-SEEK
2027-01-06 14:24:36,TH0000132,servo,S1,4,fail,SERVO-SEEK
2027-01-06 16:44:36,TH0000132,,,,scrap,
2027-01-06 12:50:24,TH0000133,servo,S1,3,pass,
2027-01-06 11:40:12,TH0000134,servo,S2,3,pass,
2027-01-06 14:11:12,TH0000134,final,F1,2,pass,
2027-01-06 12:42:00,TH0000135,servo,S1,2,pass,
2027-01-06 15:04:00,TH0000135,final,F2,2,pass,
2027-01-06 11:41:48,TH0000136,servo,S2,3,pass,
2027-01-06 13:33:48,TH0000136,final,F2,1,pass,
2027-01-06 12:37:36,TH0000137,servo,S1,2,pass,
2027-01-06 15:29:36,TH0000137,final,F1,3,pass,
2027-01-06 12:34:24,TH0000138,servo,S2,2,pass,
2027-01-06 14:51:24,TH0000138,final,F2,4,pass,
2027-01-06 11:11:12,TH0000139,servo,S2,4,pass,
2027-01-06 14:02:12,TH0000139,final,F2,1,pass,
2027-01-06 11:59:00,TH0000140,servo,S2,4,pass,
2027-01-06 13:36:00,TH0000140,final,F1,2,pass,
2027-01-06 11:21:48,TH0000141,servo,S2,1,pass,
2027-01-06 13:32:48,TH0000141,final,F2,1,pass,
2027-01-06 11:38:36,TH0000142,servo,S2,2,pass,
2027-01-06 12:42:36,TH0000142,final,F1,4,pass,
2027-01-06 11:41:12,TH0000144,servo,S1,2,pass,
2027-01-06 12:59:12,TH0000144,final,F1,3,pass,
2027-01-06 11:28:00,TH0000145,servo,S2,3,pass,
2027-01-06 12:43:00,TH0000145,final,F1,2,pass,
2027-01-06 11:58:48,TH0000146,servo,S2,2,pass,
2027-01-06 13:39:48,TH0000146,final,F1,3,pass,
2027-01-06 11:35:36,TH0000147,servo,S2,4,pass,
2027-01-06 12:49:36,TH0000147,final,F2,2,pass,
2027-01-06 13:23:24,TH0000148,servo,S2,3,pass,
2027-01-06 15:03:24,TH0000148,final,F2,4,pass,
2027-01-06 12:06:12,TH0000149,servo,S2,2,pass,
2027-01-06 14:04:12,TH0000149,final,F1,2,pass,
2027-01-06 12:15:00,TH0000150,servo,S2,2,pass,
2027-01-06 13:34:00,TH0000150,final,F2,3,pass,
2027-01-06 11:39:48,TH0000151,servo,S1,3,pass,
2027-01-06 14:11:48,TH0000151,final,F1,1,pass,
2027-01-06 12:16:36,TH0000152,servo,S2,3,pass,
2027-01-06 15:09:36,TH0000152,final,F2,1,pass,
2027-01-06 12:16:24,TH0000153,servo,S1,3,pass,
2027-01-06 13:53:24,TH0000153,final,F1,2,pass,
2027-01-06 12:41:12,TH0000154,servo,S1,3,fail,SERVO-SEEK
2027-01-06 14:10:12,TH0000154,servo,S1,2,fail,SERVO-SEEK
2027-01-06 16:23:12,TH0000154,,,,scrap,
2027-01-06 12:53:00,TH0000155,servo,S2,4,pass,
2027-01-06 14:02:00,TH0000155,final,F2,2,pass,
2027-01-06 12:42:48,TH0000156,servo,S1,2,pass,
2027-01-06 13:53:48,TH0000156,final,F2,2,fail,HEAD-AMPLITUDE
2027-01-06 15:14:48,TH0000156,final,F2,3,fail,HEAD-AMPLITUDE
2027-01-06 18:01:48,TH0000156,final,,,rework,
2027-01-06 19:41:48,TH0000156,final,F1,2,pass,
2027-01-06 12:53:36,TH0000157,servo,S2,4,pass,
2027-01-06 15:06:36,TH0000157,final,F2,3,pass,
2027-01-06 13:08:24,TH0000158,servo,S2,1,pass,
2027-01-06 14:41:24,TH0000158,final,F1,3,fail,LINK-TIMEOUT
2027-01-06 16:34:24,TH0000158,final,F2,3,pass,
2027-01-06 12:41:12,TH0000159,servo,S1,4,pass,
2027-01-06 14:58:12,TH0000159,final,F2,4,pass,
2027-01-06 12:33:00,TH0000160,servo,S1,4,pass,
2027-01-06 14:34:00,TH0000160,final,F2,4,pass,
2027-01-06 11:53:48,TH0000161,servo,S2,1,pass,
2027-01-06 14:34:48,TH0000161,final,F2,3,pass,
2027-01-06 12:12:36,TH0000162,servo,S2,4,pass,
2027-01-06 14:40:36,TH0000162,final,F2,3,pass,
2027-01-06 12:17:24,TH0000163,servo,S2,3,pass,
2027-01-06 15:00:24,TH0000163,final,F1,3,pass,
2027-01-06 12:56:00,TH0000165,servo,S1,4,pass,
2027-01-06 15:39:00,TH0000165,final,F1,3,fail,LINK-TIMEOUT
2027-01-06 17:33:00,TH0000165,final,F2,2,pass,
2027-01-06 12:34:48,TH0000166,servo,S2,2,pass,
2027-01-06 15:05:48,TH0000166,final,F2,1,pass,
2027-01-06 13:44:36,TH0000167,servo,S2,4,pass,
2027-01-06 14:54:36,TH0000167,final,F1,1,pass,
2027-01-06 13:02:24,TH0000168,servo,S2,2,pass,
2027-01-06 15:17:24,TH0000168,final,F2,2,pass,
2027-01-06 12:27:12,TH0000169,servo,S1,3,pass,
2027-01-06 14:24:12,TH0000169,final,F1,2,fail,HEAD-AMPLITUDE
2027-01-06 17:17:12,TH0000169,final,F2,3,fail,HEAD-AMPLITUDE
2027-01-06 19:06:12,TH0000169,final,,,rework,
2027-01-06 21:05:12,TH0000169,final,F2,3,pass,
2027-01-06 13:10:00,TH0000170,servo,S2,4,pass,
2027-01-06 15:50:00,TH0000170,final,F1,2,fail,HEAD-AMPLITUDE
2027-01-06 18:13:00,TH0000170,final,F1,4,fail,HEAD-AMPLITUDE
2027-01-06 19:26:00,TH0000170,final,,,rework,
2027-01-06 21:13:00,TH0000170,final,F2,1,pass,
2027-01-06 13:38:48,TH0000171,servo,S2,4,pass,
2027-01-06 16:14:48,TH0000171,final,F2,4,pass,
2027-01-06 13:17:36,TH0000172,servo,S2,1,pass,
2027-01-06 14:57:36,TH0000172,final,F2,3,pass,
2027-01-06 12:32:24,TH0000173,servo,S2,2,pass,
2027-01-06 15:11:24,TH0000173,final,F1,1,pass,
2027-01-06 12:59:12,TH0000174,servo,S1,3,pass,
2027-01-06 15:48:12,TH0000174,final,F2,2,pass,
2027-01-06 12:16:00,TH0000175,servo,S2,2,pass,
2027-01-06 15:01:00,TH0000175,final,F2,2,pass,
2027-01-06 13:11:48,TH0000176,servo,S2,1,pass,
2027-01-06 14:25:48,TH0000176,final,F2,2,fail,READ-ERROR
2027-01-06 16:20:48,TH0000176,final,F1,3,fail,LINK-TIMEOUT
2027-01-06 19:11:48,TH0000176,,,,scrap,
2027-01-06 12:38:36,TH0000177,servo,S1,2,pass,
2027-01-06 14:34:36,TH0000177,final,F1,1,pass,
2027-01-06 13:36:24,TH0000178,servo,S2,3,pass,
2027-01-06 15:06:24,TH0000178,final,F1,2,pass,
2027-01-06 13:30:12,TH0000179,servo,S1,2,pass,
2027-01-06 15:05:12,TH0000179,final,F1,3,pass,
2027-01-06 14:17:00,TH0000180,servo,S1,4,pass,
2027-01-06 17:01:00,TH0000180,final,F1,3,fail,LINK-TIMEOUT
2027-01-06 19:45:00,TH0000180,final,F1,1,pass,
2027-01-06 12:43:48,TH0000181,servo,S2,3,pass,
2027-01-06 14:53:48,TH0000181,final,F2,4,pass,
2027-01-06 13:25:36,TH0000182,servo,S2,4,pass,
2027-01-06 16:09:36,TH0000182,final,F2,2,pass,
2027-01-06 14:19:24,TH0000183,servo,S2,2,pass,
2027-01-06 16:33:24,TH0000183,final,F2,4,pass,
2027-01-06 13:15:12,TH0000184,servo,S2,1,pass,
2027-01-06 14:34:12,TH0000184,final,F2,1,pass,
2027-01-06 13:34:00,TH0000185,servo,S2,1,pass,
2027-01-06 15:51:00,TH0000185,final,F2,1,pass,
2027-01-06 13:04:48,TH0000186,servo,S2,4,pass,
2027-01-06 14:12:48,TH0000186,final,F2,3,pass,
2027-01-06 13:21:36,TH0000187,servo,S1,1,pass,
2027-01-06 14:21:36,TH0000187,final,F1,1,pass,
2027-01-06 13:56:24,TH0000188,servo,S2,4,pass,
2027-01-06 16:21:24,TH0000188,final,F2,4,pass,
2027-01-06 14:36:12,TH0000189,servo,S2,3,pass,
2027-01-06 16:10:12,TH0000189,final,F2,4,pass,
2027-01-06 13:23:00,TH0000190,servo,S2,2,pass,
2027-01-06 15:43:00,TH0000190,final,F2,4,pass,
2027-01-06 13:16:48,TH0000191,servo,S1,3,fail,SERVO-SEEK
2027-01-06 14:33:48,TH0000191,servo,S2,3,fail,SERVO-SEEK
2027-01-06 15:50:48,TH0000191,,,,scrap,
2027-01-06 14:16:36,TH0000192,servo,S2,2,pass,
2027-01-06 15:52:36,TH0000192,final,F2,1,pass,
2027-01-06 13:01:24,TH0000193,servo,S1,4,pass,
2027-01-06 15:08:24,TH0000193,final,F2,1,pass,
2027-01-06 14:07:12,TH0000194,servo,S1,1,pass,
2027-01-06 15:27:12,TH0000194,final,F2,2,fail,HEAD-AMPLITUDE
2027-01-06 16:38:12,TH0000194,final,F1,2,fail,HEAD-AMPLITUDE
2027-01-06 19:32:12,TH0000194,final,,,rework,
2027-01-06 21:08:12,TH0000194,final,F2,3,pass,
2027-01-06 13:46:00,TH0000195,servo,S2,1,pass,
2027-01-06 14:54:00,TH0000195,final,F2,4,pass,
2027-01-06 14:40:48,TH0000196,servo,S2,4,pass,
2027-01-06 17:21:48,TH0000196,final,F2,2,pass,
2027-01-06 13:35:36,TH0000197,servo,S2,4,pass,
2027-01-06 16:02:36,TH0000197,final,F2,4,pass,
2027-01-06 14:38:24,TH0000198,servo,S2,2,fail,SERVO-SEEK
2027-01-06 17:18:24,TH0000198,servo,S2,1,fail,SERVO-SEEK
2027-01-06 19:16:24,TH0000198,servo,,,rework,
2027-01-06 20:45:24,TH0000198,servo,S1,2,pass,
2027-01-06 22:27:24,TH0000198,final,F2,4,pass,
2027-01-06 14:28:12,TH0000199,servo,S2,3,pass,
2027-01-06 16:21:12,TH0000199,final,F2,4,pass,
2027-01-06 13:07:00,TH0000200,servo,S2,2,pass,
2027-01-06 15:23:00,TH0000200,final,F1,2,pass,
2027-01-06 14:41:48,TH0000201,servo,S1,3,pass,
2027-01-06 17:14:48,TH0000201,final,F2,1,pass,
2027-01-06 14:45:36,TH0000202,servo,S2,2,pass,
2027-01-06 17:17:36,TH0000202,final,F2,1,pass,
2027-01-06 13:53:24,TH0000203,servo,S1,1,pass,
2027-01-06 16:19:24,TH0000203,final,F1,2,pass,
2027-01-06 13:15:12,TH0000204,servo,S2,1,pass,
2027-01-06 15:23:12,TH0000204,final,F2,3,pass,
2027-01-06 15:01:00,TH0000205,servo,S1,3,pass,
2027-01-06 16:40:00,TH0000205,final,F1,2,pass,
2027-01-06 13:42:48,TH0000206,servo,S1,4,pass,
2027-01-06 14:52:48,TH0000206,final,F1,2,pass,
2027-01-06 14:01:36,TH0000207,servo,S1,3,pass,
2027-01-06 16:42:36,TH0000207,final,F1,4,pass,
2027-01-06 13:57:24,TH0000208,servo,S2,4,pass,
2027-01-06 16:04:24,TH0000208,final,F1,1,pass,
2027-01-06 14:11:12,TH0000209,servo,S1,4,pass,
2027-01-06 15:44:12,TH0000209,final,F1,3,pass,
2027-01-06 13:28:48,TH0000211,servo,S1,2,pass,
2027-01-06 15:54:48,TH0000211,final,F1,2,pass,
2027-01-06 14:17:36,TH0000212,servo,S2,1,pass,
2027-01-06 13:40:24,TH0000213,servo,S1,2,pass,
2027-01-06 15:13:24,TH0000213,final,F2,1,pass,
2027-01-06 14:32:12,TH0000214,servo,S2,4,fail,SERVO-SEEK
2027-01-06 15:43:12,TH0000214,servo,S2,3,fail,SERVO-SEEK
2027-01-06 17:44:12,TH0000214,,,,scrap,
2027-01-06 15:15:00,TH0000215,servo,S1,1,pass,
2027-01-06 17:48:00,TH0000215,final,F2,1,pass,
2027-01-06 13:44:48,TH0000216,servo,S1,1,pass,
2027-01-06 15:22:48,TH0000216,final,F2,1,pass,
2027-01-06 13:54:36,TH0000217,servo,S1,3,pass,
2027-01-06 15:05:36,TH0000217,final,F1,2,pass,
2027-01-06 13:33:24,TH0000218,servo,S2,3,pass,
2027-01-06 15:33:24,TH0000218,final,F1,4,pass,
2027-01-06 13:42:12,TH0000219,servo,S2,2,pass,
2027-01-06 16:31:12,TH0000219,final,F2,3,pass,
2027-01-06 15:18:00,TH0000220,servo,S2,4,pass,
2027-01-06 18:09:00,TH0000220,final,F2,1,pass,
2027-01-06 13:44:48,TH0000221,servo,S2,4,pass,
2027-01-06 15:42:48,TH0000221,final,F1,2,pass,
2027-01-06 15:26:36,TH0000222,servo,S1,3,pass,
2027-01-06 17:21:36,TH0000222,final,F1,2,pass,
2027-01-06 13:44:24,TH0000223,servo,S2,4,pass,
2027-01-06 14:54:24,TH0000223,final,F2,3,pass,
2027-01-06 14:04:12,TH0000224,servo,S2,1,pass,
2027-01-06 16:52:12,TH0000224,final,F2,4,pass,
2027-01-06 13:47:00,TH0000225,servo,S1,1,pass,
2027-01-06 16:06:00,TH0000225,final,F1,4,pass,
2027-01-06 15:34:48,TH0000226,servo,S2,2,pass,
2027-01-06 17:30:48,TH0000226,final,F1,1,pass,
2027-01-06 13:53:36,TH0000227,servo,S2,4,pass,
2027-01-06 15:34:24,TH0000228,servo,S2,2,pass,
2027-01-06 17:51:24,TH0000228,final,F2,2,pass,
2027-01-06 14:35:12,TH0000229,servo,S2,4,pass,
2027-01-06 15:40:00,TH0000230,servo,S2,2,pass,
2027-01-06 18:15:00,TH0000230,final,F1,3,pass,
2027-01-06 15:05:48,TH0000231,servo,S2,4,pass,
2027-01-06 17:29:48,TH0000231,final,F1,3,fail,LINK-TIMEOUT
2027-01-06 20:07:48,TH0000231,final,F2,2,pass,
2027-01-06 14:25:36,TH0000232,servo,S2,1,pass,
2027-01-06 15:37:36,TH0000232,final,F1,1,pass,
2027-01-06 14:33:24,TH0000233,servo,S1,1,pass,
2027-01-06 15:47:24,TH0000233,final,F1,3,pass,
2027-01-06 14:11:12,TH0000234,servo,S2,3,pass,
2027-01-06 16:44:12,TH0000234,final,F2,4,pass,
2027-01-06 14:48:00,TH0000235,servo,S1,3,pass,
2027-01-06 17:20:00,TH0000235,final,F2,2,pass,
2027-01-06 15:42:48,TH0000236,servo,S2,2,pass,
2027-01-06 18:12:48,TH0000236,final,F2,4,pass,
2027-01-06 16:02:36,TH0000237,servo,S1,2,pass,
2027-01-06 17:45:36,TH0000237,final,F2,4,pass,
2027-01-06 14:30:24,TH0000238,servo,S1,4,pass,
2027-01-06 16:21:24,TH0000238,final,F1,4,fail,HEAD-AMPLITUDE
2027-01-06 18:32:24,TH0000238,final,F2,3,fail,HEAD-AMPLITUDE
2027-01-06 19:45:24,TH0000238,,,,scrap,
2027-01-06 15:37:12,TH0000239,servo,S2,2,pass,
2027-01-06 18:15:12,TH0000239,final,F2,1,pass,
2027-01-06 16:09:00,TH0000240,servo,S2,3,pass,
2027-01-06 18:36:00,TH0000240,final,F2,1,pass,
2027-01-06 16:02:48,TH0000241,servo,S2,1,pass,
2027-01-06 15:49:36,TH0000242,servo,S1,4,pass,
2027-01-06 17:10:36,TH0000242,final,F2,4,pass,
2027-01-06 15:56:24,TH0000243,servo,S2,1,pass,
2027-01-06 17:54:24,TH0000243,final,F2,2,pass,
2027-01-06 15:36:12,TH0000244,servo,S1,1,pass,
2027-01-06 18:10:12,TH0000244,final,F2,1,pass,
2027-01-06 14:53:00,TH0000245,servo,S2,1,pass,
2027-01-06 16:12:00,TH0000245,final,F1,4,pass,
2027-01-06 15:55:48,TH0000246,servo,S2,1,pass,
2027-01-06 18:42:48,TH0000246,final,F2,3,pass,
2027-01-06 15:09:36,TH0000247,servo,S2,2,pass,
2027-01-06 16:18:36,TH0000247,final,F1,3,pass,
2027-01-06 14:37:24,TH0000248,servo,S2,4,pass,
2027-01-06 16:35:24,TH0000248,final,F2,3,fail,MEDIA-DEFECT
2027-01-06 19:14:24,TH0000248,final,F1,3,fail,MEDIA-DEFECT
2027-01-06 21:18:24,TH0000248,,,,scrap,
2027-01-06 16:11:12,TH0000249,servo,S2,4,pass,
2027-01-06 18:30:12,TH0000249,final,F2,2,pass,
2027-01-06 15:15:00,TH0000250,servo,S1,4,pass,
2027-01-06 17:11:00,TH0000250,final,F2,4,pass,
2027-01-06 14:57:48,TH0000251,servo,S2,2,pass,
2027-01-06 15:57:48,TH0000251,final,F2,3,pass,
2027-01-06 14:45:36,TH0000252,servo,S1,3,pass,
2027-01-06 16:19:36,TH0000252,final,F2,2,pass,
2027-01-06 15:03:24,TH0000253,servo,S1,1,pass,
2027-01-06 17:50:24,TH0000253,final,F1,3,fail,LINK-TIMEOUT
2027-01-06 19:19:24,TH0000253,final,F1,3,pass,
2027-01-06 14:50:12,TH0000254,servo,S2,2,pass,
2027-01-06 16:42:12,TH0000254,final,F2,3,pass,
2027-01-06 16:17:00,TH0000255,servo,S2,3,pass,
2027-01-06 18:35:00,TH0000255,final,F2,2,fail,HEAD-AMPLITUDE
2027-01-06 21:06:00,TH0000255,final,F2,3,fail,HEAD-AMPLITUDE
2027-01-06 23:22:00,TH0000255,,,,scrap,
2027-01-06 15:34:48,TH0000256,servo,S2,3,pass,
2027-01-06 14:54:36,TH0000257,servo,S2,4,pass,
2027-01-06 17:05:36,TH0000257,final,F2,2,pass,
2027-01-06 15:01:24,TH0000258,servo,S2,4,pass,
2027-01-06 17:05:24,TH0000258,final,F1,3,fail,LINK-TIMEOUT
2027-01-06 18:25:24,TH0000258,final,F2,4,pass,
2027-01-06 15:35:12,TH0000259,servo,S1,3,pass,
2027-01-06 17:24:12,TH0000259,final,F2,2,pass,
2027-01-06 14:53:00,TH0000260,servo,S2,3,pass,
2027-01-06 15:54:00,TH0000260,final,F2,3,pass,
2027-01-06 14:53:48,TH0000261,servo,S1,1,pass,
2027-01-06 15:28:36,TH0000262,servo,S1,4,pass,
2027-01-06 17:37:36,TH0000262,final,F2,4,pass,
2027-01-06 15:35:24,TH0000263,servo,S1,2,pass,
2027-01-06 17:18:24,TH0000263,final,F1,1,pass,
2027-01-06 16:45:12,TH0000264,servo,S1,4,pass,
2027-01-06 17:45:12,TH0000264,final,F2,2,pass,
2027-01-06 16:25:00,TH0000265,servo,S2,4,pass,
2027-01-06 18:35:00,TH0000265,final,F2,3,fail,HEAD-AMPLITUDE
2027-01-06 20:45:00,TH0000265,final,F2,4,fail,HEAD-AMPLITUDE
2027-01-06 22:49:00,TH0000265,,,,scrap,
2027-01-06 15:07:48,TH0000266,servo,S2,2,pass,
2027-01-06 16:58:48,TH0000266,final,F2,1,pass,
2027-01-06 16:34:36,TH0000267,servo,S1,1,pass,
2027-01-06 18:52:36,TH0000267,final,F2,2,pass,
2027-01-06 16:06:24,TH0000268,servo,S2,2,pass,
2027-01-06 18:37:24,TH0000268,final,F2,3,pass,
2027-01-06 16:42:12,TH0000269,servo,S2,2,pass,
2027-01-06 18:09:12,TH0000269,final,F1,1,pass,
2027-01-06 16:23:00,TH0000270,servo,S2,1,pass,
2027-01-06 19:13:00,TH0000270,final,F2,1,pass,
2027-01-06 16:46:48,TH0000271,servo,S2,4,pass,
2027-01-06 18:19:48,TH0000271,final,F2,3,pass,
2027-01-06 15:16:36,TH0000272,servo,S1,4,pass,
2027-01-06 16:21:36,TH0000272,final,F2,3,fail,HEAD-AMPLITUDE
2027-01-06 19:01:36,TH0000272,final,F1,4,fail,HEAD-AMPLITUDE
2027-01-06 21:52:36,TH0000272,,,,scrap,
2027-01-06 16:45:24,TH0000273,servo,S2,2,pass,
2027-01-06 19:15:24,TH0000273,final,F1,2,pass,
2027-01-06 15:19:12,TH0000274,servo,S1,4,pass,
2027-01-06 16:36:12,TH0000274,final,F2,4,pass,
2027-01-06 16:03:00,TH0000275,servo,S2,2,pass,
2027-01-06 18:07:00,TH0000275,final,F1,1,pass,
2027-01-06 15:16:48,TH0000276,servo,S2,1,pass,
2027-01-06 18:15:48,TH0000276,final,F1,1,pass,
2027-01-06 15:52:36,TH0000277,servo,S1,4,pass,
2027-01-06 17:19:36,TH0000277,final,F1,4,fail,HEAD-AMPLITUDE
2027-01-06 19:36:36,TH0000277,final,F2,2,fail,HEAD-AMPLITUDE
2027-01-06 21:39:36,TH0000277,,,,scrap,
2027-01-06 15:28:24,TH0000278,servo,S1,3,pass,
2027-01-06 17:13:24,TH0000278,final,F2,3,pass,
2027-01-06 17:20:12,TH0000279,servo,S2,2,pass,
2027-01-06 19:16:12,TH0000279,final,F2,4,pass,
2027-01-06 17:02:00,TH0000280,servo,S1,1,pass,
2027-01-06 19:01:00,TH0000280,final,F2,2,pass,
2027-01-06 16:41:48,TH0000281,servo,S2,3,pass,
2027-01-06 17:52:48,TH0000281,final,F2,1,pass,
2027-01-06 16:30:36,TH0000282,servo,S2,3,pass,
2027-01-06 18:08:36,TH0000282,final,F2,1,pass,
2027-01-06 16:00:24,TH0000283,servo,S2,4,pass,
2027-01-06 18:59:24,TH0000283,final,F2,4,pass,
2027-01-06 17:29:12,TH0000284,servo,S2,1,pass,
2027-01-06 18:30:12,TH0000284,final,F2,2,pass,
2027-01-06 15:37:00,TH0000285,servo,S1,3,pass,
2027-01-06 16:55:00,TH0000285,final,F2,2,pass,
2027-01-06 17:03:48,TH0000286,servo,S1,1,pass,
2027-01-06 18:31:48,TH0000286,final,F1,4,pass,
2027-01-06 17:34:36,TH0000287,servo,S2,3,pass,
2027-01-06 20:30:36,TH0000287,final,F2,2,pass,
2027-01-06 16:57:24,TH0000288,servo,S1,1,pass,
2027-01-06 19:06:24,TH0000288,final,F1,4,pass,
2027-01-06 16:20:12,TH0000289,servo,S1,2,pass,
2027-01-06 17:44:12,TH0000289,final,F2,4,pass,
2027-01-06 15:43:00,TH0000290,servo,S2,3,pass,
2027-01-06 17:40:00,TH0000290,final,F1,1,pass,
2027-01-06 17:39:48,TH0000291,servo,S1,3,pass,
2027-01-06 19:55:48,TH0000291,final,F1,2,pass,
2027-01-06 17:16:36,TH0000292,servo,S2,1,pass,
2027-01-06 19:00:36,TH0000292,final,F1,4,pass,
2027-01-06 16:16:24,TH0000293,servo,S2,2,pass,
2027-01-06 18:55:24,TH0000293,final,F1,2,pass,
2027-01-06 17:05:12,TH0000294,servo,S2,1,pass,
2027-01-06 18:56:12,TH0000294,final,F1,2,pass,
2027-01-06 16:08:00,TH0000295,servo,S1,2,pass,
2027-01-06 18:47:00,TH0000295,final,F1,2,pass,
2027-01-06 17:21:48,TH0000296,servo,S1,2,pass,
2027-01-06 19:00:48,TH0000296,final,F2,4,pass,
2027-01-06 17:47:36,TH0000297,servo,S2,3,pass,
2027-01-06 18:53:36,TH0000297,final,F2,2,pass,
2027-01-06 16:12:24,TH0000298,servo,S1,2,pass,
2027-01-06 17:39:24,TH0000298,final,F1,3,fail,LINK-TIMEOUT
2027-01-06 20:38:24,TH0000298,final,F2,3,pass,
2027-01-06 16:53:12,TH0000299,servo,S2,1,pass,
2027-01-06 18:16:12,TH0000299,final,F2,1,pass,
2027-01-06 16:08:00,TH0000300,servo,S2,2,pass,
2027-01-06 18:22:00,TH0000300,final,F2,4,pass,
2027-01-06 17:55:48,TH0000301,servo,S1,2,pass,
2027-01-06 19:37:48,TH0000301,final,F1,4,pass,
2027-01-06 16:38:36,TH0000302,servo,S1,2,pass,
2027-01-06 19:02:36,TH0000302,final,F2,3,pass,
2027-01-06 17:17:24,TH0000303,servo,S1,4,pass,
2027-01-06 20:00:24,TH0000303,final,F2,1,pass,
2027-01-06 16:23:12,TH0000304,servo,S1,4,pass,
2027-01-06 19:18:12,TH0000304,final,F2,1,pass,
2027-01-06 16:11:00,TH0000305,servo,S1,2,pass,
2027-01-06 17:41:00,TH0000305,final,F2,4,pass,
2027-01-06 18:00:48,TH0000306,servo,S2,2,pass,
2027-01-06 19:42:48,TH0000306,final,F2,3,pass,
2027-01-06 17:22:36,TH0000307,servo,S2,1,pass,
2027-01-06 19:00:36,TH0000307,final,F2,3,pass,
2027-01-06 16:51:24,TH0000308,servo,S2,4,pass,
2027-01-06 18:45:24,TH0000308,final,F1,1,pass,
2027-01-06 16:54:00,TH0000310,servo,S2,3,pass,
2027-01-06 18:42:00,TH0000310,final,F1,4,pass,
2027-01-06 17:51:48,TH0000311,servo,S2,2,pass,
2027-01-06 19:39:48,TH0000311,final,F1,4,pass,
2027-01-06 16:55:36,TH0000312,servo,S1,3,pass,
2027-01-06 19:23:36,TH0000312,final,F2,1,pass,
2027-01-06 17:56:24,TH0000313,servo,S2,1,pass,
2027-01-06 19:14:24,TH0000313,final,F2,4,pass,
2027-01-06 17:48:12,TH0000314,servo,S1,4,pass,
2027-01-06 20:18:12,TH0000314,final,F1,1,pass,
2027-01-06 17:58:00,TH0000315,servo,S2,4,pass,
2027-01-06 20:11:00,TH0000315,final,F1,4,pass,
2027-01-06 18:19:48,TH0000316,servo,S2,3,pass,
2027-01-06 20:24:48,TH0000316,final,F2,2,fail,HEAD-AMPLITUDE
2027-01-06 21:43:48,TH0000316,final,F2,2,fail,HEAD-AMPLITUDE
2027-01-07 00:13:48,TH0000316,,,,scrap,
2027-01-06 16:47:36,TH0000317,servo,S2,2,pass,
2027-01-06 18:37:36,TH0000317,final,F2,2,pass,
2027-01-06 18:00:24,TH0000318,servo,S2,3,pass,
2027-01-06 20:06:24,TH0000318,final,F2,2,fail,HEAD-AMPLITUDE
2027-01-06 21:51:24,TH0000318,final,F2,1,fail,HEAD-AMPLITUDE
2027-01-06 23:30:24,TH0000318,final,,,rework,
2027-01-07 01:41:24,TH0000318,final,F2,1,pass,
2027-01-06 17:39:12,TH0000319,servo,S2,3,pass,
2027-01-06 18:55:12,TH0000319,final,F1,2,pass,
2027-01-06 16:39:00,TH0000320,servo,S1,3,pass,
2027-01-06 18:48:00,TH0000320,final,F1,4,pass,
2027-01-06 18:28:48,TH0000321,servo,S1,1,pass,
2027-01-06 20:13:48,TH0000321,final,F2,2,fail,HEAD-AMPLITUDE
2027-01-06 21:37:48,TH0000321,final,F2,3,fail,HEAD-AMPLITUDE
2027-01-06 22:53:48,TH0000321,final,,,rework,
2027-01-07 01:03:48,TH0000321,final,F2,1,pass,
2027-01-06 18:35:36,TH0000322,servo,S2,2,pass,
2027-01-06 20:33:36,TH0000322,final,F1,1,pass,
2027-01-06 17:58:24,TH0000323,servo,S2,2,pass,
2027-01-06 19:06:24,TH0000323,final,F2,3,pass,
2027-01-06 17:49:12,TH0000324,servo,S2,3,pass,
2027-01-06 18:49:12,TH0000324,final,F1,2,pass,
2027-01-06 18:13:00,TH0000325,servo,S1,2,pass,
2027-01-06 21:08:00,TH0000325,final,F1,1,pass,
2027-01-06 17:46:48,TH0000326,servo,S2,4,pass,
2027-01-06 20:45:48,TH0000326,final,F2,1,fail,HEAD-AMPLITUDE
2027-01-06 22:12:48,TH0000326,final,F1,4,fail,HEAD-AMPLITUDE
2027-01-07 00:01:48,TH0000326,,,,scrap,
2027-01-06 17:24:36,TH0000327,servo,S1,2,pass,
2027-01-06 19:40:36,TH0000327,final,F2,3,pass,
2027-01-06 16:59:24,TH0000328,servo,S2,1,pass,
2027-01-06 19:09:24,TH0000328,final,F1,2,fail,MEDIA-DEFECT
2027-01-06 20:52:24,TH0000328,final,F1,4,fail,MEDIA-DEFECT
2027-01-06 23:16:24,TH0000328,final,,,rework,
2027-01-07 01:08:24,TH0000328,final,F1,2,pass,
2027-01-06 16:53:12,TH0000329,servo,S2,1,pass,
2027-01-06 19:44:12,TH0000329,final,F2,2,pass,
2027-01-06 18:18:00,TH0000330,servo,S2,3,pass,
2027-01-06 19:21:00,TH0000330,final,F2,3,pass,
2027-01-06 17:27:48,TH0000331,servo,S1,2,pass,
2027-01-06 18:36:48,TH0000331,final,F2,4,pass,
2027-01-06 18:35:36,TH0000332,servo,S1,2,pass,
2027-01-06 21:19:36,TH0000332,final,F2,1,fail,READ-ERROR
2027-01-06 22:31:36,TH0000332,final,F2,2,pass,
2027-01-06 18:57:24,TH0000333,servo,S2,2,pass,
2027-01-06 21:35:24,TH0000333,final,F1,3,pass,
2027-01-06 18:02:12,TH0000334,servo,S1,4,pass,
2027-01-06 18:54:00,TH0000335,servo,S1,4,pass,
2027-01-06 20:49:00,TH0000335,final,F1,2,pass,
2027-01-06 17:35:48,TH0000336,servo,S1,1,pass,
2027-01-06 19:02:48,TH0000336,final,F1,1,pass,
2027-01-06 17:53:36,TH0000337,servo,S2,4,pass,
2027-01-06 20:33:36,TH0000337,final,F1,1,pass,
2027-01-06 18:39:24,TH0000338,servo,S1,2,pass,
2027-01-06 21:05:24,TH0000338,final,F2,2,pass,
2027-01-06 17:54:12,TH0000339,servo,S1,1,pass,
2027-01-06 20:41:12,TH0000339,final,F2,4,pass,
2027-01-06 17:33:00,TH0000340,servo,S2,2,pass,
2027-01-06 18:43:00,TH0000340,final,F2,3,pass,
2027-01-06 18:42:48,TH0000341,servo,S2,3,pass,
2027-01-06 19:56:48,TH0000341,final,F2,1,pass,
2027-01-06 17:21:36,TH0000342,servo,S2,3,pass,
2027-01-06 18:26:36,TH0000342,final,F2,2,pass,
2027-01-06 18:10:24,TH0000343,servo,S1,2,pass,
2027-01-06 19:45:24,TH0000343,final,F1,3,fail,LINK-TIMEOUT
2027-01-06 22:30:24,TH0000343,final,F1,4,pass,
2027-01-06 18:18:12,TH0000344,servo,S2,1,pass,
2027-01-06 20:46:12,TH0000344,final,F2,1,pass,
2027-01-06 17:24:00,TH0000345,servo,S2,4,pass,
2027-01-06 19:28:00,TH0000345,final,F2,3,pass,
2027-01-06 18:57:48,TH0000346,servo,S1,3,pass,
2027-01-06 21:03:48,TH0000346,final,F2,4,pass,
2027-01-06 18:15:36,TH0000347,servo,S1,4,pass,
2027-01-06 19:17:36,TH0000347,final,F2,1,pass,
2027-01-06 18:27:24,TH0000348,servo,S2,3,pass,
2027-01-06 19:32:24,TH0000348,final,F2,2,pass,
2027-01-06 19:00:12,TH0000349,servo,S2,3,pass,
2027-01-06 20:47:12,TH0000349,final,F2,4,pass,
2027-01-06 18:02:00,TH0000350,servo,S1,4,pass,
2027-01-06 20:45:00,TH0000350,final,F2,1,pass,
2027-01-06 19:23:48,TH0000351,servo,S2,2,pass,
2027-01-06 21:43:48,TH0000351,final,F2,2,pass,
2027-01-06 17:43:36,TH0000352,servo,S2,3,pass,
2027-01-06 19:15:36,TH0000352,final,F1,4,pass,
2027-01-06 17:49:24,TH0000353,servo,S2,1,pass,
2027-01-06 20:36:24,TH0000353,final,F2,2,pass,
2027-01-06 18:39:12,TH0000354,servo,S2,3,pass,
2027-01-06 20:16:12,TH0000354,final,F2,3,pass,
2027-01-06 19:24:00,TH0000355,servo,S2,3,pass,
2027-01-06 20:50:00,TH0000355,final,F2,1,pass,
2027-01-06 18:13:48,TH0000356,servo,S2,1,pass,
2027-01-06 19:48:48,TH0000356,final,F2,4,pass,
2027-01-06 19:36:36,TH0000357,servo,S2,1,pass,
2027-01-06 20:57:36,TH0000357,final,F2,2,pass,
2027-01-06 19:01:24,TH0000358,servo,S1,1,pass,
2027-01-06 20:55:24,TH0000358,final,F2,4,pass,
2027-01-06 18:55:12,TH0000359,servo,S2,4,pass,
2027-01-06 20:29:12,TH0000359,final,F2,2,pass,
2027-01-06 19:04:00,TH0000360,servo,S1,4,pass,
2027-01-06 20:15:00,TH0000360,final,F1,4,pass,
2027-01-06 18:07:48,TH0000361,servo,S2,2,pass,
2027-01-06 19:22:48,TH0000361,final,F2,3,fail,MEDIA-DEFECT
2027-01-06 21:15:48,TH0000361,final,F2,3,fail,MEDIA-DEFECT
2027-01-06 22:24:48,TH0000361,final,,,rework,
2027-01-07 00:19:48,TH0000361,final,F2,3,pass,
2027-01-06 18:40:36,TH0000362,servo,S2,4,pass,
2027-01-06 19:45:36,TH0000362,final,F1,3,pass,
2027-01-06 18:13:24,TH0000363,servo,S2,1,pass,
2027-01-06 20:39:24,TH0000363,final,F2,4,pass,
2027-01-06 18:35:12,TH0000364,servo,S2,4,pass,
2027-01-06 20:50:12,TH0000364,final,F1,2,pass,
2027-01-06 18:59:00,TH0000365,servo,S1,2,pass,
2027-01-06 21:06:00,TH0000365,final,F2,4,pass,
2027-01-06 19:36:48,TH0000366,servo,S2,1,pass,
2027-01-06 21:08:48,TH0000366,final,F1,4,pass,
2027-01-06 19:54:36,TH0000367,servo,S2,3,pass,
2027-01-06 21:40:36,TH0000367,final,F1,3,fail,LINK-TIMEOUT
2027-01-06 22:43:36,TH0000367,final,F2,4,pass,
2027-01-06 18:46:24,TH0000368,servo,S1,1,pass,
2027-01-06 20:44:24,TH0000368,final,F2,1,pass,
2027-01-06 18:27:12,TH0000369,servo,S2,3,pass,
2027-01-06 21:12:12,TH0000369,final,F2,4,pass,
2027-01-06 18:15:00,TH0000370,servo,S2,3,pass,
2027-01-06 19:38:00,TH0000370,final,F2,3,pass,
2027-01-06 18:36:48,TH0000371,servo,S2,3,pass,
2027-01-06 19:55:48,TH0000371,final,F2,4,fail,MEDIA-DEFECT
2027-01-06 22:47:48,TH0000371,final,F2,1,fail,MEDIA-DEFECT
2027-01-07 00:19:48,TH0000371,,,,scrap,
2027-01-06 18:45:36,TH0000372,servo,S1,4,pass,
2027-01-06 21:02:36,TH0000372,final,F1,1,pass,
2027-01-06 19:07:24,TH0000373,servo,S2,2,pass,
2027-01-06 21:21:24,TH0000373,final,F2,3,pass,
2027-01-06 18:27:12,TH0000374,servo,S1,2,pass,
2027-01-06 21:26:12,TH0000374,final,F2,1,pass,
2027-01-06 20:12:00,TH0000375,servo,S1,1,pass,
2027-01-06 21:15:00,TH0000375,final,F2,2,pass,
2027-01-06 19:31:48,TH0000376,servo,S2,3,pass,
2027-01-06 20:55:48,TH0000376,final,F2,3,pass,
2027-01-06 18:47:36,TH0000377,servo,S1,2,pass,
2027-01-06 20:02:36,TH0000377,final,F2,1,fail,HEAD-AMPLITUDE
2027-01-06 22:13:36,TH0000377,final,F1,2,fail,HEAD-AMPLITUDE
2027-01-07 01:06:36,TH0000377,,,,scrap,
2027-01-06 18:47:24,TH0000378,servo,S1,4,pass,
2027-01-06 20:42:24,TH0000378,final,F1,1,pass,
2027-01-06 19:39:12,TH0000379,servo,S2,3,pass,
2027-01-06 22:32:12,TH0000379,final,F2,4,pass,
2027-01-06 19:39:00,TH0000380,servo,S2,2,pass,
2027-01-06 21:04:00,TH0000380,final,F2,3,pass,
2027-01-06 19:45:48,TH0000381,servo,S2,1,pass,
2027-01-06 20:52:48,TH0000381,final,F2,3,pass,
2027-01-06 18:59:36,TH0000382,servo,S1,3,pass,
2027-01-06 20:24:36,TH0000382,final,F2,2,pass,
2027-01-06 18:32:24,TH0000383,servo,S1,4,pass,
2027-01-06 19:43:24,TH0000383,final,F2,2,pass,
2027-01-06 19:19:12,TH0000384,servo,S2,4,pass,
2027-01-06 21:07:12,TH0000384,final,F1,3,fail,LINK-TIMEOUT
2027-01-06 22:40:12,TH0000384,final,F2,2,pass,
2027-01-06 18:43:00,TH0000385,servo,S1,4,pass,
2027-01-06 21:01:00,TH0000385,final,F1,3,pass,
2027-01-06 19:04:48,TH0000386,servo,S2,3,pass,
2027-01-06 21:23:48,TH0000386,final,F1,4,pass,
2027-01-06 18:49:36,TH0000387,servo,S2,2,pass,
2027-01-06 21:25:36,TH0000387,final,F2,3,pass,
2027-01-06 20:36:24,TH0000388,servo,S1,3,pass,
2027-01-06 22:23:24,TH0000388,final,F2,2,pass,
2027-01-06 18:49:12,TH0000389,servo,S2,3,pass,
2027-01-06 20:56:12,TH0000389,final,F2,1,pass,
2027-01-06 19:38:00,TH0000390,servo,S2,3,pass,
2027-01-06 21:06:00,TH0000390,final,F1,1,fail,HEAD-AMPLITUDE
2027-01-06 23:02:00,TH0000390,final,F1,2,fail,HEAD-AMPLITUDE
2027-01-07 01:48:00,TH0000390,,,,scrap,
2027-01-06 20:07:48,TH0000391,servo,S2,3,pass,
2027-01-06 22:05:48,TH0000391,final,F2,3,pass,
2027-01-06 19:39:36,TH0000392,servo,S2,2,pass,
2027-01-06 21:29:36,TH0000392,final,F2,3,pass,
2027-01-06 19:39:24,TH0000393,servo,S2,1,pass,
2027-01-06 21:51:24,TH0000393,final,F1,3,pass,
2027-01-06 20:42:12,TH0000394,servo,S1,2,pass,
2027-01-06 21:48:12,TH0000394,final,F2,1,pass,
2027-01-06 18:52:00,TH0000395,servo,S2,3,pass,
2027-01-06 21:41:00,TH0000395,final,F1,1,pass,
2027-01-06 19:21:48,TH0000396,servo,S2,1,pass,
2027-01-06 21:57:48,TH0000396,final,F1,1,pass,
2027-01-06 20:11:36,TH0000397,servo,S2,1,pass,
2027-01-06 23:07:36,TH0000397,final,F2,4,pass,
2027-01-06 20:08:24,TH0000398,servo,S2,2,pass,
2027-01-06 22:55:24,TH0000398,final,F2,1,fail,HEAD-AMPLITUDE
2027-01-07 01:05:24,TH0000398,final,F2,4,fail,HEAD-AMPLITUDE
2027-01-07 03:09:24,TH0000398,final,,,rework,
2027-01-07 04:28:24,TH0000398,final,F2,4,pass,
2027-01-06 19:16:12,TH0000399,servo,S2,4,pass,
2027-01-06 21:56:12,TH0000399,final,F2,4,pass,
