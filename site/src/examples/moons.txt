2017-01-12 11:34
2017-02-11 00:33
2017-03-12 14:54
2017-04-11 06:09
2017-05-10 21:43
2017-06-09 13:10
2017-07-09 04:07
2017-08-07 18:11
2017-09-06 07:03
2017-10-05 18:40
2017-11-04 05:22
2017-12-03 15:47
2018-01-02 02:24
2018-01-31 13:27
2018-03-02 00:52
2018-03-31 12:38
2018-04-30 00:59
2018-05-29 14:20
2018-06-28 04:54
2018-07-27 20:21
2018-08-26 11:56
2018-09-25 02:52
2018-10-24 16:45
2018-11-23 05:39
2018-12-22 17:48
2019-01-21 05:16
2019-02-19 15:53
2019-03-21 01:43
2019-04-19 11:12
2019-05-18 21:11
2019-06-17 08:31
2019-07-16 21:39
2019-08-15 12:30
2019-09-14 04:34
2019-10-13 21:09
2019-11-12 13:35
2019-12-12 05:13
2020-01-10 19:21
2020-02-09 07:33
2020-03-09 17:47
2020-04-08 02:35
2020-05-07 10:45
2020-06-05 19:12
2020-07-05 04:45
2020-08-03 15:59
2020-09-02 05:22
2020-10-01 21:06
2020-10-31 14:50
2020-11-30 09:30
2020-12-30 03:29
2021-01-28 19:16
2021-02-27 08:17
2021-03-28 18:48
2021-04-27 03:31
2021-05-26 11:14
2021-06-24 18:40
2021-07-24 02:37
2021-08-22 12:02
2021-09-20 23:54
2021-10-20 14:57
2021-11-19 08:58
2021-12-19 04:36
2022-01-17 23:49
2022-02-16 16:58
2022-03-18 07:18
2022-04-16 18:55
2022-05-16 04:14
2022-06-14 11:51
2022-07-13 18:37
2022-08-12 01:35
2022-09-10 09:58
2022-10-09 20:54
2022-11-08 11:02
2022-12-08 04:09
2023-01-06 23:09
2023-02-05 18:29
2023-03-07 12:41
2023-04-06 04:35
2023-05-05 17:35
2023-06-04 03:42
2023-07-03 11:39
2023-08-01 18:32
2023-08-31 01:35
2023-09-29 09:57
2023-10-28 20:24
2023-11-27 09:16
2023-12-27 00:33
2024-01-25 17:54
2024-02-24 12:30
2024-03-25 07:00
2024-04-23 23:49
2024-05-23 13:53
2024-06-22 01:08
2024-07-21 10:17
2024-08-19 18:26
2024-09-18 02:35
2024-10-17 11:27
2024-11-15 21:29
2024-12-15 09:02
2025-01-13 22:27
2025-02-12 13:54
2025-03-14 06:55
2025-04-13 00:23
2025-05-12 16:56
2025-06-11 07:44
2025-07-10 20:36
2025-08-09 07:55
2025-09-07 18:08
2025-10-07 03:47
2025-11-05 13:19
2025-12-04 23:14
2026-01-03 10:03
2026-02-01 22:10
2026-03-03 11:39
2026-04-02 02:13
2026-05-01 17:24
2026-05-31 08:46
2026-06-29 23:57
2026-07-29 14:35
2026-08-28 04:18
2026-09-26 16:48
2026-10-26 04:11
2026-11-24 14:53
2026-12-24 01:28
