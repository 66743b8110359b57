2026-01-01  8 km
2026-01-03  7 km
2026-01-05  7 km
2026-01-07  7 km
2026-01-09  8 km
2026-01-12  8 km
2026-01-14  7 km
2026-01-17  6 km
2026-01-19  7 km
2026-01-22  8 km
2026-01-25  6 km
2026-01-27  6 km
2026-01-30  6 km
2026-02-02  6 km
2026-02-05  7 km
2026-02-09  7 km
2026-02-12  7 km
2026-02-15  7 km
2026-02-19  6 km
2026-02-23  6 km
2026-02-27  7 km
2026-03-03  6 km
2026-03-07  6 km
2026-03-12  6 km
2026-03-16  6 km
2026-03-21  5 km
2026-03-26  6 km
2026-03-30  6 km
2026-04-05  6 km
2026-04-10  6 km
2026-04-15  6 km
2026-04-21  4 km
2026-04-26  5 km
2026-05-02  5 km
2026-05-09  4 km
2026-05-15  5 km
2026-05-21  5 km
2026-05-28  5 km
2026-06-05  5 km
2026-06-12  5 km
2026-06-20  4 km
2026-06-27  5 km
2026-07-06  4 km
2026-07-15  3 km
2026-07-23  4 km
2026-08-01  4 km
2026-08-11  3 km
2026-08-20  4 km
2026-08-31  2 km
2026-09-11  4 km
2026-09-21  3 km
2026-10-02  3 km
2026-10-14  2 km
2026-10-26  4 km
2026-11-07  2 km
2026-11-20  3 km
