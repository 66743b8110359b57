Mon 2026-03-02
Tue 2026-03-03
Fri 2026-03-06
Mon 2026-03-09
Tue 2026-03-10
Fri 2026-03-13
Mon 2026-03-16
Tue 2026-03-17
Fri 2026-03-20
Mon 2026-03-23
Tue 2026-03-24
Fri 2026-03-27
Mon 2026-03-30
Tue 2026-03-31
Fri 2026-04-03
Mon 2026-04-06
Tue 2026-04-07
Fri 2026-04-10
Mon 2026-04-13
Tue 2026-04-14
Fri 2026-04-17
Mon 2026-04-20
Tue 2026-04-21
Fri 2026-04-24
Mon 2026-04-27
Tue 2026-04-28
Fri 2026-05-01
Mon 2026-05-04
Tue 2026-05-05
Fri 2026-05-08
Mon 2026-05-11
Tue 2026-05-12
Fri 2026-05-15
Mon 2026-05-18
Tue 2026-05-19
Fri 2026-05-22
Mon 2026-05-25
Tue 2026-05-26
Fri 2026-05-29
Mon 2026-06-01
Tue 2026-06-02
Fri 2026-06-05
Mon 2026-06-08
Tue 2026-06-09
Fri 2026-06-12
Mon 2026-06-15
Tue 2026-06-16
Fri 2026-06-19
Mon 2026-06-22
Tue 2026-06-23
Fri 2026-06-26
Mon 2026-06-29
Tue 2026-06-30
Fri 2026-07-03
Mon 2026-07-06
Tue 2026-07-07
Fri 2026-07-10
Mon 2026-07-13
Tue 2026-07-14
Fri 2026-07-17
Mon 2026-07-20
Tue 2026-07-21
Fri 2026-07-24
Mon 2026-07-27
Tue 2026-07-28
Fri 2026-07-31
Mon 2026-08-03
Tue 2026-08-04
Fri 2026-08-07
Mon 2026-08-10
Tue 2026-08-11
Fri 2026-08-14
Mon 2026-08-17
Tue 2026-08-18
Fri 2026-08-21
Mon 2026-08-24
Tue 2026-08-25
Fri 2026-08-28
Mon 2026-08-31
Tue 2026-09-01
Fri 2026-09-04
Mon 2026-09-07
Tue 2026-09-08
Fri 2026-09-11
Mon 2026-09-14
Tue 2026-09-15
Fri 2026-09-18
Mon 2026-09-21
Tue 2026-09-22
Fri 2026-09-25
