2027-01-08 03:00:01,004 INFO bank: Settled R-90
2027-01-08 03:00:02,120 INFO bank: Sending wire W-17 for 250.00 to Ann Lee
2027-01-08 03:00:32,125 WARNING urllib3.connectionpool: Connection pool is full
2027-01-08 03:00:32,131 ERROR bank: Gateway timed out on attempt 1: no reply in 30 s
