1970-01-01T00:00:06Z [    6.198002] dhcpcd[298]: eth0: leased 192.0.2.17
2026-12-30T21:16:31Z [   21.000127] ntpd[337]: step time server
2026-12-31T02:40:10Z [19440.000950] sensor[412]: battery at 3%
2019-02-14T10:12:01Z [    0.000000] kernel: Linux version 6.6.31
2019-02-14T10:12:41Z [   40.551873] dhcpcd[303]: eth0: no carrier
