1970-01-01T00:00:00Z [    0.000000] kernel: Linux version 6.6.31
1970-01-01T00:00:06Z [    6.210044] dhcpcd[301]: eth0: leased 192.0.2.17
2026-12-28T08:00:19Z [   19.000310] ntpd[340]: step time server
2026-12-30T21:14:02Z [220442.000412] systemd-logind[290]: System is rebooting.
1970-01-01T00:00:00Z [    0.000000] kernel: Linux version 6.6.31
1970-01-01T00:00:08Z [    8.402119] kernel: Kernel panic - not syncing: hung task 212
1970-01-01T00:00:00Z [    0.000000] kernel: Linux version 6.6.31
1970-01-01T00:00:08Z [    8.377530] kernel: Kernel panic - not syncing: hung task 209
1970-01-01T00:00:00Z [    0.000000] kernel: Linux version 6.6.31
1970-01-01T00:00:06Z [    6.198002] dhcpcd[298]: eth0: leased 192.0.2.17
2026-12-30T21:16:31Z [   21.000127] ntpd[337]: step time server
