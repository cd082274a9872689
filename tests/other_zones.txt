<+0330>-3:30<+0430>,J79/24,J263/24 1805574600 2027-03-21 01:00:00 +0430 isdst=1 gmtoff=16200
<+0330>-3:30<+0430>,J79/24,J263/24 1821468600 2027-09-20 23:00:00 +0330 isdst=0 gmtoff=12600
<+0330>-3:30<+0430>,J79/24,J263/24 1837197000 2028-03-21 01:00:00 +0430 isdst=1 gmtoff=16200
<+0330>-3:30<+0430>,J79/24,J263/24 1853091000 2028-09-20 23:00:00 +0330 isdst=0 gmtoff=12600
AAA5BBB,J59,J300 1803798000 2027-02-28 03:00:00 BBB isdst=1 gmtoff=-14400
AAA5BBB,J59,J300 1824616800 2027-10-27 01:00:00 AAA isdst=0 gmtoff=-18000
AAA5BBB,J59,J300 1835334000 2028-02-28 03:00:00 BBB isdst=1 gmtoff=-14400
AAA5BBB,J59,J300 1856239200 2028-10-27 01:00:00 AAA isdst=0 gmtoff=-18000
AAA5BBB,J60,J300 1803884400 2027-03-01 03:00:00 BBB isdst=1 gmtoff=-14400
AAA5BBB,J60,J300 1824616800 2027-10-27 01:00:00 AAA isdst=0 gmtoff=-18000
AAA5BBB,J60,J300 1835506800 2028-03-01 03:00:00 BBB isdst=1 gmtoff=-14400
AAA5BBB,J60,J300 1856239200 2028-10-27 01:00:00 AAA isdst=0 gmtoff=-18000
AAA5BBB,58,299 1803798000 2027-02-28 03:00:00 BBB isdst=1 gmtoff=-14400
AAA5BBB,58,299 1824616800 2027-10-27 01:00:00 AAA isdst=0 gmtoff=-18000
AAA5BBB,58,299 1835334000 2028-02-28 03:00:00 BBB isdst=1 gmtoff=-14400
AAA5BBB,58,299 1856152800 2028-10-26 01:00:00 AAA isdst=0 gmtoff=-18000
AAA5BBB,59,299 1803884400 2027-03-01 03:00:00 BBB isdst=1 gmtoff=-14400
AAA5BBB,59,299 1824616800 2027-10-27 01:00:00 AAA isdst=0 gmtoff=-18000
AAA5BBB,59,299 1835420400 2028-02-29 03:00:00 BBB isdst=1 gmtoff=-14400
AAA5BBB,59,299 1856152800 2028-10-26 01:00:00 AAA isdst=0 gmtoff=-18000
AAA-10BBB,J274,J91/3 1806508800 2027-04-01 02:00:00 AAA isdst=0 gmtoff=36000
AAA-10BBB,J274,J91/3 1822320000 2027-10-01 03:00:00 BBB isdst=1 gmtoff=39600
AAA-10BBB,J274,J91/3 1838131200 2028-04-01 02:00:00 AAA isdst=0 gmtoff=36000
AAA-10BBB,J274,J91/3 1853942400 2028-10-01 03:00:00 BBB isdst=1 gmtoff=39600
AAA-10BBB,273/-1:30,90/26 1806591600 2027-04-02 01:00:00 AAA isdst=0 gmtoff=36000
AAA-10BBB,273/-1:30,90/26 1822307400 2027-09-30 23:30:00 BBB isdst=1 gmtoff=39600
AAA-10BBB,273/-1:30,90/26 1838127600 2028-04-01 01:00:00 AAA isdst=0 gmtoff=36000
AAA-10BBB,273/-1:30,90/26 1853843400 2028-09-29 23:30:00 BBB isdst=1 gmtoff=39600
AAA3:30:15BBB1:10:05,M2.5.2/167:59:59,M11.5.4/-167:59:59 1803958214 2027-03-02 02:20:09 BBB isdst=1 gmtoff=-4205
AAA3:30:15BBB1:10:05,M2.5.2/167:59:59,M11.5.4/-167:59:59 1826500206 2027-11-17 21:39:51 AAA isdst=0 gmtoff=-12615
AAA3:30:15BBB1:10:05,M2.5.2/167:59:59,M11.5.4/-167:59:59 1836012614 2028-03-07 02:20:09 BBB isdst=1 gmtoff=-4205
AAA3:30:15BBB1:10:05,M2.5.2/167:59:59,M11.5.4/-167:59:59 1858554606 2028-11-22 21:39:51 AAA isdst=0 gmtoff=-12615
