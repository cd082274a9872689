<+00>0<+02>-2,M3.5.0/1,M10.5.0/3 1806195600 2027-03-28 03:00:00 +02 isdst=1 gmtoff=7200
<+00>0<+02>-2,M3.5.0/1,M10.5.0/3 1824944400 2027-10-31 01:00:00 +00 isdst=0 gmtoff=0
<+00>0<+02>-2,M3.5.0/1,M10.5.0/3 1837645200 2028-03-26 03:00:00 +02 isdst=1 gmtoff=7200
<+00>0<+02>-2,M3.5.0/1,M10.5.0/3 1856394000 2028-10-29 01:00:00 +00 isdst=0 gmtoff=0
<+1030>-10:30<+11>-11,M10.1.0,M4.1.0 1806764400 2027-04-04 01:30:00 +1030 isdst=0 gmtoff=37800
<+1030>-10:30<+11>-11,M10.1.0,M4.1.0 1822491000 2027-10-03 02:30:00 +11 isdst=1 gmtoff=39600
<+1030>-10:30<+11>-11,M10.1.0,M4.1.0 1838214000 2028-04-02 01:30:00 +1030 isdst=0 gmtoff=37800
<+1030>-10:30<+11>-11,M10.1.0,M4.1.0 1853940600 2028-10-01 02:30:00 +11 isdst=1 gmtoff=39600
<+11>-11<+12>,M10.1.0,M4.1.0/3 1806764400 2027-04-04 02:00:00 +11 isdst=0 gmtoff=39600
<+11>-11<+12>,M10.1.0,M4.1.0/3 1822489200 2027-10-03 03:00:00 +12 isdst=1 gmtoff=43200
<+11>-11<+12>,M10.1.0,M4.1.0/3 1838214000 2028-04-02 02:00:00 +11 isdst=0 gmtoff=39600
<+11>-11<+12>,M10.1.0,M4.1.0/3 1853938800 2028-10-01 03:00:00 +12 isdst=1 gmtoff=43200
<+1245>-12:45<+1345>,M9.5.0/2:45,M4.1.0/3:45 1806760800 2027-04-04 02:45:00 +1245 isdst=0 gmtoff=45900
<+1245>-12:45<+1345>,M9.5.0/2:45,M4.1.0/3:45 1821880800 2027-09-26 03:45:00 +1345 isdst=1 gmtoff=49500
<+1245>-12:45<+1345>,M9.5.0/2:45,M4.1.0/3:45 1838210400 2028-04-02 02:45:00 +1245 isdst=0 gmtoff=45900
<+1245>-12:45<+1345>,M9.5.0/2:45,M4.1.0/3:45 1853330400 2028-09-24 03:45:00 +1345 isdst=1 gmtoff=49500
<-01>1<+00>,M3.5.0/0,M10.5.0/1 1806195600 2027-03-28 01:00:00 +00 isdst=1 gmtoff=0
<-01>1<+00>,M3.5.0/0,M10.5.0/1 1824944400 2027-10-31 00:00:00 -01 isdst=0 gmtoff=-3600
<-01>1<+00>,M3.5.0/0,M10.5.0/1 1837645200 2028-03-26 01:00:00 +00 isdst=1 gmtoff=0
<-01>1<+00>,M3.5.0/0,M10.5.0/1 1856394000 2028-10-29 00:00:00 -01 isdst=0 gmtoff=-3600
<-02>2<-01>,M3.5.0/-1,M10.5.0/0 1806195600 2027-03-28 00:00:00 -01 isdst=1 gmtoff=-3600
<-02>2<-01>,M3.5.0/-1,M10.5.0/0 1824944400 2027-10-30 23:00:00 -02 isdst=0 gmtoff=-7200
<-02>2<-01>,M3.5.0/-1,M10.5.0/0 1837645200 2028-03-26 00:00:00 -01 isdst=1 gmtoff=-3600
<-02>2<-01>,M3.5.0/-1,M10.5.0/0 1856394000 2028-10-28 23:00:00 -02 isdst=0 gmtoff=-7200
<-03>3<-02>,M3.2.0,M11.1.0 1805000400 2027-03-14 03:00:00 -02 isdst=1 gmtoff=-7200
<-03>3<-02>,M3.2.0,M11.1.0 1825560000 2027-11-07 01:00:00 -03 isdst=0 gmtoff=-10800
<-03>3<-02>,M3.2.0,M11.1.0 1836450000 2028-03-12 03:00:00 -02 isdst=1 gmtoff=-7200
<-03>3<-02>,M3.2.0,M11.1.0 1857009600 2028-11-05 01:00:00 -03 isdst=0 gmtoff=-10800
<-04>4<-03>,M9.1.6/24,M4.1.6/24 1806807600 2027-04-03 23:00:00 -04 isdst=0 gmtoff=-14400
<-04>4<-03>,M9.1.6/24,M4.1.6/24 1820116800 2027-09-05 01:00:00 -03 isdst=1 gmtoff=-10800
<-04>4<-03>,M9.1.6/24,M4.1.6/24 1838257200 2028-04-01 23:00:00 -04 isdst=0 gmtoff=-14400
<-04>4<-03>,M9.1.6/24,M4.1.6/24 1851566400 2028-09-03 01:00:00 -03 isdst=1 gmtoff=-10800
<-06>6<-05>,M9.1.6/22,M4.1.6/22 1806807600 2027-04-03 21:00:00 -06 isdst=0 gmtoff=-21600
<-06>6<-05>,M9.1.6/22,M4.1.6/22 1820116800 2027-09-04 23:00:00 -05 isdst=1 gmtoff=-18000
<-06>6<-05>,M9.1.6/22,M4.1.6/22 1838257200 2028-04-01 21:00:00 -06 isdst=0 gmtoff=-21600
<-06>6<-05>,M9.1.6/22,M4.1.6/22 1851566400 2028-09-02 23:00:00 -05 isdst=1 gmtoff=-18000
ACST-9:30ACDT,M10.1.0,M4.1.0/3 1806769800 2027-04-04 02:00:00 ACST isdst=0 gmtoff=34200
ACST-9:30ACDT,M10.1.0,M4.1.0/3 1822494600 2027-10-03 03:00:00 ACDT isdst=1 gmtoff=37800
ACST-9:30ACDT,M10.1.0,M4.1.0/3 1838219400 2028-04-02 02:00:00 ACST isdst=0 gmtoff=34200
ACST-9:30ACDT,M10.1.0,M4.1.0/3 1853944200 2028-10-01 03:00:00 ACDT isdst=1 gmtoff=37800
AEST-10AEDT,M10.1.0,M4.1.0/3 1806768000 2027-04-04 02:00:00 AEST isdst=0 gmtoff=36000
AEST-10AEDT,M10.1.0,M4.1.0/3 1822492800 2027-10-03 03:00:00 AEDT isdst=1 gmtoff=39600
AEST-10AEDT,M10.1.0,M4.1.0/3 1838217600 2028-04-02 02:00:00 AEST isdst=0 gmtoff=36000
AEST-10AEDT,M10.1.0,M4.1.0/3 1853942400 2028-10-01 03:00:00 AEDT isdst=1 gmtoff=39600
AKST9AKDT,M3.2.0,M11.1.0 1805022000 2027-03-14 03:00:00 AKDT isdst=1 gmtoff=-28800
AKST9AKDT,M3.2.0,M11.1.0 1825581600 2027-11-07 01:00:00 AKST isdst=0 gmtoff=-32400
AKST9AKDT,M3.2.0,M11.1.0 1836471600 2028-03-12 03:00:00 AKDT isdst=1 gmtoff=-28800
AKST9AKDT,M3.2.0,M11.1.0 1857031200 2028-11-05 01:00:00 AKST isdst=0 gmtoff=-32400
AST4ADT,M3.2.0,M11.1.0 1805004000 2027-03-14 03:00:00 ADT isdst=1 gmtoff=-10800
AST4ADT,M3.2.0,M11.1.0 1825563600 2027-11-07 01:00:00 AST isdst=0 gmtoff=-14400
AST4ADT,M3.2.0,M11.1.0 1836453600 2028-03-12 03:00:00 ADT isdst=1 gmtoff=-10800
AST4ADT,M3.2.0,M11.1.0 1857013200 2028-11-05 01:00:00 AST isdst=0 gmtoff=-14400
CET-1CEST,M3.5.0,M10.5.0/3 1806195600 2027-03-28 03:00:00 CEST isdst=1 gmtoff=7200
CET-1CEST,M3.5.0,M10.5.0/3 1824944400 2027-10-31 02:00:00 CET isdst=0 gmtoff=3600
CET-1CEST,M3.5.0,M10.5.0/3 1837645200 2028-03-26 03:00:00 CEST isdst=1 gmtoff=7200
CET-1CEST,M3.5.0,M10.5.0/3 1856394000 2028-10-29 02:00:00 CET isdst=0 gmtoff=3600
CST5CDT,M3.2.0/0,M11.1.0/1 1805000400 2027-03-14 01:00:00 CDT isdst=1 gmtoff=-14400
CST5CDT,M3.2.0/0,M11.1.0/1 1825563600 2027-11-07 00:00:00 CST isdst=0 gmtoff=-18000
CST5CDT,M3.2.0/0,M11.1.0/1 1836450000 2028-03-12 01:00:00 CDT isdst=1 gmtoff=-14400
CST5CDT,M3.2.0/0,M11.1.0/1 1857013200 2028-11-05 00:00:00 CST isdst=0 gmtoff=-18000
CST6CDT,M3.2.0,M11.1.0 1805011200 2027-03-14 03:00:00 CDT isdst=1 gmtoff=-18000
CST6CDT,M3.2.0,M11.1.0 1825570800 2027-11-07 01:00:00 CST isdst=0 gmtoff=-21600
CST6CDT,M3.2.0,M11.1.0 1836460800 2028-03-12 03:00:00 CDT isdst=1 gmtoff=-18000
CST6CDT,M3.2.0,M11.1.0 1857020400 2028-11-05 01:00:00 CST isdst=0 gmtoff=-21600
EET-2EEST,M3.4.4/50,M10.4.4/50 1806105600 2027-03-27 03:00:00 EEST isdst=1 gmtoff=10800
EET-2EEST,M3.4.4/50,M10.4.4/50 1824850800 2027-10-30 01:00:00 EET isdst=0 gmtoff=7200
EET-2EEST,M3.4.4/50,M10.4.4/50 1837555200 2028-03-25 03:00:00 EEST isdst=1 gmtoff=10800
EET-2EEST,M3.4.4/50,M10.4.4/50 1856300400 2028-10-28 01:00:00 EET isdst=0 gmtoff=7200
EET-2EEST,M3.5.0,M10.5.0/3 1806192000 2027-03-28 03:00:00 EEST isdst=1 gmtoff=10800
EET-2EEST,M3.5.0,M10.5.0/3 1824940800 2027-10-31 02:00:00 EET isdst=0 gmtoff=7200
EET-2EEST,M3.5.0,M10.5.0/3 1837641600 2028-03-26 03:00:00 EEST isdst=1 gmtoff=10800
EET-2EEST,M3.5.0,M10.5.0/3 1856390400 2028-10-29 02:00:00 EET isdst=0 gmtoff=7200
EET-2EEST,M3.5.0/0,M10.5.0/0 1806184800 2027-03-28 01:00:00 EEST isdst=1 gmtoff=10800
EET-2EEST,M3.5.0/0,M10.5.0/0 1824930000 2027-10-30 23:00:00 EET isdst=0 gmtoff=7200
EET-2EEST,M3.5.0/0,M10.5.0/0 1837634400 2028-03-26 01:00:00 EEST isdst=1 gmtoff=10800
EET-2EEST,M3.5.0/0,M10.5.0/0 1856379600 2028-10-28 23:00:00 EET isdst=0 gmtoff=7200
EET-2EEST,M3.5.0/3,M10.5.0/4 1806195600 2027-03-28 04:00:00 EEST isdst=1 gmtoff=10800
EET-2EEST,M3.5.0/3,M10.5.0/4 1824944400 2027-10-31 03:00:00 EET isdst=0 gmtoff=7200
EET-2EEST,M3.5.0/3,M10.5.0/4 1837645200 2028-03-26 04:00:00 EEST isdst=1 gmtoff=10800
EET-2EEST,M3.5.0/3,M10.5.0/4 1856394000 2028-10-29 03:00:00 EET isdst=0 gmtoff=7200
EET-2EEST,M4.5.5/0,M10.5.4/24 1809036000 2027-04-30 01:00:00 EEST isdst=1 gmtoff=10800
EET-2EEST,M4.5.5/0,M10.5.4/24 1824757200 2027-10-28 23:00:00 EET isdst=0 gmtoff=7200
EET-2EEST,M4.5.5/0,M10.5.4/24 1840485600 2028-04-28 01:00:00 EEST isdst=1 gmtoff=10800
EET-2EEST,M4.5.5/0,M10.5.4/24 1856206800 2028-10-26 23:00:00 EET isdst=0 gmtoff=7200
EST5EDT,M3.2.0,M11.1.0 1805007600 2027-03-14 03:00:00 EDT isdst=1 gmtoff=-14400
EST5EDT,M3.2.0,M11.1.0 1825567200 2027-11-07 01:00:00 EST isdst=0 gmtoff=-18000
EST5EDT,M3.2.0,M11.1.0 1836457200 2028-03-12 03:00:00 EDT isdst=1 gmtoff=-14400
EST5EDT,M3.2.0,M11.1.0 1857016800 2028-11-05 01:00:00 EST isdst=0 gmtoff=-18000
GMT0BST,M3.5.0/1,M10.5.0 1806195600 2027-03-28 02:00:00 BST isdst=1 gmtoff=3600
GMT0BST,M3.5.0/1,M10.5.0 1824944400 2027-10-31 01:00:00 GMT isdst=0 gmtoff=0
GMT0BST,M3.5.0/1,M10.5.0 1837645200 2028-03-26 02:00:00 BST isdst=1 gmtoff=3600
GMT0BST,M3.5.0/1,M10.5.0 1856394000 2028-10-29 01:00:00 GMT isdst=0 gmtoff=0
HST10HDT,M3.2.0,M11.1.0 1805025600 2027-03-14 03:00:00 HDT isdst=1 gmtoff=-32400
HST10HDT,M3.2.0,M11.1.0 1825585200 2027-11-07 01:00:00 HST isdst=0 gmtoff=-36000
HST10HDT,M3.2.0,M11.1.0 1836475200 2028-03-12 03:00:00 HDT isdst=1 gmtoff=-32400
HST10HDT,M3.2.0,M11.1.0 1857034800 2028-11-05 01:00:00 HST isdst=0 gmtoff=-36000
IST-1GMT0,M10.5.0,M3.5.0/1 1806195600 2027-03-28 02:00:00 IST isdst=0 gmtoff=3600
IST-1GMT0,M10.5.0,M3.5.0/1 1824944400 2027-10-31 01:00:00 GMT isdst=1 gmtoff=0
IST-1GMT0,M10.5.0,M3.5.0/1 1837645200 2028-03-26 02:00:00 IST isdst=0 gmtoff=3600
IST-1GMT0,M10.5.0,M3.5.0/1 1856394000 2028-10-29 01:00:00 GMT isdst=1 gmtoff=0
IST-2IDT,M3.4.4/26,M10.5.0 1806019200 2027-03-26 03:00:00 IDT isdst=1 gmtoff=10800
IST-2IDT,M3.4.4/26,M10.5.0 1824937200 2027-10-31 01:00:00 IST isdst=0 gmtoff=7200
IST-2IDT,M3.4.4/26,M10.5.0 1837468800 2028-03-24 03:00:00 IDT isdst=1 gmtoff=10800
IST-2IDT,M3.4.4/26,M10.5.0 1856386800 2028-10-29 01:00:00 IST isdst=0 gmtoff=7200
MET-1MEST,M3.5.0,M10.5.0/3 1806195600 2027-03-28 03:00:00 MEST isdst=1 gmtoff=7200
MET-1MEST,M3.5.0,M10.5.0/3 1824944400 2027-10-31 02:00:00 MET isdst=0 gmtoff=3600
MET-1MEST,M3.5.0,M10.5.0/3 1837645200 2028-03-26 03:00:00 MEST isdst=1 gmtoff=7200
MET-1MEST,M3.5.0,M10.5.0/3 1856394000 2028-10-29 02:00:00 MET isdst=0 gmtoff=3600
MST7MDT,M3.2.0,M11.1.0 1805014800 2027-03-14 03:00:00 MDT isdst=1 gmtoff=-21600
MST7MDT,M3.2.0,M11.1.0 1825574400 2027-11-07 01:00:00 MST isdst=0 gmtoff=-25200
MST7MDT,M3.2.0,M11.1.0 1836464400 2028-03-12 03:00:00 MDT isdst=1 gmtoff=-21600
MST7MDT,M3.2.0,M11.1.0 1857024000 2028-11-05 01:00:00 MST isdst=0 gmtoff=-25200
NST3:30NDT,M3.2.0,M11.1.0 1805002200 2027-03-14 03:00:00 NDT isdst=1 gmtoff=-9000
NST3:30NDT,M3.2.0,M11.1.0 1825561800 2027-11-07 01:00:00 NST isdst=0 gmtoff=-12600
NST3:30NDT,M3.2.0,M11.1.0 1836451800 2028-03-12 03:00:00 NDT isdst=1 gmtoff=-9000
NST3:30NDT,M3.2.0,M11.1.0 1857011400 2028-11-05 01:00:00 NST isdst=0 gmtoff=-12600
NZST-12NZDT,M9.5.0,M4.1.0/3 1806760800 2027-04-04 02:00:00 NZST isdst=0 gmtoff=43200
NZST-12NZDT,M9.5.0,M4.1.0/3 1821880800 2027-09-26 03:00:00 NZDT isdst=1 gmtoff=46800
NZST-12NZDT,M9.5.0,M4.1.0/3 1838210400 2028-04-02 02:00:00 NZST isdst=0 gmtoff=43200
NZST-12NZDT,M9.5.0,M4.1.0/3 1853330400 2028-09-24 03:00:00 NZDT isdst=1 gmtoff=46800
PST8PDT,M3.2.0,M11.1.0 1805018400 2027-03-14 03:00:00 PDT isdst=1 gmtoff=-25200
PST8PDT,M3.2.0,M11.1.0 1825578000 2027-11-07 01:00:00 PST isdst=0 gmtoff=-28800
PST8PDT,M3.2.0,M11.1.0 1836468000 2028-03-12 03:00:00 PDT isdst=1 gmtoff=-25200
PST8PDT,M3.2.0,M11.1.0 1857027600 2028-11-05 01:00:00 PST isdst=0 gmtoff=-28800
WET0WEST,M3.5.0/1,M10.5.0 1806195600 2027-03-28 02:00:00 WEST isdst=1 gmtoff=3600
WET0WEST,M3.5.0/1,M10.5.0 1824944400 2027-10-31 01:00:00 WET isdst=0 gmtoff=0
WET0WEST,M3.5.0/1,M10.5.0 1837645200 2028-03-26 02:00:00 WEST isdst=1 gmtoff=3600
WET0WEST,M3.5.0/1,M10.5.0 1856394000 2028-10-29 01:00:00 WET isdst=0 gmtoff=0
