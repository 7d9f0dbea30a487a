vehicle,position,serial,size,tread_mm
TK-14,1L,MX7*417,315/80R22.5,9.2
TK-14,1R,*0452,315/80R22.5,9.4
TK-14,2LO,BR5*93,315/80R22.5,9.6
TK-14,2LI,*8274,315/80R22.5,10.0
TK-14,2RI,*20?,315/80R22.5,12.0
TK-14,2RO,BR518???,315/80R22.5,11.3
TK-22,1L,CT904118,315/80R22.5,10.0
TK-22,1R,CT9?4163,315/80R22.5,9.8
TK-22,2LO,GY26*40,315/80R22.5,4.5
TK-22,2LI,*,315/80R22.5,4.9
TK-22,2RI,*88,315/80R22.5,5.1
TK-22,2RO,GY266602,315/80R22.5,5.0
TK-22,3LO,*1035,315/80R22.5,6.7
TK-22,3LI,GY271049,315/80R22.5,6.0
TK-22,3RI,GY27*,315/80R22.5,7.2
TK-22,3RO,LL88*15,315/80R22.5,16.5
TK-31,1L,MX802759,315/80R22.5,11.8
TK-31,2L,*7310,315/80R22.5,9.0
TK-31,3LO,BR633904,315/80R22.5,14.1
TK-31,3LI,*27,315/80R22.5,14.0
TR-05,1L,PR120643,385/65R22.5,9.1
TR-05,1R,*0658,385/65R22.5,9.2
TR-05,2L,PR12??77,385/65R22.5,7.4
TR-05,2R,*692,385/65R22.5,7.9
TR-05,3L,HK9*84,385/65R22.5,11.4
TR-05,3R,PR135*,385/65R22.5,5.3
TR-08,1L,HK915062,385/65R22.5,11.5
TR-08,1R,*512?,385/65R22.5,5.2
TR-08,2L,*107,385/65R22.5,10.5
TR-08,2R,HK9151?9,385/65R22.5,11.0
TR-08,3L,DN35*,385/65R22.5,5.0
TR-08,3R,CT66*9,385/65R22.5,14.2
TR-11,1L,*9318,385/65R22.5,6.1
TR-11,1R,FK76*42,385/65R22.5,6.5
TR-11,2L,FK770483,385/65R22.5,7.7
TR-11,2R,*497,385/65R22.5,7.8
TR-11,3L,FK77205?,385/65R22.5,9.6
TR-11,3R,*205?,385/65R22.5,9.7
