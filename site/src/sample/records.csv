vehicle,axles,position,serial,size,tread_mm,odometer_km,work,work_tread_mm
TK-14,S2-D4,1L,MX730417,315/80R22.5,12.0,412000,,
TK-14,S2-D4,1R,MX730452,315/80R22.5,12.4,412000,,
TK-14,S2-D4,2LO,BR518206,315/80R22.5,15.5,412000,,
TK-14,S2-D4,2LI,BR518231,315/80R22.5,14.8,412000,,
TK-14,S2-D4,2RI,BR518293,315/80R22.5,13.2,412000,,
TK-14,S2-D4,2RO,BR518274,315/80R22.5,13.6,412000,,
TK-22,S2-D4-D4,1L,CT904118,315/80R22.5,13.5,268500,,
TK-22,S2-D4-D4,1R,CT904163,315/80R22.5,13.1,268500,,
TK-22,S2-D4-D4,2LO,GY266540,315/80R22.5,3.5,268500,regrooved,6.5
TK-22,S2-D4-D4,2LI,GY266571,315/80R22.5,9.0,268500,,
TK-22,S2-D4-D4,2RI,GY266588,315/80R22.5,9.4,268500,,
TK-22,S2-D4-D4,2RO,GY266602,315/80R22.5,9.2,268500,,
TK-22,S2-D4-D4,3LO,GY271035,315/80R22.5,11.0,268500,,
TK-22,S2-D4-D4,3LI,GY271049,315/80R22.5,4.0,268500,,
TK-22,S2-D4-D4,3RI,GY271066,315/80R22.5,11.3,268500,,
TK-22,S2-D4-D4,3RO,GY271082,315/80R22.5,10.8,268500,,
TK-31,S2-T2-D4,1L,MX802759,315/80R22.5,14.0,155000,,
TK-31,S2-T2-D4,1R,MX802781,315/80R22.5,14.2,155000,,
TK-31,S2-T2-D4,2L,HK447310,315/80R22.5,10.5,155000,,
TK-31,S2-T2-D4,2R,HK447326,315/80R22.5,10.2,155000,,
TK-31,S2-T2-D4,3LO,BR633904,315/80R22.5,17.0,155000,,
TK-31,S2-T2-D4,3LI,BR633927,315/80R22.5,16.8,155000,,
TK-31,S2-T2-D4,3RI,BR633945,315/80R22.5,17.1,155000,,
TK-31,S2-T2-D4,3RO,BR633968,315/80R22.5,16.9,155000,,
TR-05,T2-T2-T2,1L,PR120643,385/65R22.5,11.0,520000,,
TR-05,T2-T2-T2,1R,PR120658,385/65R22.5,11.2,520000,,
TR-05,T2-T2-T2,2L,PR120677,385/65R22.5,9.5,520000,,
TR-05,T2-T2-T2,2R,PR120692,385/65R22.5,9.8,520000,,
TR-05,T2-T2-T2,3L,PR135120,385/65R22.5,7.0,520000,,
TR-05,T2-T2-T2,3R,PR135146,385/65R22.5,7.4,520000,,
TR-08,T2-T2-T2,1L,HK915062,385/65R22.5,13.0,301000,,
TR-08,T2-T2-T2,1R,HK915084,385/65R22.5,13.2,301000,,
TR-08,T2-T2-T2,2L,HK915107,385/65R22.5,12.1,301000,,
TR-08,T2-T2-T2,2R,HK915139,385/65R22.5,12.4,301000,,
TR-08,T2-T2-T2,3L,DN358411,385/65R22.5,6.5,301000,,
TR-08,T2-T2-T2,3R,DN358436,385/65R22.5,6.2,301000,,
TR-11,T2-T2-T2,1L,FK772051,385/65R22.5,12.0,88000,,
TR-11,T2-T2-T2,1R,FK772056,385/65R22.5,12.1,88000,,
TR-11,T2-T2-T2,2L,FK770483,385/65R22.5,10.0,88000,,
TR-11,T2-T2-T2,2R,FK770497,385/65R22.5,10.3,88000,,
TR-11,T2-T2-T2,3L,FK769318,385/65R22.5,8.5,88000,,
TR-11,T2-T2-T2,3R,FK769342,385/65R22.5,8.8,88000,,
,,,CT661209,385/65R22.5,15.0,,,
,,,MX811530,315/80R22.5,15.5,,,
