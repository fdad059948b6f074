storm,hour,rain,flow
March,0,2,7
March,1,1,14
March,2,0,15
March,3,0,12
March,4,0,7
June,0,1,6
June,1,0,9
June,2,3,11
June,3,0,
June,4,0,14
June,5,0,11
October,0,1.5,6.5
October,1,0.5,12.1
October,2,0,11.5
October,3,0,9.3
October,4,0,6
