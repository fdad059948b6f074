storm,hour,rain,flow
March,0,3,7
March,1,2,14
March,2,0.5,15
March,3,0,12
March,4,0,7
March,5,0,5
June,0,3,6
June,1,1,9
June,2,5,11
June,3,0,19
June,4,0,14
June,5,0,11
June,6,0.2,5
