outdoor_c,"station",date,humidity_percent
-3.5,"Hill, north","2028-02-27",70
-12,"Hill, north","2028-02-28",40
4,"Hill, north","2028-02-29",
-12,"Hill, north","2028-03-01",85
0,"Hill, north","2028-03-02",95
