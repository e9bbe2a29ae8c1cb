date,outdoor_c,humidity_percent
2026-11-01,8.1,88
2026-11-02,2.6,63
2026-11-03,2.5,82
2026-11-04,2.2,66
2026-11-05,0.8,86
2026-11-06,-2.8,79
2026-11-07,0.2,79
2026-11-08,3.0,75
2026-11-09,2.2,91
2026-11-10,0.8,74
2026-11-11,-3.4,70
2026-11-12,0.1,85
2026-11-13,2.2,83
2026-11-14,3.3,83
2026-11-15,5.3,82
2026-11-16,6.9,84
2026-11-17,-0.1,69
2026-11-18,-0.9,74
2026-11-19,-4.6,69
2026-11-20,-3.0,79
2026-11-21,-0.1,73
2026-11-22,0.5,87
2026-11-23,0.8,93
2026-11-24,-1.5,78
2026-11-25,-1.3,76
2026-11-26,-1.9,80
2026-11-27,-2.3,75
2026-11-28,-3.9,76
2026-11-29,-8.3,74
2026-11-30,-10.2,69
2026-12-01,-11.5,71
2026-12-02,-10.4,69
2026-12-03,-10.8,72
2026-12-04,-4.2,65
2026-12-05,-2.9,81
2026-12-06,-4.6,69
2026-12-07,-0.1,84
2026-12-08,1.3,82
2026-12-09,-3.0,88
2026-12-10,-1.7,80
2026-12-11,-3.6,84
2026-12-12,-6.7,71
2026-12-13,-6.7,84
2026-12-14,-4.1,81
2026-12-15,-0.9,82
2026-12-16,-4.1,96
2026-12-17,-6.3,82
2026-12-18,-4.9,81
2026-12-19,-4.9,85
2026-12-20,-4.0,77
2026-12-21,-5.0,90
2026-12-22,-3.6,79
2026-12-23,-4.6,74
2026-12-24,-9.3,73
2026-12-25,-4.2,77
2026-12-26,-11.1,74
2026-12-27,-12.2,79
2026-12-28,-7.4,76
2026-12-29,-7.3,73
2026-12-30,-4.0,77
2026-12-31,-5.3,97
2027-01-01,-8.9,79
2027-01-02,-9.0,81
2027-01-03,-7.5,89
2027-01-04,-6.4,84
2027-01-05,-10.7,79
2027-01-06,-14.0,81
2027-01-07,-12.6,81
2027-01-08,-12.9,76
2027-01-09,-11.4,79
2027-01-10,-10.9,72
2027-01-11,-11.4,71
2027-01-12,-13.3,65
2027-01-13,-16.3,84
2027-01-14,-16.2,63
2027-01-15,-11.1,78
2027-01-16,-10.8,84
2027-01-17,-4.8,77
2027-01-18,-1.9,89
2027-01-19,-0.5,83
2027-01-20,1.9,97
2027-01-21,-8.9,87
2027-01-22,-4.9,73
2027-01-23,-5.0,81
2027-01-24,-5.4,76
2027-01-25,-4.5,87
2027-01-26,-6.0,80
2027-01-27,-11.7,79
2027-01-28,-14.4,72
2027-01-29,-14.9,90
2027-01-30,-12.9,84
2027-01-31,-11.5,75
2027-02-01,-8.3,78
2027-02-02,-1.3,84
2027-02-03,1.5,80
2027-02-04,-3.9,87
2027-02-05,-9.0,90
2027-02-06,-6.9,80
2027-02-07,-1.8,80
2027-02-08,-5.6,62
2027-02-09,-11.7,72
2027-02-10,-16.3,74
2027-02-11,-10.5,78
2027-02-12,-14.1,65
2027-02-13,-15.8,74
2027-02-14,-9.9,73
2027-02-15,-8.5,78
2027-02-16,-5.6,73
2027-02-17,-8.4,81
2027-02-18,-6.0,81
2027-02-19,-5.6,84
2027-02-20,-4.1,76
2027-02-21,0.7,92
2027-02-22,-1.6,81
2027-02-23,-4.6,69
2027-02-24,-7.6,66
2027-02-25,-8.5,76
2027-02-26,-7.3,65
2027-02-27,-6.8,71
2027-02-28,-9.0,81
2027-03-01,-10.4,78
2027-03-02,-13.2,70
2027-03-03,-12.1,76
2027-03-04,-8.1,68
2027-03-05,-4.4,85
2027-03-06,0.2,91
2027-03-07,-1.5,94
2027-03-08,-3.2,76
2027-03-09,-7.2,71
2027-03-10,-9.6,71
2027-03-11,-12.2,80
2027-03-12,-6.3,84
2027-03-13,-1.0,79
2027-03-14,0.7,81
2027-03-15,-5.0,66
2027-03-16,-4.5,80
2027-03-17,-7.0,72
2027-03-18,-6.3,77
2027-03-19,-1.7,69
2027-03-20,-4.1,83
2027-03-21,0.9,78
2027-03-22,3.7,81
2027-03-23,4.8,79
2027-03-24,5.8,94
2027-03-25,9.3,94
2027-03-26,7.9,90
2027-03-27,5.3,79
2027-03-28,5.3,73
2027-03-29,5.6,68
2027-03-30,10.1,91
2027-03-31,9.4,79
