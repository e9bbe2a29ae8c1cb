date,outdoor_c
2026-11-01,6.2
2026-11-02,7.5
2026-11-03,3.5
2026-11-04,6.5
2026-11-05,8.4
2026-11-06,6.1
2026-11-07,10.4
2026-11-08,0.3
2026-11-09,3.8
2026-11-10,0.4
2026-11-11,-0.3
2026-11-12,1.8
2026-11-13,3.2
2026-11-14,3.6
2026-11-15,3.7
2026-11-16,10.3
2026-11-17,4.5
2026-11-18,-5.6
2026-11-19,1.3
2026-11-20,-2.3
2026-11-21,-2.2
2026-11-22,4.8
2026-11-23,-1.6
2026-11-24,-8.8
2026-11-25,0.0
2026-11-26,-2.7
2026-11-27,-6.5
2026-11-28,-5.7
2026-11-29,-4.8
2026-11-30,-2.7
2026-12-01,-4.5
2026-12-02,-2.8
2026-12-03,4.0
2026-12-04,-6.8
2026-12-05,-7.0
2026-12-06,-5.0
2026-12-07,0.1
2026-12-08,-7.3
2026-12-09,1.0
2026-12-10,-10.2
2026-12-11,-9.3
2026-12-12,-5.6
2026-12-13,-9.0
2026-12-14,-8.2
2026-12-15,-4.1
2026-12-16,-3.2
2026-12-17,-5.9
2026-12-18,-7.6
2026-12-19,-1.3
2026-12-20,-5.2
2026-12-21,-7.9
2026-12-22,-2.3
2026-12-23,-10.9
2026-12-24,-6.8
2026-12-25,-4.9
2026-12-26,-7.7
2026-12-27,-10.1
2026-12-28,-6.5
2026-12-29,-10.2
2026-12-30,-10.5
2026-12-31,-12.4
2027-01-01,-3.1
2027-01-02,-10.6
2027-01-03,-3.9
2027-01-04,-7.1
2027-01-05,-9.7
2027-01-06,-6.1
2027-01-07,-7.7
2027-01-08,-8.3
2027-01-09,-14.4
2027-01-10,-8.6
2027-01-11,-5.4
2027-01-12,-7.0
2027-01-13,-5.0
2027-01-14,-3.0
2027-01-15,-7.4
2027-01-16,-1.1
2027-01-17,-15.0
2027-01-18,-9.9
2027-01-19,-19.0
2027-01-20,-5.6
2027-01-21,-8.5
2027-01-22,-2.1
2027-01-23,-10.3
2027-01-24,-16.8
2027-01-25,-3.6
2027-01-26,-14.0
2027-01-27,-13.6
2027-01-28,-9.1
2027-01-29,-5.8
2027-01-30,-10.3
2027-01-31,-7.4
2027-02-01,-15.6
2027-02-02,-1.0
2027-02-03,-8.1
2027-02-04,-7.2
2027-02-05,-5.2
2027-02-06,-6.8
2027-02-07,-6.5
2027-02-08,-10.9
2027-02-09,-7.4
2027-02-10,-5.1
2027-02-11,-2.5
2027-02-12,-7.0
2027-02-13,-6.0
2027-02-14,-4.8
2027-02-15,-3.7
2027-02-16,-4.9
2027-02-17,-6.6
2027-02-18,-7.4
2027-02-19,-0.7
2027-02-20,-3.8
2027-02-21,-4.6
2027-02-22,9.4
2027-02-23,-0.7
2027-02-24,-0.6
2027-02-25,-3.2
2027-02-26,-7.6
2027-02-27,1.2
2027-02-28,-3.4
2027-03-01,-2.6
2027-03-02,1.5
2027-03-03,1.8
2027-03-04,-1.1
2027-03-05,-1.7
2027-03-06,6.9
2027-03-07,1.1
2027-03-08,-5.1
2027-03-09,2.3
2027-03-10,0.2
2027-03-11,0.0
2027-03-12,2.9
2027-03-13,1.4
2027-03-14,8.8
2027-03-15,1.9
2027-03-16,2.4
2027-03-17,6.3
2027-03-18,-0.3
2027-03-19,6.3
2027-03-20,2.3
2027-03-21,7.6
2027-03-22,-0.2
2027-03-23,5.2
2027-03-24,-2.6
2027-03-25,2.4
2027-03-26,4.5
2027-03-27,6.7
2027-03-28,13.0
2027-03-29,12.7
2027-03-30,0.3
2027-03-31,3.0
