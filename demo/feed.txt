# A made-up earthquake off the Noto peninsula.
report 1 17384 7
report 2 17202 6+
report 3 17204 6+
report 4 17205 6+
report 5 17461 6+
report 6 17407 6-
report 7 17207 5+
report 8 17386 5+
report 9 16202 5+
report 10 16205 5+
report 11 16208 5+
report 12 16209 5+
report 13 16210 5+
report 14 16211 5+
report 15 17201 5-
report 16 17203 5-
report 17 17206 5-
report 18 17209 5-
report 19 17210 5-
report 20 17211 5-
report 21 17212 5-
report 22 17324 5-
report 23 17361 5-
report 24 16343 4
report 25 16201 4
report 26 6323 3
air

# Two late towns, a second station in Wajima, a correction and a false alarm.
report 27 17463 6-
report 28 17365 5-
report 29 17204 7
correct 8 5-
withdraw 26
air
