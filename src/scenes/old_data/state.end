
3401246847 3733 20 2 2172
