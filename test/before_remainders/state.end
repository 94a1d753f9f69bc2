
3586433895 14572 30 2 4390
