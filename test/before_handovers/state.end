
3733797985 5471 5 3 5177
