
306818356 9969 18 2 4503
