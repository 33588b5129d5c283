
2078055798 2743 6 2 2427
