
1863260462 31198 52 2 5026
