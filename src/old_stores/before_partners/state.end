
822855035 25729 41 2 4875
