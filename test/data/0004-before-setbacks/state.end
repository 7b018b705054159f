
1941723680 10852 39 2 3851
