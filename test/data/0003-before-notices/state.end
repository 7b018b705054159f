
2241702573 10823 38 2 3525
