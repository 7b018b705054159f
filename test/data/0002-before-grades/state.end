
4108642830 5218 22 2 3291
