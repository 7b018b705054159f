
3796447049 6933 34 2 3161
