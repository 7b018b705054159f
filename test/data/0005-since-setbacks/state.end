
465036744 8411 29 2 3853
