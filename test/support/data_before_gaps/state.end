
703293264 15306 29 2 5425
