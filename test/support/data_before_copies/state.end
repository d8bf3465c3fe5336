
630193294 9260 16 2 5511
