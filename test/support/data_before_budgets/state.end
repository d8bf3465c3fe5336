
3893590664 9105 14 2 5722
