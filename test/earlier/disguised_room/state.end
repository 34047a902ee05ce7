
14867786 33100 54 2 6632
