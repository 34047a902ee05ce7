
4210359071 36932 54 2 6632
