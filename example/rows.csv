table,rows
users,40000
orders,12000000
