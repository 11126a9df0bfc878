device ann
server create customer/7 name=Bo
ann subscribe all job

# Ann doesn't know that the name customer/7 is taken.
ann create customer/7 name=Ada
ann create job/1 customer=@customer/7
ann sync
show ann
