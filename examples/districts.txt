# Ann works the north, and Bob the south.
device ann bob
server create customer/ada name="Ada's Bakery"
server create customer/bo name="Bo's Garage"
server create job/1 status=open district=north customer=@customer/ada
server create job/2 status=open district=north customer=@customer/bo
server create job/3 status=open district=south customer=@customer/bo
ann subscribe north job status=open district=north
bob subscribe south job status=open district=south
settle

# Ann closes a job while she's out of range. The office moves her other job to Bob, and deletes his.
ann offline
ann set job/1 status=done
server set job/2 district=south
server delete job/3
tick 5
show ann

# Once she's back, her edit gets through, and only then does the job go.
ann online
settle
show ann bob server
