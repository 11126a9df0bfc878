device ann bob
server protect job crew
server create job/1 status=open
ann subscribe all job
bob subscribe all job
settle

# Both vans claim the job, and Bob's claim reaches the server first.
ann set job/1 crew=ann note=gate
bob set job/1 crew=bob
bob sync
ann sync
show ann
