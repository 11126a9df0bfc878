[0] ann: create customer/7 was refused: the name is taken
[0] ann: create job/1 was refused: it refers to customer/7, whose create was refused
[0] ann: customer/7 left the slice
[0] ann: job/1 was never created
[0] ann holds 0 records, 1 conflict, settled
    filter all: job
    conflict: create job/1 customer=@customer/7
