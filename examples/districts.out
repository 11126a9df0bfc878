[3] ann: customer/ada arrived
[3] ann: customer/bo arrived
[3] ann: job/1 arrived
[3] ann: job/2 arrived
[3] bob: customer/bo arrived
[3] bob: job/3 arrived
[3] ann: went offline
[6] bob: job/2 arrived
[6] bob: job/3 was deleted
[8] ann holds 4 records, not settled, offline
    filter north: job status=open district=north
    customer/ada  name="Ada's Bakery"                                [awaiting sync]
    customer/bo   name="Bo's Garage"                                 [north via job/2]
    job/1         customer=@customer/ada district=north status=done  [1 unsent edit]
    job/2         customer=@customer/bo district=north status=open   [north]
[8] ann: came online
[12] ann: customer/ada left the slice
[12] ann: customer/bo left the slice
[12] ann: job/1 left the slice
[12] ann: job/2 left the slice
[12] ann holds 0 records, settled
    filter north: job status=open district=north
[12] bob holds 2 records, settled
    filter south: job status=open district=south
    customer/bo  name="Bo's Garage"                                [south via job/2]
    job/2        customer=@customer/bo district=south status=open  [south]
[12] server holds 4 records, 1 deleted
    customer/ada  name="Ada's Bakery"
    customer/bo   name="Bo's Garage"
    job/1         customer=@customer/ada district=north status=done
    job/2         customer=@customer/bo district=south status=open
