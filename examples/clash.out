[3] ann: job/1 arrived
[3] bob: job/1 arrived
[3] ann: set job/1 was refused: it clashes with crew=bob
[3] ann: job/1 changed
[3] ann holds 1 record, 1 conflict, settled
    filter all: job
    job/1  crew=bob status=open  [all]
    conflict: set job/1 crew=ann note=gate
