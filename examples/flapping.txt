# farm's session with elm fails three times, so its route is muted for a while.
network 100 atlas
network 300 cedar
network 400 delta
network 500 elm
network 600 farm

block 192.0.2.0/24 at farm

customer cedar of atlas
customer elm of cedar
customer farm of elm
customer farm of delta
peer elm with delta
peer farm with atlas

at 30s delay cedar atlas 2s
at 1m drop farm elm
at 2m restore farm elm
at 3m drop farm elm
at 4m restore farm elm
at 5m drop farm elm
at 6m restore farm elm
