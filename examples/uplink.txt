# farm's only uplink fails three times, and the mute costs far more than the failures.
network 10 farm
network 20 elm
network 30 ash

block 192.0.2.0/24 at farm

customer farm of elm
customer ash of elm

at 1m drop farm elm
at 2m restore farm elm
at 3m drop farm elm
at 4m restore farm elm
at 5m drop farm elm
at 6m restore farm elm
