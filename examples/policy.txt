# The shortest route is often not the one that pays.
network 100 atlas
network 200 boreal
network 300 cedar
network 400 delta
network 500 elm
network 600 farm
network 700 grove

block 192.0.2.0/24 at farm
block 2001:db8::/32 at grove

peer atlas with boreal
customer cedar of atlas
customer delta of boreal
customer elm of cedar
customer farm of elm
customer farm of delta
peer farm with atlas
peer grove with elm
