# The radio operator wants notice of the burst, which nobody can predict so closely.
start shift
event release burst warm_up bulletin

gap shift -> release: 30 to 60
observe release -> burst: 70 to 110
gap warm_up -> burst: 5 to 15
gap burst -> bulletin: 10 to 30
deadline bulletin: 180
