# The morning balloon flight, with a surface observation and a radio bulletin.
start shift
event fill filled release burst surface_obs bulletin bulletin_ends

observe fill -> filled: 10 to 25
gap filled -> release: at most 20        # a filled balloon leaks
gap shift -> release: 30 to 60           # the launch slot
observe release -> burst: 70 to 110

gap burst -> surface_obs: -15 to 10      # taken close to the end of the flight
gap surface_obs -> bulletin: 5 to 30     # coded, and still fresh
gap burst -> bulletin: at least 10
choose bulletin -> bulletin_ends: 4 to 8
deadline bulletin_ends: 170
