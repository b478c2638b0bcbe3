start shift
event release burst report

choose shift -> release: 30 to 60
observe release -> burst: 70 to 110    # the flight
gap burst -> report: -15 to 10
deadline report: 150
