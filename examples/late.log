release at 58    # held for a squall
