release at 40
