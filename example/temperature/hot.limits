coolant.temp C 2 12.5
