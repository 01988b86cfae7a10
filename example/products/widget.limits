oven.temp C 160 200
coolant.temp C 4 14
