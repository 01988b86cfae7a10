oven.temp C 210 190
