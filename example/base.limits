# Plant-wide limits
units: C bar rpm
oven.temp C 150 220
feed.pressure bar 1.5 4
coolant.temp C 5 15
