# racedetector
A Stet package that finds data races among the threads of a simulated machine.
