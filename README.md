# Truck route solver portfolio

Races several route solvers on one fleet instance, and prints the best verified routes.
