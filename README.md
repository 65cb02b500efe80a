# Truck route solver portfolio

Races several route solvers on one fleet instance. So far, it only reads the instance.
