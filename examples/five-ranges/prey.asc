ncols 56
nrows 28
xllcorner 0
yllcorner 0
cellsize 5000
NODATA_value -9999
  0   0   0   0   0   0   0   0   0   0   0   0   0   0   0   0   0   0   0   0   0   0   0   0   0   0   0   0   0   0   0   0   0   0   0   0   0   0   0   0   0   0   0   0   0   0   0   0   0   0   0   0   0   0   0   0
  0   0   0   0   0   0   0   0   0   0   0   0   0   0   0   0   0   0   0   0   0   0   0   0   0   0   0   0   0   0   0   0   0   0   0   0   0   0   0   0   0   0   0   0   0   0   0   0   0   0   0   0   0   0   0   0
  0   0   0   0   0   0   0   0   0   0   0   0   0   0   0   0   0   0   0   0   0   0   0   0   0   0   0   0   0   0   0   0   0 1.2 1.3 1.4 1.4 1.3 1.2   0   0   0   0   0   0   0   0   0   0   0   0   0   0   0   0   0
  0   0   0   0   0   0   0   0   0   0   0   0   0   0   0   0   0   0   0   0   0   0   0   0   0   0   0   0   0   0   0   0 1.3 1.5 1.6 1.6 1.6 1.6 1.5 1.3   0   0   0   0   0   0   0   0   0   0   0   0   0   0   0   0
  0   0   0   0   0   0   0   0   0   0   0   0   0   0   0   0   0   0   0   0   0   0   0   0   0   0   0   0   0   0   0 1.1 1.4 1.5 1.7 1.7 1.7 1.7 1.5 1.4 1.1   0   0   0   0   0   0   0   0   0   0   0   0   0   0   0
  0   0   0   0   0   0   0   0   0   0   0   0   0   0   0   0   0   0   0   0   0   0   0   0   0   0   0   0   0   0   0   0 1.3 1.5 1.6 1.6 1.6 1.6 1.5 1.3   0   0   0   0   0   0   0   0   0   0   0   0   0   0   0   0
  0   0   0   0   0   0   0   0   0   0   0   0   0   0   0 1.4 1.4 1.4 1.4 1.4 1.4 1.4 1.4   0   0   0   0   0   0   0   0   0   0 1.2 1.3 1.4 1.4 1.3 1.2   0   0   0   0   0   0   0   0   0   0   0   0   0   0   0   0   0
  0   0   0   0   0   0   0   0   0   0   0   0   0 1.4 1.5 1.5 1.6 1.6 1.6 1.6 1.6 1.6 1.5 1.5 1.4   0   0   0   0   0   0   0   0   0   0   0   0   0   0   0   0   0   0   0   0   0   0   0   0   0   0   0   0   0   0   0
  0   0   0   0   0   0   0   0   0   0   0 1.4 1.5 1.6 1.6 1.7 1.7 1.8 1.8 1.8 1.8 1.7 1.7 1.6 1.6 1.5 1.4   0   0   0   0   0   0   0   0   0   0   0   0   0   0   0   0   0   0   0   0   0   0   0   0   0   0   0   0   0
  0   0   0   0   0   0   0   0   0   0 1.4 1.5 1.6 1.7 1.8 1.8 1.8 1.9 1.9 1.9 1.9 1.8 1.8 1.8 1.7 1.6 1.5 1.4   0   0   0   0   0   0   0   0   0   0   0   0   0   0   0   0   0   0   0   0   0   0   0   0   0   0   0   0
  0   0   0   0   0   0   0   0   0 1.4 1.5 1.6 1.7 1.8 1.8 1.9 1.9   2   2   2   2 1.9 1.9 1.8 1.8 1.7 1.6 1.5 1.4   0   0   0   0   0   0   0   0   0   0   0   0 1.1 1.2 1.2 1.1   0   0   0   0   0   0   0   0   0   0   0
  0   0   0   0   0   0   0   0   0 1.4 1.6 1.7 1.8 1.8 1.9   2   2   2   2   2   2   2   2 1.9 1.8 1.8 1.7 1.6 1.4   0   0   0   0   0   0   0   0   0 1.2 1.3 1.4 1.4 1.4 1.4 1.4 1.4 1.3 1.2   0   0   0   0   0   0   0   0
  0   0   0   0   0   0   0   0   0 1.5 1.6 1.7 1.8 1.9 1.9   2   2 2.1 2.1 2.1 2.1   2   2 1.9 1.9 1.8 1.7 1.6 1.5   0   0   0   0   0   0   0   0 1.3 1.4 1.5 1.5 1.6 1.6 1.6 1.6 1.5 1.5 1.4 1.3   0   0   0   0   0   0   0
  0   0   0   0   0   0   0   0   0 1.5 1.6 1.7 1.8 1.9 1.9   2   2 2.1 2.1 2.1 2.1   2   2 1.9 1.9 1.8 1.7 1.6 1.5   0   0   0   0   0   0   0 1.2 1.3 1.5 1.6 1.6 1.7 1.7 1.7 1.7 1.6 1.6 1.5 1.3 1.2   0   0   0   0   0   0
  0   0   0   0   0   0   0   0   0 1.4 1.6 1.7 1.8 1.8 1.9   2   2   2   2   2   2   2   2 1.9 1.8 1.8 1.7 1.6 1.4   0   0   0   0   0   0   0 1.2 1.3 1.5 1.6 1.6 1.7 1.7 1.7 1.7 1.6 1.6 1.5 1.3 1.2   0   0   0   0   0   0
  0   0   0   0   0   0   0   0   0 1.4 1.5 1.6 1.7 1.8 1.8 1.9 1.9   2   2   2   2 1.9 1.9 1.8 1.8 1.7 1.6 1.5 1.4   0   0   0   0   0   0   0   0 1.3 1.4 1.5 1.5 1.6 1.6 1.6 1.6 1.5 1.5 1.4 1.3   0   0   0   0   0   0   0
  0   0   0   0   0   0   0   0   0   0 1.4 1.5 1.6 1.7 1.8 1.8 1.8 1.9 1.9 1.9 1.9 1.8 1.8 1.8 1.7 1.6 1.5 1.4   0   0   0   0   0   0   0   0   0   0 1.2 1.3 1.4 1.4 1.4 1.4 1.4 1.4 1.3 1.2   0   0   0   0   0   0   0   0
  0   0   0   0   0   0   0   0   0   0   0 1.4 1.5 1.6 1.6 1.7 1.7 1.8 1.8 1.8 1.8 1.7 1.7 1.6 1.6 1.5 1.4   0   0   0   0   0   0   0   0   0   0   0   0   0   0 1.1 1.2 1.2 1.1   0   0   0   0   0   0   0   0   0   0   0
  0   0   0   0   0   0   0   0   0   0   0   0   0 1.4 1.5 1.5 1.6 1.6 1.6 1.6 1.6 1.6 1.5 1.5 1.4   0   0   0   0   0   0   0   0   0   0   0   0   0   0   0   0   0   0   0   0   0   0   0   0   0   0   0   0   0   0   0
  0   0   0   0   0   0   0   0   0   0   0   0   0   0   0 1.4 1.4 1.4 1.4 1.4 1.4 1.4 1.4   0   0   0   0   0   0   0   0   0   0   0   0   0   0   0   0   0   0   0   0   0   0   0   0   0   0   0   0   0   0   0   0   0
  0   0   0 1.1 1.2 1.2 1.1   0   0   0   0   0   0   0   0   0   0   0   0   0   0   0   0   0   0   0   0   0   0   0   0   0   0   0   0   0   0   0   0   0   0   0   0   0   0   0   0   0   0   0   0   0   0   0   0   0
  0   0 1.2 1.4 1.4 1.4 1.4 1.2   0   0   0   0   0   0   0   0   0   0   0   0   0   0   0   0   0   0   0   0   0   0   0   0   0   0   0   0   0   0   0   0   0   0   0   0   0   0   0 1.1 1.2 1.2 1.1   0   0   0   0   0
  0 1.1 1.3 1.5 1.6 1.6 1.5 1.3 1.1   0   0   0   0   0   0   0   0   0   0   0   0   0   0   0   0   0   0   0   0   0   0   0   0   0   0   0   0   0   0   0   0   0   0   0   0   0 1.2 1.4 1.5 1.5 1.4 1.2   0   0   0   0
  0 1.1 1.3 1.5 1.6 1.6 1.5 1.3 1.1   0   0   0   0   0   0   0   0   0   0   0   0   0   0   0   0   0   0   0   0   0   0   0   0   0   0   0   0   0   0   0   0   0   0   0   0 1.1 1.3 1.5 1.6 1.6 1.5 1.3 1.1   0   0   0
  0   0 1.2 1.4 1.4 1.4 1.4 1.2   0   0   0   0   0   0   0   0   0   0   0   0   0   0   0   0   0   0   0   0   0   0   0   0   0   0   0   0   0   0   0   0   0   0   0   0   0   0 1.2 1.4 1.5 1.5 1.4 1.2   0   0   0   0
  0   0   0 1.1 1.2 1.2 1.1   0   0   0   0   0   0   0   0   0   0   0   0   0   0   0   0   0   0   0   0   0   0   0   0   0   0   0   0   0   0   0   0   0   0   0   0   0   0   0   0 1.1 1.2 1.2 1.1   0   0   0   0   0
  0   0   0   0   0   0   0   0   0   0   0   0   0   0   0   0   0   0   0   0   0   0   0   0   0   0   0   0   0   0   0   0   0   0   0   0   0   0   0   0   0   0   0   0   0   0   0   0   0   0   0   0   0   0   0   0
  0   0   0   0   0   0   0   0   0   0   0   0   0   0   0   0   0   0   0   0   0   0   0   0   0   0   0   0   0   0   0   0   0   0   0   0   0   0   0   0   0   0   0   0   0   0   0   0   0   0   0   0   0   0   0   0
