ncols 56
nrows 28
xllcorner 0
yllcorner 0
cellsize 5000
NODATA_value -9999
  0   0   0   0   0   0   0   0   0   0   0   0   0   0   0   0   0   0   0   0   0   0   0   0   0   0   0   0   0   0   0   0   0   0   0   0   0   0   0   0   0   0   0   0   0   0   0   0   0   0   0   0   0   0   0   0
  0   0   0   0   0   0   0   0   0   0   0   0   0   0   0   0   0   0   0   0   0   0   0   0   0   0   0   0   0   0   0   0   0   0   0   0   0   0   0   0   0   0   0   0   0   0   0   0   0   0   0   0   0   0   0   0
  0   0   0   0   0   0   0   0   0   0   0   0   0   0   0   0   0   0   0   0   0   0   0   0   0   0   0   0   0   0   0   0   0 0.7 0.7 0.8 0.8 0.7 0.7   0   0   0   0   0   0   0   0   0   0   0   0   0   0   0   0   0
  0   0   0   0   0   0   0   0   0   0   0   0   0   0   0   0   0   0   0   0   0   0   0   0   0   0   0   0   0   0   0   0 0.7 0.8 0.9 0.9 0.9 0.9 0.8 0.7   0   0   0   0   0   0   0   0   0   0   0   0   0   0   0   0
  0   0   0   0   0   0   0   0   0   0   0   0   0   0   0   0   0   0   0   0   0   0   0   0   0   0   0   0   0   0   0 0.6 0.8 0.9 0.9 0.9 0.9 0.9 0.9 0.8 0.6   0   0   0   0   0   0   0   0   0   0   0   0   0   0   0
  0   0   0   0   0   0   0   0   0   0   0   0   0   0   0   0   0   0   0   0   0   0   0   0   0   0   0   0   0   0 0.6 0.6 0.7 0.8 0.9 0.9 0.9 0.9 0.8 0.7   0   0   0   0   0   0   0   0   0   0   0   0   0   0   0   0
  0   0   0   0   0   0   0   0   0   0   0   0   0   0   0 0.7 0.7 0.7 0.7 0.7 0.7 0.7 0.7   0   0   0   0   0 0.6 0.6 0.6 0.6   0 0.7 0.7 0.8 0.8 0.7 0.7 0.6   0   0   0   0   0   0   0   0   0   0   0   0   0   0   0   0
  0   0   0   0   0   0   0   0   0   0   0   0   0 0.7 0.7 0.7 0.7 0.8 0.8 0.8 0.8 0.7 0.7 0.7 0.7   0 0.6 0.6 0.6 0.6   0   0   0   0   0   0   0   0 0.6 0.6 0.6   0   0   0   0   0   0   0   0   0   0   0   0   0   0   0
  0   0   0   0   0   0   0   0   0   0   0 0.7 0.7 0.7 0.8 0.8 0.8 0.8 0.8 0.8 0.8 0.8 0.8 0.8 0.7 0.7 0.7 0.6   0   0   0   0   0   0   0   0   0   0   0 0.6 0.6   0   0   0   0   0   0   0   0   0   0   0   0   0   0   0
  0   0   0   0   0   0   0   0   0   0 0.7 0.7 0.8 0.8 0.8 0.8 0.9 0.9 0.9 0.9 0.9 0.9 0.8 0.8 0.8 0.8 0.7 0.7   0   0   0   0   0   0   0   0   0   0   0 0.6 0.6 0.6   0   0   0   0   0   0   0   0   0   0   0   0   0   0
  0   0   0   0   0   0   0   0   0 0.7 0.7 0.8 0.8 0.8 0.9 0.9 0.9 0.9 0.9 0.9 0.9 0.9 0.9 0.9 0.8 0.8 0.8 0.7 0.7   0   0   0   0   0   0   0   0   0   0   0 0.6 0.7 0.7 0.7 0.7   0   0   0   0   0   0   0   0   0   0   0
  0   0   0   0   0   0   0   0   0 0.7 0.7 0.8 0.8 0.9 0.9 0.9 0.9 0.9 0.9 0.9 0.9 0.9 0.9 0.9 0.9 0.8 0.8 0.7 0.7   0   0   0   0   0   0   0   0   0 0.7 0.7 0.8 0.8 0.8 0.8 0.8 0.8 0.7 0.7   0   0   0   0   0   0   0   0
  0   0   0   0   0   0   0   0   0 0.7 0.8 0.8 0.8 0.9 0.9 0.9 0.9 0.9 0.9 0.9 0.9 0.9 0.9 0.9 0.9 0.8 0.8 0.8 0.7   0   0   0   0   0   0   0   0 0.7 0.8 0.8 0.9 0.9 0.9 0.9 0.9 0.9 0.8 0.8 0.7   0   0   0   0   0   0   0
  0   0   0   0   0   0   0   0   0 0.7 0.8 0.8 0.8 0.9 0.9 0.9 0.9 0.9 0.9 0.9 0.9 0.9 0.9 0.9 0.9 0.8 0.8 0.8 0.7 0.6 0.6 0.6 0.6 0.6 0.6 0.6 0.7 0.8 0.8 0.9 0.9 0.9 0.9 0.9 0.9 0.9 0.9 0.8 0.8 0.7   0   0   0   0   0   0
  0   0   0   0   0   0   0   0   0 0.7 0.7 0.8 0.8 0.9 0.9 0.9 0.9 0.9 0.9 0.9 0.9 0.9 0.9 0.9 0.9 0.8 0.8 0.7 0.7 0.6 0.6 0.6 0.6 0.6 0.6 0.6 0.7 0.8 0.8 0.9 0.9 0.9 0.9 0.9 0.9 0.9 0.9 0.8 0.8 0.7   0   0   0   0   0   0
  0   0   0   0   0   0   0   0   0 0.7 0.7 0.8 0.8 0.8 0.9 0.9 0.9 0.9 0.9 0.9 0.9 0.9 0.9 0.9 0.8 0.8 0.8 0.7 0.7   0   0   0   0   0   0   0   0 0.7 0.8 0.8 0.9 0.9 0.9 0.9 0.9 0.9 0.8 0.8 0.7   0   0   0   0   0   0   0
  0   0   0   0   0   0   0   0   0   0 0.7 0.7 0.8 0.8 0.8 0.8 0.9 0.9 0.9 0.9 0.9 0.9 0.8 0.8 0.8 0.8 0.7 0.7   0   0   0   0   0   0   0   0   0   0 0.7 0.7 0.8 0.8 0.8 0.8 0.8 0.8 0.7 0.7   0   0   0   0   0   0   0   0
  0   0   0   0   0   0   0   0   0   0 0.6 0.7 0.7 0.7 0.8 0.8 0.8 0.8 0.8 0.8 0.8 0.8 0.8 0.8 0.7 0.7 0.7   0   0   0   0   0   0   0   0   0   0   0   0   0   0 0.7 0.7 0.7 0.7 0.6 0.6   0   0   0   0   0   0   0   0   0
  0   0   0   0   0   0   0   0   0 0.6 0.6 0.6   0 0.7 0.7 0.7 0.7 0.8 0.8 0.8 0.8 0.7 0.7 0.7 0.7   0   0   0   0   0   0   0   0   0   0   0   0   0   0   0   0   0   0   0   0 0.6 0.6   0   0   0   0   0   0   0   0   0
  0   0   0   0   0   0   0   0 0.6 0.6 0.6   0   0   0   0 0.7 0.7 0.7 0.7 0.7 0.7 0.7 0.7   0   0   0   0   0   0   0   0   0   0   0   0   0   0   0   0   0   0   0   0   0   0 0.6 0.6 0.6   0   0   0   0   0   0   0   0
  0   0   0 0.7 0.7 0.7 0.7 0.6 0.6 0.6   0   0   0   0   0   0   0   0   0   0   0   0   0   0   0   0   0   0   0   0   0   0   0   0   0   0   0   0   0   0   0   0   0   0   0   0 0.6 0.6   0   0   0   0   0   0   0   0
  0   0 0.7 0.8 0.9 0.9 0.8 0.7 0.6   0   0   0   0   0   0   0   0   0   0   0   0   0   0   0   0   0   0   0   0   0   0   0   0   0   0   0   0   0   0   0   0   0   0   0   0   0 0.6 0.7 0.7 0.7 0.7   0   0   0   0   0
  0 0.7 0.8 0.9 0.9 0.9 0.9 0.8 0.7   0   0   0   0   0   0   0   0   0   0   0   0   0   0   0   0   0   0   0   0   0   0   0   0   0   0   0   0   0   0   0   0   0   0   0   0   0 0.8 0.8 0.9 0.9 0.8 0.8   0   0   0   0
  0 0.7 0.8 0.9 0.9 0.9 0.9 0.8 0.7   0   0   0   0   0   0   0   0   0   0   0   0   0   0   0   0   0   0   0   0   0   0   0   0   0   0   0   0   0   0   0   0   0   0   0   0 0.7 0.8 0.9 0.9 0.9 0.9 0.8 0.7   0   0   0
  0   0 0.7 0.8 0.9 0.9 0.8 0.7   0   0   0   0   0   0   0   0   0   0   0   0   0   0   0   0   0   0   0   0   0   0   0   0   0   0   0   0   0   0   0   0   0   0   0   0   0   0 0.8 0.8 0.9 0.9 0.8 0.8   0   0   0   0
  0   0   0 0.7 0.7 0.7 0.7   0   0   0   0   0   0   0   0   0   0   0   0   0   0   0   0   0   0   0   0   0   0   0   0   0   0   0   0   0   0   0   0   0   0   0   0   0   0   0   0 0.7 0.7 0.7 0.7   0   0   0   0   0
  0   0   0   0   0   0   0   0   0   0   0   0   0   0   0   0   0   0   0   0   0   0   0   0   0   0   0   0   0   0   0   0   0   0   0   0   0   0   0   0   0   0   0   0   0   0   0   0   0   0   0   0   0   0   0   0
  0   0   0   0   0   0   0   0   0   0   0   0   0   0   0   0   0   0   0   0   0   0   0   0   0   0   0   0   0   0   0   0   0   0   0   0   0   0   0   0   0   0   0   0   0   0   0   0   0   0   0   0   0   0   0   0
