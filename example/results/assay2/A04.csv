seconds,reading
0,0.045
600,0.482
