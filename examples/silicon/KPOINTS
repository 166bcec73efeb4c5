A 6 by 6 by 6 mesh
0
Gamma
6 6 6
