# A rough sketch of the rivers around Manaus. It's not fit for navigation.
# Each channel's points run from its lower end to its upper end.

channel Amazonas
  width 3000
  km 1440
  point -3.140 -59.350
  point -3.160 -59.500
  point -3.090 -59.630
  point -3.050 -59.750
  point -3.080 -59.850
  point -3.130 -59.900
  landing -3.130 -59.370 Jatuarana

channel Negro
  width 3000
  flows-into Amazonas
  point -3.130 -59.900
  point -3.160 -59.980
  point -3.155 -60.030
  point -3.120 -60.090
  point -3.070 -60.150
  landing -3.142 -60.027 Manaus

channel Solimões
  width 2500
  flows-into Amazonas
  point -3.130 -59.900
  point -3.200 -59.910
  point -3.270 -59.980
  point -3.300 -60.100
  point -3.310 -60.200
  landing -3.299 -60.190 Iranduba

# This runs behind Careiro Island. Its ends are drawn at the banks of the rivers that it joins.
channel Paraná do Careiro
  width 600
  flows-into Amazonas
  flows-from Solimões
  point -3.162 -59.525
  point -3.210 -59.650
  point -3.220 -59.750
  point -3.200 -59.830
  point -3.195 -59.898
  landing -3.198 -59.826 Careiro da Várzea
