# A carton sealer. Angles are in degrees, delays in milliseconds and speeds in rpm.
device Leimdüse output 0 on-delay 12 off-delay 8
device Greifer  output 1 on-delay 35 off-delay 25
device Presse   output 2 delay 20
device Sauger   output 3 delay 20

pulse Leimdüse 345 25    # crosses zero
pulse Leimdüse 50 70
pulse Greifer  100 210
pulse Presse   230 320
pulse Sauger   120 230

forbid Leimdüse Greifer
forbid Leimdüse Presse
forbid Greifer Presse

band 0 60
band 60 150
band 150 300
