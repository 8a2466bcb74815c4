# A red diamond on a green stem.
thread red
0 0
30 30
0 60
-30 30
0 0
thread green
0 -30
0 -60
end
