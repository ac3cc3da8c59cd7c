# name  x  off-net  height  shots
pin     1.2 0.8 3.1   20:4 11:2 6
pin     1.5 0.8 3.1   20:5 11:2 8 6 4.5
pin     1.8 0.6 3.1   20:3 8:2
inside  2.8 1.0 3.05  19:3 11:2 6
inside  3.1 1.2 3.0   18:2 8
on-2    4.5 1.5 2.9   12:2 7
