# The 2,400 marks of a rota that sparse.py times, in which judges r to r + 3 score routine r. Each
# line is one of its 200 events, and has three routines in order, with four marks for each.
#
# They're stored, and not drawn, because the owner sent this very meet as one that was too slow,
# along with the summary that it should get. There's no seed to draw it from.
14.33 13.82 13.77 14.0 12.56 13.08 13.3 13.13 12.99 13.35 13.39 13.19
13.58 13.7 13.48 13.67 13.69 13.37 13.88 13.49 13.39 13.78 13.38 13.42
14.59 14.32 14.18 14.21 10.95 11.17 11.18 11.12 13.16 13.55 13.43 13.34
11.88 12.18 11.97 11.76 13.17 12.84 13.22 12.95 13.47 13.47 13.63 13.46
14.34 14.12 14.36 14.7 12.59 12.28 12.57 12.63 13.81 14.07 13.5 13.65
13.49 13.0 13.11 13.12 13.12 13.46 13.06 13.34 13.48 13.17 13.37 13.29
10.57 10.76 10.92 10.67 12.81 12.78 12.78 13.14 13.47 13.32 13.82 13.43
13.85 14.13 14.22 13.96 14.26 14.28 13.69 13.91 13.36 13.13 12.99 13.0
15.03 15.15 14.7 14.98 13.03 12.74 12.91 12.85 12.44 12.52 12.31 12.43
12.88 12.9 12.81 12.67 13.48 13.35 13.6 13.5 13.04 12.89 13.22 13.1
12.76 12.76 12.73 12.68 12.98 12.86 12.93 12.95 12.0 11.93 12.11 12.3
12.13 12.34 12.51 12.0 13.93 13.48 13.31 13.75 14.08 13.79 14.17 14.02
13.66 13.73 13.6 13.44 12.28 12.17 12.46 12.87 13.13 13.54 13.79 13.36
12.35 12.73 12.2 12.07 14.0 13.76 14.3 14.4 11.0 11.24 11.12 11.0
12.22 12.2 12.1 12.35 11.98 11.63 11.8 11.7 12.27 12.55 12.03 12.4
11.7 11.52 12.19 11.66 13.32 13.41 13.72 13.39 11.82 11.85 11.57 11.39
13.42 13.21 12.79 13.47 12.58 12.75 12.9 13.14 12.8 12.64 12.7 12.44
14.2 13.87 13.92 13.83 13.14 13.08 12.88 12.55 12.88 12.78 12.87 13.3
12.06 11.73 12.36 11.67 12.99 13.55 12.63 13.17 13.42 12.81 13.3 13.2
12.75 13.15 13.08 12.9 11.5 11.76 11.31 11.49 12.67 12.5 12.39 12.91
14.12 14.0 13.74 14.33 12.35 12.58 12.87 12.83 13.1 12.89 13.12 12.96
13.6 13.48 13.45 12.93 13.6 13.23 13.18 13.12 12.58 12.36 12.61 13.46
11.19 10.83 11.87 10.48 13.16 13.69 12.89 13.39 13.19 12.18 12.55 12.8
11.84 12.22 12.6 12.33 12.46 12.67 13.08 12.32 13.81 13.62 13.76 13.54
13.75 13.46 13.67 13.74 11.85 11.7 12.29 11.82 10.98 11.15 10.36 11.01
14.8 14.26 14.57 14.39 12.32 13.03 12.51 12.15 12.96 12.43 12.43 12.81
13.14 13.42 13.37 13.31 11.64 11.99 11.65 11.58 13.99 13.79 13.59 13.88
11.51 11.49 11.43 11.52 12.67 13.09 12.89 12.82 13.34 13.22 12.69 13.01
13.31 13.28 13.11 13.94 12.47 12.19 12.76 12.68 13.28 13.38 13.4 13.44
13.26 13.16 13.21 13.11 12.74 12.91 12.85 12.83 13.3 13.3 13.29 13.56
13.45 13.26 13.36 13.15 13.85 14.08 13.6 14.06 12.49 11.85 12.13 12.39
12.68 12.7 12.82 13.26 12.48 12.76 12.94 12.51 12.54 12.26 12.33 12.52
14.47 14.52 14.37 14.34 13.74 13.88 13.78 13.6 12.81 12.63 12.24 12.04
12.83 12.76 12.54 13.2 11.82 11.86 12.33 11.68 13.15 13.56 13.04 13.24
13.9 13.11 13.66 13.67 12.06 12.17 12.51 12.14 13.42 13.4 13.43 12.98
12.64 12.5 12.23 12.57 14.86 15.0 15.06 14.82 12.37 12.99 12.09 12.43
13.13 12.79 13.05 13.29 11.98 12.45 12.56 12.45 12.95 13.24 12.91 12.3
12.2 12.22 11.78 12.22 12.1 11.87 12.19 12.57 12.33 12.73 12.66 12.99
12.98 13.16 13.19 12.49 11.99 11.7 11.35 11.38 13.21 13.08 13.13 13.54
13.04 13.53 13.91 13.06 13.25 13.51 12.46 13.04 12.91 12.07 12.45 12.54
11.26 11.54 11.68 12.0 14.75 14.6 14.72 14.55 13.05 13.53 12.73 12.87
13.91 13.23 13.75 13.56 13.67 14.42 13.81 13.76 14.84 14.79 14.38 14.49
12.44 12.34 12.56 12.6 12.63 12.78 12.71 12.67 13.2 13.3 13.41 13.36
12.14 12.34 12.42 12.19 13.24 13.37 13.47 13.01 14.31 14.4 14.44 14.12
12.27 12.38 12.35 12.61 11.93 11.36 11.79 12.18 12.73 12.94 13.37 13.24
14.16 14.56 14.15 13.61 12.94 13.02 12.44 12.59 13.12 12.09 12.4 12.51
12.26 12.38 12.16 12.48 13.39 13.52 13.89 14.1 12.92 12.76 12.81 12.84
13.2 13.23 13.18 12.96 12.29 12.43 12.3 12.21 13.88 13.6 13.39 13.32
13.5 13.39 13.47 13.43 12.97 12.92 12.88 13.29 14.28 14.38 14.58 14.12
12.15 12.3 12.45 12.55 12.89 12.92 12.77 12.21 14.32 14.64 13.99 14.53
14.26 13.57 14.43 13.44 12.83 13.46 12.75 13.28 12.16 11.63 12.1 11.61
11.68 12.32 11.91 12.43 13.63 13.3 13.71 13.69 12.71 13.26 13.35 13.24
10.38 10.61 10.59 10.53 13.35 13.29 13.27 13.55 13.23 13.45 13.64 13.42
11.41 11.37 11.32 11.79 12.31 11.62 11.88 12.18 14.1 14.25 14.36 14.47
13.86 14.28 14.14 13.71 15.75 15.64 15.3 15.28 12.24 11.83 11.83 12.11
11.99 12.05 12.48 12.4 12.05 12.65 12.43 12.45 12.72 12.7 12.7 12.61
14.16 13.86 14.11 13.75 14.23 14.27 14.24 14.43 12.57 12.4 12.5 12.41
11.84 12.21 11.94 11.97 12.21 12.23 12.13 12.02 13.17 13.17 13.19 13.11
11.94 12.3 12.03 12.08 12.45 12.47 12.52 11.89 12.8 12.85 12.97 13.11
13.34 13.43 13.48 13.39 12.69 13.3 12.96 13.15 13.64 13.66 13.97 13.8
13.36 13.62 13.27 13.3 12.63 12.68 12.43 12.24 12.54 12.16 11.87 11.92
14.06 14.11 13.89 14.38 12.55 12.65 12.71 12.45 12.39 12.65 12.66 12.42
12.48 12.57 12.57 13.02 13.22 13.09 13.6 13.23 12.2 12.92 12.49 12.53
12.05 11.79 11.63 11.97 14.56 14.33 15.18 15.05 11.83 12.18 12.13 11.76
12.83 13.33 12.64 12.6 12.3 11.95 11.6 12.08 13.06 12.93 13.29 13.53
13.79 14.25 14.25 14.04 13.29 13.38 13.33 13.47 13.08 13.18 13.01 12.76
14.87 14.68 14.81 14.72 13.71 14.05 13.98 13.41 11.9 11.99 11.67 11.91
13.01 12.67 12.84 12.87 11.74 11.86 12.14 11.94 12.84 13.29 13.32 13.25
12.53 12.38 12.29 12.44 11.77 11.91 12.22 11.9 14.17 14.08 13.87 13.39
13.62 13.65 13.22 13.94 11.45 11.21 11.62 11.74 12.08 12.34 12.7 12.86
13.43 13.55 13.69 12.86 13.16 13.43 12.77 13.03 13.54 13.08 13.53 13.1
12.92 13.53 13.26 13.46 11.89 11.51 11.97 12.07 14.73 15.1 14.94 15.15
13.43 13.26 13.55 12.96 14.3 14.67 14.42 14.15 14.26 14.02 13.6 13.96
12.96 12.7 12.63 12.58 12.01 12.23 11.62 11.96 13.33 12.8 12.96 12.83
13.11 13.4 13.4 13.4 12.56 12.54 12.01 11.9 13.54 13.49 13.44 13.77
13.86 13.49 13.94 14.31 12.54 13.27 13.58 13.09 12.73 13.05 12.54 12.39
13.94 13.32 13.34 13.44 11.86 11.86 11.87 12.03 13.89 13.82 14.04 13.8
15.03 15.04 15.07 14.93 13.9 13.41 13.65 13.46 13.06 13.27 12.49 13.18
14.07 13.71 14.46 13.77 12.53 12.92 12.36 12.48 14.54 13.9 13.93 14.12
13.92 14.02 13.97 13.71 13.26 13.02 13.45 13.07 11.98 11.64 11.84 11.73
12.65 12.67 12.03 11.99 12.43 11.92 11.97 12.48 12.24 11.99 12.45 12.66
13.43 13.62 14.12 13.29 13.5 13.59 13.18 13.3 14.38 13.64 14.4 13.93
14.2 14.37 14.42 14.79 12.54 13.08 12.79 12.68 13.69 14.04 13.96 13.81
12.51 12.37 12.13 12.01 12.22 12.44 12.15 12.43 14.58 14.47 14.59 14.9
12.65 12.71 13.02 12.33 14.32 14.66 13.86 14.29 11.77 10.93 11.33 11.69
13.4 13.63 13.59 13.58 13.67 13.71 13.51 13.8 12.31 11.94 11.83 12.13
13.92 13.63 13.87 13.43 12.92 13.29 13.01 13.5 13.0 12.61 12.85 12.64
12.61 12.73 12.19 12.29 12.42 12.08 12.22 12.12 12.68 12.92 13.06 13.04
12.96 12.98 13.16 12.59 11.8 11.76 11.9 12.28 12.39 12.28 12.84 12.31
12.8 13.15 12.96 12.79 13.48 13.0 12.96 12.84 12.61 12.77 12.63 12.54
12.68 12.56 12.49 12.32 13.49 13.35 13.07 13.34 12.87 12.64 12.82 13.08
12.0 12.3 11.87 11.94 11.86 11.8 11.7 11.89 13.83 13.71 13.69 13.76
12.92 12.92 13.02 13.64 12.85 12.69 13.43 12.46 12.5 13.35 11.94 13.15
14.98 14.2 14.89 14.86 12.36 13.16 12.86 12.51 13.51 13.0 12.75 12.85
12.0 11.94 12.09 11.44 12.66 12.66 12.4 12.38 13.0 12.36 12.47 13.26
12.24 11.85 12.61 12.77 13.99 14.51 14.71 14.2 14.5 14.43 14.41 14.34
12.26 11.9 12.17 12.23 12.07 12.26 12.05 12.12 13.04 12.9 13.13 12.95
12.94 13.41 13.02 13.25 12.52 11.65 12.35 11.93 14.07 14.49 14.39 14.35
13.08 12.93 12.54 12.89 13.69 13.75 13.63 13.13 13.4 13.48 13.18 13.17
13.29 13.2 13.51 13.42 14.09 14.15 14.08 13.69 14.47 14.78 14.18 14.38
12.99 12.5 12.85 12.38 12.91 12.92 12.7 13.24 12.64 12.48 12.92 12.42
12.32 12.76 12.29 12.38 12.85 12.18 12.2 12.15 12.18 12.32 12.13 12.31
12.76 12.46 12.28 12.46 12.95 12.35 13.06 12.13 11.65 11.74 11.63 12.18
12.72 12.69 13.01 12.79 13.69 14.29 13.91 14.26 12.02 11.91 11.81 11.75
12.49 12.68 12.49 12.51 13.85 13.61 13.65 13.83 12.23 12.21 12.06 11.69
12.7 12.47 12.19 12.52 12.34 12.17 12.32 12.32 13.53 13.97 13.69 13.58
13.02 13.16 12.61 13.32 13.37 13.1 13.62 13.05 14.45 14.36 14.11 14.64
13.3 13.08 13.18 12.92 11.96 12.16 12.08 12.15 13.13 13.18 13.01 12.93
12.29 12.45 12.4 12.88 12.04 12.06 12.15 12.05 12.74 13.01 13.1 12.97
15.63 15.69 15.76 15.52 12.94 13.0 12.5 13.29 12.52 11.73 12.84 12.24
12.88 13.44 13.41 13.05 13.22 13.24 12.89 13.27 11.61 12.09 12.08 11.82
12.82 12.9 12.72 13.0 14.08 14.09 14.1 13.8 13.01 13.55 13.31 13.2
13.86 13.51 13.3 13.56 14.04 13.91 14.31 13.32 12.42 12.54 12.28 12.15
14.8 14.58 13.89 15.27 11.53 11.02 12.08 11.63 13.0 13.88 13.09 13.25
12.66 12.37 12.26 12.61 12.67 12.69 12.72 12.72 13.49 13.45 13.89 13.55
13.12 13.51 13.4 12.71 12.82 12.16 11.79 12.51 14.57 14.35 14.79 14.87
12.39 13.2 12.95 12.8 13.65 13.88 13.62 13.75 12.81 12.68 12.63 12.35
12.93 13.0 12.79 12.66 13.53 13.19 13.12 13.1 13.85 13.99 13.91 14.24
11.59 11.35 11.57 12.0 12.92 12.85 13.39 12.85 14.76 15.03 14.5 14.5
13.59 13.2 13.88 13.52 13.42 13.95 13.71 13.56 12.02 11.78 12.06 11.89
13.02 12.62 12.93 12.69 12.4 12.27 12.07 12.17 13.25 13.33 13.24 13.48
12.08 11.98 12.01 11.83 12.65 12.78 12.62 13.29 10.9 10.69 11.15 10.29
13.13 13.43 12.96 12.77 12.51 11.05 11.4 11.61 12.68 12.65 12.84 13.05
12.5 12.62 12.9 13.09 12.86 13.13 13.35 12.99 13.33 13.1 13.44 12.95
12.26 11.78 11.53 12.1 12.08 11.93 12.54 12.19 12.09 12.62 12.61 12.52
12.71 12.12 12.06 12.02 13.12 12.73 12.6 13.08 13.06 12.94 13.05 13.2
12.7 12.9 12.9 12.96 12.66 12.76 12.24 12.3 12.77 12.68 12.58 12.81
11.5 11.36 11.62 11.41 11.55 11.87 11.58 11.92 12.78 12.69 12.57 12.55
13.93 14.14 14.07 13.61 13.94 13.59 13.2 13.65 13.56 12.85 13.32 13.38
11.5 11.95 11.82 12.2 11.37 11.38 11.57 11.92 12.46 12.57 12.44 12.58
14.4 14.74 14.14 14.09 13.46 12.89 13.42 13.03 12.29 12.29 12.03 12.43
13.24 12.74 13.57 13.11 12.43 12.77 12.68 13.24 12.48 12.83 12.98 12.57
13.99 14.55 14.15 14.08 13.89 13.61 13.86 14.13 12.76 12.89 13.03 13.31
13.28 13.45 13.25 13.0 13.07 13.21 12.94 12.77 15.04 14.52 14.54 14.53
13.38 13.53 13.78 13.18 11.97 12.17 11.92 12.12 13.28 12.84 13.12 13.19
13.04 13.08 13.85 13.14 13.3 13.57 13.15 13.78 12.84 12.45 13.02 12.63
12.87 13.83 13.11 13.0 13.66 13.42 13.3 13.24 13.64 13.49 13.67 14.0
12.84 13.22 13.07 13.37 12.9 12.92 12.95 12.83 12.59 12.89 12.64 12.78
11.83 12.19 11.95 12.04 11.76 11.63 11.51 11.62 12.25 11.81 12.31 12.1
13.39 13.7 13.58 13.6 13.2 13.24 13.02 13.09 13.4 13.14 13.2 13.63
13.28 13.63 13.65 13.49 13.1 13.72 13.07 13.05 12.68 12.08 12.07 12.77
14.92 14.8 15.26 15.01 11.88 12.56 12.14 12.27 13.49 13.53 13.57 12.94
13.86 13.69 12.94 13.27 14.88 14.11 14.13 14.64 11.25 11.32 11.65 11.23
13.74 14.25 13.79 13.95 12.64 12.46 12.12 12.06 14.22 13.91 13.97 14.24
13.29 12.92 12.91 12.58 14.1 13.65 13.92 14.36 13.64 13.19 13.49 13.84
11.65 12.17 12.35 11.75 12.96 13.23 12.29 12.66 13.28 12.5 12.97 13.02
11.97 12.41 12.73 12.37 13.7 13.83 13.58 13.34 12.64 12.62 12.28 12.19
12.77 12.71 13.01 12.57 13.02 13.08 13.19 13.34 11.99 11.99 12.45 12.17
12.74 13.54 13.16 13.34 13.04 12.75 13.0 12.81 14.07 13.8 13.46 13.46
11.88 11.59 11.68 12.22 14.18 13.76 14.04 13.54 12.06 12.3 12.01 12.34
14.33 14.29 14.46 14.28 13.06 13.21 12.9 13.09 12.49 12.49 12.15 12.7
13.34 12.87 13.09 13.78 12.18 12.68 12.94 12.25 14.18 14.56 13.9 13.95
13.72 13.49 13.26 13.58 12.03 12.22 12.54 12.26 13.46 13.63 13.19 13.06
13.45 13.0 13.19 13.36 12.62 12.55 12.74 12.59 13.14 13.37 13.75 13.7
12.65 12.62 12.35 12.47 13.15 13.15 13.08 13.3 13.53 13.19 13.72 13.28
14.15 14.4 14.35 14.41 12.7 12.38 12.33 12.18 12.65 12.31 12.54 12.8
11.84 11.73 12.09 12.22 12.76 12.88 12.85 13.19 13.39 13.58 13.38 13.51
12.85 12.81 13.06 12.81 13.3 13.38 13.39 13.68 13.46 13.45 13.51 13.21
13.3 13.65 12.91 13.04 13.26 12.86 13.07 12.68 13.0 13.24 12.97 12.77
11.95 11.33 11.81 11.63 12.94 12.81 13.18 13.55 12.51 12.76 12.94 12.74
12.92 12.75 12.79 12.66 13.08 13.08 12.76 12.79 13.53 13.19 13.5 14.29
12.74 13.0 13.37 13.17 11.85 12.22 11.97 12.37 14.05 13.54 13.71 13.76
12.15 12.2 12.28 12.14 14.04 13.73 13.5 13.56 12.09 11.91 11.94 11.67
14.46 14.23 14.13 14.27 13.36 13.03 12.79 12.99 12.14 12.14 12.35 12.25
13.24 13.44 13.4 13.76 13.26 13.4 13.42 13.5 14.13 14.36 14.13 14.31
12.8 12.56 12.68 12.44 13.67 13.84 13.81 13.7 12.26 11.81 11.8 12.25
13.36 13.31 13.22 13.06 12.29 12.21 12.19 12.58 13.1 13.02 13.22 13.86
12.75 12.86 13.29 13.56 11.59 12.09 12.28 11.96 13.28 13.68 13.24 13.2
12.95 12.39 12.78 12.11 14.15 14.19 13.8 14.31 13.26 12.57 12.73 13.06
11.04 11.75 11.64 11.46 14.46 14.58 14.48 14.49 12.78 12.5 12.32 12.98
13.15 13.66 14.12 13.38 12.43 13.15 12.44 12.85 13.31 12.94 13.31 13.14
13.21 13.33 13.13 13.32 12.42 12.39 12.7 12.35 12.75 13.51 12.84 13.07
13.28 12.92 12.67 13.42 12.38 12.27 12.73 12.28 14.16 14.19 14.2 13.96
12.27 11.85 11.65 12.28 13.04 13.08 13.51 13.07 12.05 12.41 12.2 12.27
12.51 11.98 12.29 11.9 12.04 12.25 12.61 12.18 11.98 12.44 11.99 12.19
13.89 13.2 13.53 13.64 12.29 12.83 12.94 12.29 13.11 13.25 12.85 13.11
13.96 13.61 13.48 13.62 11.49 11.73 11.91 11.41 13.59 13.65 13.47 13.33
14.04 13.88 13.93 14.22 14.08 14.45 14.42 14.52 11.64 12.16 12.28 12.12
12.53 12.53 12.37 12.73 13.27 13.54 13.77 13.28 11.53 12.04 11.3 11.35
13.93 13.3 13.39 13.22 13.03 13.15 12.85 13.03 12.75 12.84 12.85 12.82
11.36 11.21 11.42 11.29 13.9 13.81 13.3 13.94 11.6 11.28 11.75 11.36
13.37 13.85 13.42 13.18 12.35 11.49 11.48 11.24 13.35 13.03 13.1 13.67
12.64 12.85 13.0 12.84 12.36 12.83 12.45 12.86 12.68 12.55 12.86 12.68
12.17 12.08 12.06 12.02 13.07 12.75 13.03 13.28 12.84 12.68 13.14 13.33
14.62 14.47 14.53 14.65 13.63 13.52 13.51 13.51 13.34 13.38 13.32 13.56
12.77 12.45 12.7 12.05 11.56 11.78 11.36 11.89 12.55 11.79 12.35 11.96
13.44 13.72 13.29 12.98 13.52 13.37 13.54 13.52 11.47 11.41 11.71 11.51
12.95 13.01 13.02 12.91 13.92 13.56 13.13 13.39 11.79 11.73 11.76 11.32
14.11 14.34 14.24 14.36 14.91 14.83 14.86 15.21 13.38 13.77 13.71 13.57
12.33 12.62 12.27 12.78 13.15 12.79 13.03 12.96 12.46 12.72 12.68 12.29
12.06 12.12 12.11 12.44 12.29 11.95 12.57 12.58 13.59 14.13 14.0 14.0
14.03 14.22 14.12 14.05 12.45 12.61 12.35 12.39 14.04 13.3 13.56 13.44
12.57 12.41 12.87 12.83 13.39 13.38 13.73 13.38 13.71 14.13 13.91 14.45
15.05 14.61 14.9 14.47 14.99 15.21 15.05 14.79 13.04 12.98 13.08 13.29
14.11 13.66 13.78 14.35 12.18 12.62 12.58 12.37 12.52 12.15 12.54 12.53
12.41 12.29 12.67 12.61 12.96 13.43 13.42 13.26 13.17 13.75 13.61 13.43
13.0 12.55 12.47 12.66 13.4 13.32 13.39 13.38 13.13 13.89 13.44 13.39
13.23 13.06 13.22 13.11 13.7 14.34 13.91 13.82 12.79 13.07 13.08 12.98
13.14 12.69 13.26 13.35 12.69 13.16 12.84 12.69 12.19 11.94 11.89 12.26
13.46 13.25 13.52 13.71 13.53 13.49 13.16 13.48 13.29 13.09 13.49 13.42
