# Values an annuity by recursion. It has a bug: its cache outlasts a change of interest rate.
import functools
import sys


@functools.lru_cache(maxsize=None)
def factor(years):
    return 0 if years == 0 else (1 + factor(years - 1)) / (1 + rate)


for line in sys.stdin:
    number, kind, *values = line.split()
    if kind == "interest":
        figure = rate = float(values[0])
    else:
        figure = round(float(values[0]) * factor(int(values[1])), 4)
    print(number, figure, flush=True)
