# Values an annuity by the closed formula.
import sys

for line in sys.stdin:
    number, kind, *values = line.split()
    if kind == "interest":
        figure = rate = float(values[0])
    else:
        payment, years = float(values[0]), int(values[1])
        figure = payment * (1 - (1 + rate) ** -years) / rate
    print(number, figure, flush=True)
