interest 0.03
annuity 1000 10
annuity 2500 20
interest 0.05
annuity 1000 10
annuity 400 5
