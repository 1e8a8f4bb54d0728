# Values an annuity by discounting each payment.
$2 == "interest" { rate = $3; print $1, rate }
$2 == "annuity" {
  value = 0
  for (year = 1; year <= $4; year++) value += $3 / (1 + rate) ^ year
  printf "%s %.2f\n", $1, value
}
{ fflush() }
