EQUIPMENT
Katz wedding: Tue 2027-01-12 12:00 to Wed 2027-01-13 10:00
    2 x  meat oven      Convection oven #1-2
    3 x  meat warmer    Hot box #1-3
  300 x  meat dish set  Gold china #1-300
Roth wedding: Wed 2027-01-13 09:00 to Thu 2027-01-14 09:00
    1 x  meat oven             Convection oven #3
  100 x  meat dish set         Gold china #301-400
  100 x  rented meat dish set  Acme china #1-100
Stern brunch: Sun 2027-01-17 07:00 to 16:00
    1 x  dairy oven      Convection oven #1
    1 x  dairy warmer    Hot box #1
  120 x  dairy dish set  Blue china #1-120

CONVERSIONS
Burn out (meat to neutral), Rabbi Levi: Fri 2027-01-15 10:45 to 12:45
  1 x  oven    Convection oven #1
  1 x  warmer  Hot box #1
Seal for dairy (neutral to dairy), Rabbi Levi: Fri 2027-01-15 13:45 to 14:00
  1 x  oven    Convection oven #1
  1 x  warmer  Hot box #1

SHORTAGES
Roth wedding: 20 x dish set for meat food
