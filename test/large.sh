#!/bin/sh
# Runs the built program on 200,000 originals and 600,000 requests, and then on those requests again.
set -eu

awk 'BEGIN {
  print "trace,date,direction,routing,account,name,amount"
  for (i = 0; i < 200000; i++)
    printf "%015d,2027-01-05,%s,011000015,%d,Ann Lee,100.00\n", i, i % 2 ? "debit" : "credit", i
}' > originals.csv

# Each original gets three requests for 40.00, of which two fit.
awk 'BEGIN {
  print "id,trace,amount"
  for (i = 0; i < 600000; i++) printf "R%d,%015d,40\n", i, i % 200000
}' > requests.csv

printf 'date,kind\n2027-01-01,holiday\n' > calendar.csv
mkdir sent

build() { "$PROGRAM" originals.csv requests.csv calendar.csv sent --date 2027-01-07; }

build > printed
build >> printed
diff - printed <<'END'
batch 0001: 400000 reversed, 200000 rejected, debits 8000000.00, credits 8000000.00
batch 0002: 0 reversed, 600000 rejected, debits 0.00, credits 0.00
END
