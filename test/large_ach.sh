#!/bin/sh
# Runs the built program with --ach on the largest section that a bank file can hold, and on one
# more record than that. It then reads the file back, as a bank would.
set -eu

awk 'BEGIN {
  print "trace,date,direction,routing,account,name,amount,account_type,class"
  for (i = 0; i < 1000; i++)
    printf "%015d,2027-01-05,%s,021000021,%d,Zoë,5000.00,savings,PPD\n", i, i % 2 ? "debit" : "credit", i
}' > originals.csv

awk 'BEGIN {
  print "id,trace,amount"
  for (i = 0; i < 1000000; i++) printf "R%d,%015d,5\n", i, i % 1000
}' > too-many.csv

sed '$d' too-many.csv > requests.csv
printf 'date,kind\n2027-01-01,holiday\n' > calendar.csv
printf 'bank_routing,bank_name,company_name,company_id\n011000015,Bank,Acme,1123456789\n' > bank.csv
mkdir sent

build() { "$PROGRAM" originals.csv "$1" calendar.csv sent --date 2027-01-07 --ach bank.csv; }

build too-many.csv > printed 2>&1 || echo "exit $?" >> printed
ls -A sent >> printed
build requests.csv >> printed

LC_ALL=C awk '
  length != 94 || /[^ -~]/ { print "bad line " NR }
  /^6/ {
    if (substr($0, 88) + 0 != ++records) print "bad sequence on line " NR
    hash = (hash + substr($0, 4, 8)) % 10000000000
    cents[substr($0, 2, 2)] += substr($0, 30, 10)
  }
  /^8/ { print substr($0, 1, 44) }
  /^90/ { print substr($0, 1, 55) }
  END { printf "%d lines: %d %.0f %d %d\n", NR, records, hash, cents["37"], cents["32"] }
' sent/0001/batch.ach >> printed

diff - printed <<'END'
reversals: the bank file's count of records is too large, so split the requests
exit 2
batch 0001: 999999 reversed, 0 rejected, debits 2500000.00, credits 2499995.00
bank file A: sequence 0000001 to 0999999, hash 9999899998
82009999999999899998000250000000000249999500
9000001100001009999999999899998000250000000000249999500
1000010 lines: 999999 9999899998 250000000 249999500
END
