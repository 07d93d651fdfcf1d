#!/bin/sh
# Runs the built program, $PROGRAM, twice on the same requests. It starts in an empty folder.
set -eu

cat > originals.csv <<'END'
trace,date,direction,routing,account,name,amount
1,2027-01-05,debit,011000015,0042,Ann Lee,100.00
END
printf 'id,trace,amount\nR1,1,30\nR2,9,5\n' > requests.csv
printf 'date,kind\n2027-01-01,holiday\n' > calendar.csv
mkdir sent

build() { "$PROGRAM" originals.csv requests.csv calendar.csv sent --date 2027-01-07; }

build > printed
build >> printed
diff - printed <<'END'
batch 0001: 1 reversed, 1 rejected, debits 0.00, credits 30.00
batch 0002: 0 reversed, 2 rejected, debits 0.00, credits 0.00
END
grep -qF '"totals":{"records":1,"debits":0.00,"credits":30.00}' sent/0001/batch.json
grep -qF "\"'R1\",\"1\",\"30.00\",\"repeated_request\"" sent/0002/rejected.csv
echo "0002 $(cat sent/0002/checksum.txt)" | diff - sent/latest.txt

# README.md says that a checksum can be checked by hand.
cat sent/*/batch.json | sha256sum | cut -d ' ' -f 1 | diff - sent/0002/checksum.txt
