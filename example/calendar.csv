date,kind
2026-12-25,holiday
2027-01-01,holiday
2027-01-18,holiday
