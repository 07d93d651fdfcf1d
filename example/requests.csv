id,trace,amount
R1,011000010000001,
R2,011000010000002,1000.00
R3,011000010000002,1600.00
R4,011000010000001,20.00
R5,011000010000003,
R6,011000010000004,
R7,011000010000009,5.00
