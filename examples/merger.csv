date,action,security,shares,amount,ratio,into,percent,lot,note
2019-01-10,buy,ACME,100,1000.00,,,,first,
2020-01-10,buy,ACME,100,3000.00,,,,bonus,
2021-06-01,spinoff,ACME,,,0.5 for 1,BOLT,20,,
2021-09-01,merge,ACME,,,1 for 1,NOVA,,,Change of name
2022-03-01,sell,NOVA,50,2500.00,,,,ACME/bonus,
