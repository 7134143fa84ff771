date,action,security,shares,amount,fee,ratio,lot,note
2016-03-14,buy,ACME,200,4200.00,9.95,,first,Opening purchase
2017-08-02,buy,ACME,100,3650.00,9.95,,bonus,Bought with the 2017 bonus
2018-01-22,buy,BOLT,500,6125.00,9.95,,,
2018-11-05,buy,ACME,60,3480.00,9.95,,,
2019-06-10,split,ACME,,,,3 for 1,,
2020-03-23,sell,BOLT,150,1230.00,4.95,,,
2020-04-06,buy,BOLT,400,3160.00,4.95,,,
2021-11-15,buy,ACME,120,4920.00,,,peak,
2022-05-09,sell,ACME,450,12600.00,4.95,,peak; 2018-11-05; bonus=150,Broker's letter of 9 May
2022-09-01,split,BOLT,,,,1 for 4,,Reverse split
2022-09-02,sell,BOLT,0.5,21.40,,,2020-04-06,Cash in lieu of a fraction
2023-02-27,buy,ACME,12.5,331.25,,,,Reinvested dividend
2024-07-18,sell,ACME,400,14200.00,4.95,,bonus=150; first=250,
2025-03-03,sell,BOLT,100,5150.00,4.95,,,
