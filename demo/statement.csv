date,payee,amount
2026-01-04,App store,9.99
2026-01-06,Swimming pool,6.50
2026-01-09,Window cleaner,25.00
2026-01-13,Swimming pool,6.50
2026-01-14,Game store,4.99
2026-01-17,Bookshop,18.20
2026-01-20,Electricity,95.40
2026-01-21,Swimming pool,6.50
2026-01-23,App store,2.49
2026-01-27,Swimming pool,6.50
2026-01-31,Landlord,950.00
2026-02-04,App store,9.99
2026-02-10,Swimming pool,6.50
2026-02-11,Window cleaner,25.00
2026-02-14,Game store,4.99
2026-02-17,Swimming pool,6.50
2026-02-20,Electricity,88.15
2026-02-23,App store,2.49
2026-02-24,Swimming pool,6.50
2026-02-28,Landlord,950.00
2026-03-02,Bookshop,7.99
2026-03-04,App store,3.99
2026-03-05,App store,9.99
2026-03-09,Bookshop,31.00
2026-03-12,App store,14.00
2026-03-13,Window cleaner,25.00
2026-03-14,Game store,4.99
2026-03-15,Game store,4.99
2026-03-20,Electricity,74.90
2026-03-21,Game store,4.49
2026-03-31,Landlord,950.00
2026-04-04,App store,9.99
2026-04-04,Game store,3.99
2026-04-05,App store,9.99
2026-04-14,Game store,4.99
2026-04-15,Window cleaner,25.00
2026-04-18,Game store,3.49
2026-04-20,Electricity,63.05
2026-04-23,App store,2.49
2026-05-01,Landlord,950.00
2026-05-04,App store,10.99
2026-05-14,Game store,4.99
2026-05-16,Window cleaner,25.00
2026-05-23,App store,2.49
2026-05-31,Landlord,950.00
2026-06-04,App store,10.99
2026-06-11,Bookshop,12.50
2026-06-14,Game store,4.99
2026-06-18,Window cleaner,25.00
2026-06-23,App store,2.49
2026-06-30,Landlord,950.00
