date,close,dividend
2019-01-31,20.00,
2019-02-28,20.23,
2019-03-31,20.16,0.23
2019-04-30,20.12,
2019-05-31,20.12,
2019-06-30,20.15,0.23
2019-07-31,20.58,
2019-08-31,21.11,
2019-09-30,21.02,0.24
2019-10-31,21.21,
2019-11-30,21.26,
2019-12-31,21.02,0.24
2020-01-31,20.75,
2020-02-29,20.13,
2020-03-31,18.92,0.22
2020-04-30,19.85,
2020-05-31,20.71,
2020-06-30,20.42,0.23
2020-07-31,20.03,
2020-08-31,20.10,
2020-09-30,19.92,0.23
2020-10-31,19.92,
2020-11-30,20.40,
2020-12-31,20.12,0.23
2021-01-31,19.90,
2021-02-28,20.16,
2021-03-31,19.85,0.23
2021-04-30,20.06,
2021-05-31,20.10,
2021-06-30,20.10,0.23
2021-07-31,20.09,
2021-08-31,19.97,
2021-09-30,19.80,0.23
2021-10-31,20.26,
2021-11-30,20.34,
2021-12-31,20.12,0.23
2022-01-31,19.68,
2022-02-28,19.67,
2022-03-31,19.49,0.22
2022-04-30,19.23,
2022-05-31,19.00,
2022-06-30,18.15,0.21
2022-07-31,18.32,
2022-08-31,18.00,
2022-09-30,17.80,0.20
2022-10-31,18.21,
2022-11-30,18.08,
2022-12-31,17.94,0.20
2023-01-31,17.98,
2023-02-28,18.18,
2023-03-31,18.24,0.21
2023-04-30,18.29,
2023-05-31,18.35,
2023-06-30,18.23,0.21
2023-07-31,18.48,
2023-08-31,18.89,
2023-09-30,19.04,0.22
2023-10-31,19.11,
2023-11-30,19.31,
2023-12-31,18.86,0.21
