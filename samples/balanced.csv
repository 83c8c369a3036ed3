date,close
2019-01-31,31.28
2019-02-28,31.81
2019-03-31,31.94
2019-04-30,32.35
2019-05-31,32.36
2019-06-30,32.47
2019-07-31,33.81
2019-08-31,34.07
2019-09-30,35.07
2019-10-31,35.43
2019-11-30,35.96
2019-12-31,36.51
2020-01-31,35.94
2020-02-29,34.39
2020-03-31,31.43
2020-04-30,33.25
2020-05-31,34.40
2020-06-30,33.59
2020-07-31,33.21
2020-08-31,32.95
2020-09-30,33.62
2020-10-31,34.03
2020-11-30,34.87
2020-12-31,34.63
2021-01-31,35.07
2021-02-28,35.33
2021-03-31,35.43
2021-04-30,36.97
2021-05-31,37.38
2021-06-30,38.71
2021-07-31,38.90
2021-08-31,38.74
2021-09-30,38.40
2021-10-31,38.98
2021-11-30,39.65
2021-12-31,39.98
2022-01-31,38.91
2022-02-28,38.35
2022-03-31,39.19
2022-04-30,37.34
2022-05-31,37.64
2022-06-30,36.65
2022-07-31,37.51
2022-08-31,36.94
2022-09-30,37.10
2022-10-31,38.36
2022-11-30,37.54
2022-12-31,37.70
2023-01-31,38.27
2023-02-28,38.05
2023-03-31,38.12
2023-04-30,38.31
2023-05-31,37.36
2023-06-30,38.31
2023-07-31,39.08
2023-08-31,39.82
2023-09-30,41.00
2023-10-31,41.76
2023-11-30,42.20
2023-12-31,42.06
