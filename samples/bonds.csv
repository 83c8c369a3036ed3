date,close
2019-04-30,11.00
2019-05-31,10.91
2019-06-30,11.05
2019-07-31,10.85
2019-08-31,10.75
2019-09-30,10.55
2019-10-31,10.71
2019-11-30,10.59
2019-12-31,10.61
2020-01-31,10.57
2020-02-29,10.49
2020-03-31,10.29
2020-04-30,10.44
2020-05-31,10.73
2020-06-30,10.71
2020-07-31,10.78
2020-08-31,10.92
2020-09-30,10.93
2020-10-31,10.79
2020-11-30,10.75
2020-12-31,10.90
2021-01-31,10.71
2021-02-28,10.67
2021-03-31,10.81
2021-04-30,10.98
2021-05-31,11.02
2021-06-30,11.18
2021-07-31,11.21
2021-08-31,11.06
2021-09-30,10.86
2021-10-31,10.80
2021-11-30,10.96
2021-12-31,10.92
2022-01-31,10.76
2022-02-28,10.64
2022-03-31,10.47
2022-04-30,10.40
2022-05-31,10.26
2022-06-30,10.25
2022-07-31,10.00
2022-08-31,10.02
2022-09-30,9.97
2022-10-31,9.79
2022-11-30,9.85
2022-12-31,9.83
2023-01-31,9.58
2023-02-28,9.48
2023-03-31,9.55
2023-04-30,9.52
2023-05-31,9.59
2023-06-30,9.72
2023-07-31,9.83
2023-08-31,9.92
2023-09-30,10.13
2023-10-31,10.24
2023-11-30,10.33
2023-12-31,10.06
