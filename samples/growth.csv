date,close,split
2019-01-31,83.38,
2019-02-28,87.54,
2019-03-31,90.35,
2019-04-30,92.46,
2019-05-31,91.54,
2019-06-30,92.71,
2019-07-31,98.53,
2019-08-31,103.00,
2019-09-30,108.50,
2019-10-31,112.07,
2019-11-30,117.03,
2019-12-31,119.95,
2020-01-31,116.45,
2020-02-29,103.79,
2020-03-31,87.73,
2020-04-30,102.77,
2020-05-31,109.60,
2020-06-30,103.59,
2020-07-31,101.97,
2020-08-31,103.90,
2020-09-30,106.26,
2020-10-31,108.81,
2020-11-30,116.89,
2020-12-31,110.18,
2021-01-31,110.97,
2021-02-28,115.15,
2021-03-31,115.28,
2021-04-30,125.33,
2021-05-31,129.12,
2021-06-30,46.31,3:1
2021-07-31,46.33,
2021-08-31,45.39,
2021-09-30,47.83,
2021-10-31,48.84,
2021-11-30,50.34,
2021-12-31,51.61,
2022-01-31,47.51,
2022-02-28,45.31,
2022-03-31,44.20,
2022-04-30,39.13,
2022-05-31,39.92,
2022-06-30,35.39,
2022-07-31,36.55,
2022-08-31,35.86,
2022-09-30,37.18,
2022-10-31,40.78,
2022-11-30,37.05,
2022-12-31,37.01,
2023-01-31,37.27,
2023-02-28,37.27,
2023-03-31,39.45,
2023-04-30,37.95,
2023-05-31,37.37,
2023-06-30,38.12,
2023-07-31,40.29,
2023-08-31,41.24,
2023-09-30,44.36,
2023-10-31,46.82,
2023-11-30,47.73,
2023-12-31,46.45,
