date,close
2019-01-31,2715.13
2019-02-28,2782.42
2019-03-31,2800.09
2019-04-30,2811.63
2019-05-31,2780.00
2019-06-30,2798.54
2019-07-31,2909.91
2019-08-31,2975.69
2019-09-30,3088.53
2019-10-31,3144.81
2019-11-30,3213.59
2019-12-31,3267.04
2020-01-31,3170.16
2020-02-29,2916.55
2020-03-31,2537.40
2020-04-30,2816.51
2020-05-31,2957.34
2020-06-30,2863.90
2020-07-31,2834.57
2020-08-31,2835.41
2020-09-30,2891.08
2020-10-31,2922.46
2020-11-30,2995.59
2020-12-31,2983.44
2021-01-31,3042.27
2021-02-28,3108.75
2021-03-31,3094.67
2021-04-30,3264.69
2021-05-31,3349.29
2021-06-30,3489.71
2021-07-31,3477.47
2021-08-31,3454.91
2021-09-30,3466.65
2021-10-31,3499.03
2021-11-30,3596.31
2021-12-31,3661.80
2022-01-31,3478.71
2022-02-28,3374.35
2022-03-31,3441.84
2022-04-30,3200.91
2022-05-31,3200.91
2022-06-30,3008.85
2022-07-31,3077.04
2022-08-31,2999.37
2022-09-30,3038.99
2022-10-31,3174.70
2022-11-30,3052.92
2022-12-31,3065.01
2023-01-31,3093.66
2023-02-28,3067.58
2023-03-31,3142.53
2023-04-30,3175.35
2023-05-31,3097.18
2023-06-30,3198.45
2023-07-31,3290.35
2023-08-31,3407.64
2023-09-30,3571.26
2023-10-31,3646.46
2023-11-30,3701.09
2023-12-31,3625.29
