position,a,b,c,d
24mm,2.158333333333333,57.91666666666667,-0.041666666666666664,-0.6547619047619049
28mm,1.95,47.5,-0.03571428571428571,-0.3571428571428572
35mm,1.7,35.0,-0.02857142857142857,0.0
42mm,1.5333333333333332,26.666666666666664,-0.023809523809523808,0.23809523809523814
50mm,1.4,20.0,-0.02,0.4285714285714286
60mm,1.2833333333333334,14.166666666666668,-0.016666666666666666,0.5952380952380951
70mm,1.2,10.0,-0.014285714285714285,0.7142857142857143
