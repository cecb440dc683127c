== plain, limit 510 ==
Largest jump in one ink  old  at               new  at
white to pure black        1  -                  1  -
white to mixed black      10  171,171,171,0      2  171,171,171,0
white to all four          7  128,128,128,128    3  129,129,129,129
pure black to all four    16  86,86,86,255       1  -
red to all four           16  1,255,255,1        2  61,255,255,61
green to all four         16  255,1,255,1        2  255,61,255,61
blue to all four          16  255,255,1,1        2  255,255,61,61

Colors sampled: 104,976
Over the limit: 50,541
Printed differently: 50,541
Largest difference in one ink: 196, at 255,255,255,105 (old 144,144,144,59, new 85,85,85,255)

Ink       unlimited         old         new  saved vs unlimited         saved vs old
colored  40,153,320  34,651,473  32,562,249   7,591,071 (18.9%)     2,089,224 (6.0%)
black    13,384,440  11,550,491  14,368,765    -984,325 (-7.4%)  -2,818,274 (-24.4%)
all      53,537,760  46,201,964  46,931,014   6,606,746 (12.3%)     -729,050 (-1.6%)

== matte, limit 612 ==
Largest jump in one ink  old  at               new  at
white to pure black        1  -                  1  -
white to mixed black       9  214,214,214,0      2  205,205,205,0
white to all four          7  160,160,160,160    3  154,154,154,154
pure black to all four    12  129,129,129,255    1  -
red to all four           12  65,255,255,65      2  61,255,255,61
green to all four         12  255,65,255,65      2  255,61,255,61
blue to all four          12  255,255,65,65      2  255,255,61,61

Colors sampled: 104,976
Over the limit: 28,605
Printed differently: 28,605
Largest difference in one ink: 173, at 255,255,255,120 (old 174,174,174,82, new 119,119,119,255)

Ink       unlimited         old         new  saved vs unlimited         saved vs old
colored  40,153,320  37,867,209  37,010,529    3,142,791 (7.8%)       856,680 (2.3%)
black    13,384,440  12,622,403  13,963,425    -578,985 (-4.3%)  -1,341,022 (-10.6%)
all      53,537,760  50,489,612  50,973,954    2,563,806 (4.8%)     -484,342 (-1.0%)

== glossy, limit 765 ==
Largest jump in one ink  old  at               new  at
white to pure black        1  -                  1  -
white to mixed black       1  -                  1  -
white to all four          8  192,192,192,192    3  192,192,192,192
pure black to all four    11  171,171,171,255    1  -
red to all four           10  129,255,255,129    2  128,255,255,128
green to all four         10  255,129,255,129    2  255,128,255,128
blue to all four          10  255,255,129,129    2  255,255,128,128

Colors sampled: 104,976
Over the limit: 4,845
Printed differently: 4,845
Largest difference in one ink: 117, at 255,255,255,165 (old 203,203,203,131, new 172,172,172,248)

Ink       unlimited         old         new  saved vs unlimited      saved vs old
colored  40,153,320  39,863,076  39,758,610      394,710 (1.0%)    104,466 (0.3%)
black    13,384,440  13,287,692  13,472,331     -87,891 (-0.7%)  -184,639 (-1.4%)
all      53,537,760  53,150,768  53,230,941      306,819 (0.6%)   -80,173 (-0.2%)
