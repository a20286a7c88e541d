storm,year,day,latitude,longitude,wind_kmh,radius_km
T01,3,278,23.91,-81.80,147,53
T01,3,278,24.36,-81.79,147,53
T01,3,278,24.81,-81.79,147,53
T01,3,278,25.26,-81.78,130,53
T01,3,278,25.71,-81.77,112,53
T02,5,182,23.95,-81.69,138,32
T02,5,182,24.38,-81.56,138,32
T02,5,182,24.81,-81.42,138,32
T02,5,182,25.24,-81.28,122,32
T02,5,182,25.67,-81.15,105,32
T03,8,239,28.15,-94.88,125,38
T03,8,239,28.59,-94.79,125,38
T03,8,239,29.03,-94.70,125,38
T03,8,239,29.48,-94.61,110,38
T03,8,239,29.92,-94.52,95,38
T04,9,183,25.03,-82.57,223,55
T04,9,183,25.45,-82.41,223,55
T04,9,183,25.86,-82.25,223,55
T04,9,183,26.28,-82.08,196,55
T04,9,183,26.70,-81.92,169,55
T05,9,221,28.19,-93.83,182,42
T05,9,221,28.55,-94.10,182,42
T05,9,221,28.91,-94.36,182,42
T05,9,221,29.27,-94.63,160,42
T05,9,221,29.63,-94.90,138,42
T06,10,190,23.64,-80.76,151,31
T06,10,190,24.09,-80.79,151,31
T06,10,190,24.54,-80.82,151,31
T06,10,190,24.99,-80.85,133,31
T06,10,190,25.44,-80.88,114,31
T07,10,297,29.08,-92.92,171,28
T07,10,297,29.50,-92.75,171,28
T07,10,297,29.91,-92.58,171,28
T07,10,297,30.33,-92.41,150,28
T07,10,297,30.75,-92.24,130,28
T08,11,307,28.35,-94.67,173,27
T08,11,307,28.71,-94.94,173,27
T08,11,307,29.07,-95.20,173,27
T08,11,307,29.44,-95.47,152,27
T08,11,307,29.80,-95.74,131,27
T09,12,301,29.34,-86.99,146,36
T09,12,301,29.77,-86.89,146,36
T09,12,301,30.21,-86.80,146,36
T09,12,301,30.65,-86.70,129,36
T09,12,301,31.09,-86.61,111,36
T10,13,253,25.38,-78.44,156,40
T10,13,253,25.73,-78.73,156,40
T10,13,253,26.08,-79.02,156,40
T10,13,253,26.43,-79.30,138,40
T10,13,253,26.77,-79.59,119,40
T11,14,308,27.08,-82.70,140,51
T11,14,308,27.53,-82.66,140,51
T11,14,308,27.98,-82.61,140,51
T11,14,308,28.43,-82.56,124,51
T11,14,308,28.87,-82.51,107,51
T12,16,306,29.34,-88.52,147,47
T12,16,306,29.70,-88.79,147,47
T12,16,306,30.07,-89.06,147,47
T12,16,306,30.43,-89.32,130,47
T12,16,306,30.79,-89.59,112,47
T13,17,223,28.44,-95.24,130,52
T13,17,223,28.87,-95.36,130,52
T13,17,223,29.31,-95.47,130,52
T13,17,223,29.74,-95.59,114,52
T13,17,223,30.18,-95.71,99,52
T14,19,298,26.57,-83.08,138,42
T14,19,298,27.02,-83.04,138,42
T14,19,298,27.47,-83.00,138,42
T14,19,298,27.91,-82.96,121,42
T14,19,298,28.36,-82.92,105,42
T15,20,285,25.01,-82.25,196,31
T15,20,285,25.41,-82.44,196,31
T15,20,285,25.82,-82.63,196,31
T15,20,285,26.23,-82.83,172,31
T15,20,285,26.63,-83.02,149,31
T16,22,247,29.56,-87.91,161,36
T16,22,247,30.00,-87.80,161,36
T16,22,247,30.44,-87.69,161,36
T16,22,247,30.87,-87.58,142,36
T16,22,247,31.31,-87.47,123,36
T17,22,274,28.75,-94.84,136,44
T17,22,274,29.20,-94.87,136,44
T17,22,274,29.65,-94.89,136,44
T17,22,274,30.10,-94.92,119,44
T17,22,274,30.55,-94.94,103,44
T18,24,222,24.86,-80.62,280,36
T18,24,222,25.21,-80.90,280,36
T18,24,222,25.56,-81.19,280,36
T18,24,222,25.90,-81.47,246,36
T18,24,222,26.25,-81.76,213,36
T19,28,233,28.86,-92.19,136,44
T19,28,233,29.29,-92.06,136,44
T19,28,233,29.73,-91.94,136,44
T19,28,233,30.16,-91.81,120,44
T19,28,233,30.59,-91.68,104,44
T20,29,171,28.20,-94.26,129,46
T20,29,171,28.61,-94.45,129,46
T20,29,171,29.01,-94.65,129,46
T20,29,171,29.42,-94.85,114,46
T20,29,171,29.82,-95.04,98,46
T21,29,320,29.16,-92.91,158,30
T21,29,320,29.58,-93.08,158,30
T21,29,320,29.99,-93.25,158,30
T21,29,320,30.41,-93.42,139,30
T21,29,320,30.83,-93.59,120,30
T22,35,281,23.94,-81.60,290,37
T22,35,281,24.34,-81.80,290,37
T22,35,281,24.74,-82.00,290,37
T22,35,281,25.15,-82.20,255,37
T22,35,281,25.55,-82.39,220,37
T23,36,195,24.56,-78.66,134,29
T23,36,195,24.98,-78.82,134,29
T23,36,195,25.41,-78.97,134,29
T23,36,195,25.83,-79.13,118,29
T23,36,195,26.25,-79.29,102,29
T24,37,258,28.75,-92.99,133,51
T24,37,258,29.15,-93.19,133,51
T24,37,258,29.55,-93.39,133,51
T24,37,258,29.96,-93.59,117,51
T24,37,258,30.36,-93.79,101,51
T25,37,315,24.81,-80.59,132,25
T25,37,315,25.25,-80.65,132,25
T25,37,315,25.70,-80.72,132,25
T25,37,315,26.14,-80.79,116,25
T25,37,315,26.59,-80.85,100,25
T26,38,267,28.34,-92.80,228,51
T26,38,267,28.79,-92.81,228,51
T26,38,267,29.24,-92.81,228,51
T26,38,267,29.69,-92.81,200,51
T26,38,267,30.14,-92.82,173,51
T27,39,223,29.54,-86.32,197,35
T27,39,223,29.99,-86.36,197,35
T27,39,223,30.44,-86.40,197,35
T27,39,223,30.88,-86.44,173,35
T27,39,223,31.33,-86.48,150,35
T28,39,294,26.72,-83.61,192,53
T28,39,294,27.13,-83.41,192,53
T28,39,294,27.54,-83.22,192,53
T28,39,294,27.94,-83.02,169,53
T28,39,294,28.35,-82.83,146,53
T29,40,303,24.71,-81.26,213,53
T29,40,303,25.16,-81.30,213,53
T29,40,303,25.61,-81.35,213,53
T29,40,303,26.06,-81.40,187,53
T29,40,303,26.50,-81.45,162,53
T30,42,198,29.17,-89.63,154,30
T30,42,198,29.57,-89.41,154,30
T30,42,198,29.96,-89.19,154,30
T30,42,198,30.36,-88.98,136,30
T30,42,198,30.75,-88.76,117,30
T31,44,249,28.47,-95.56,173,28
T31,44,249,28.90,-95.40,173,28
T31,44,249,29.32,-95.25,173,28
T31,44,249,29.74,-95.10,152,28
T31,44,249,30.16,-94.94,132,28
T32,46,203,28.30,-93.80,202,28
T32,46,203,28.74,-93.87,202,28
T32,46,203,29.19,-93.94,202,28
T32,46,203,29.63,-94.01,177,28
T32,46,203,30.08,-94.08,153,28
T33,48,184,28.48,-93.79,160,42
T33,48,184,28.89,-93.97,160,42
T33,48,184,29.30,-94.16,160,42
T33,48,184,29.71,-94.34,141,42
T33,48,184,30.12,-94.52,122,42
T34,51,172,28.43,-96.55,172,41
T34,51,172,28.88,-96.55,172,41
T34,51,172,29.33,-96.56,172,41
T34,51,172,29.78,-96.57,152,41
T34,51,172,30.23,-96.58,131,41
T35,51,172,29.33,-87.21,158,55
T35,51,172,29.78,-87.26,158,55
T35,51,172,30.22,-87.32,158,55
T35,51,172,30.67,-87.38,139,55
T35,51,172,31.12,-87.44,120,55
T36,51,260,29.44,-87.53,140,42
T36,51,260,29.81,-87.79,140,42
T36,51,260,30.17,-88.05,140,42
T36,51,260,30.54,-88.32,123,42
T36,51,260,30.90,-88.58,106,42
T37,52,300,29.52,-87.20,154,27
T37,52,300,29.94,-87.03,154,27
T37,52,300,30.36,-86.87,154,27
T37,52,300,30.78,-86.70,136,27
T37,52,300,31.20,-86.54,117,27
T38,54,170,29.29,-86.40,132,49
T38,54,170,29.73,-86.33,132,49
T38,54,170,30.18,-86.26,132,49
T38,54,170,30.62,-86.19,116,49
T38,54,170,31.06,-86.12,100,49
T39,55,175,29.57,-89.49,140,29
T39,55,175,30.02,-89.46,140,29
T39,55,175,30.47,-89.43,140,29
T39,55,175,30.92,-89.39,123,29
T39,55,175,31.36,-89.36,106,29
T40,55,240,24.99,-78.19,158,46
T40,55,240,25.44,-78.18,158,46
T40,55,240,25.89,-78.16,158,46
T40,55,240,26.34,-78.14,139,46
T40,55,240,26.79,-78.13,120,46
T41,56,267,29.52,-85.68,146,31
T41,56,267,29.96,-85.73,146,31
T41,56,267,30.41,-85.78,146,31
T41,56,267,30.86,-85.83,128,31
T41,56,267,31.31,-85.87,111,31
T42,59,252,25.08,-81.07,165,39
T42,59,252,25.47,-80.85,165,39
T42,59,252,25.87,-80.64,165,39
T42,59,252,26.26,-80.42,146,39
T42,59,252,26.66,-80.21,126,39
T43,60,309,28.23,-94.30,287,28
T43,60,309,28.68,-94.23,287,28
T43,60,309,29.12,-94.16,287,28
T43,60,309,29.56,-94.09,252,28
T43,60,309,30.01,-94.01,218,28
T44,64,175,29.51,-86.74,127,49
T44,64,175,29.95,-86.66,127,49
T44,64,175,30.39,-86.57,127,49
T44,64,175,30.83,-86.48,112,49
T44,64,175,31.27,-86.39,97,49
T45,64,180,29.29,-88.59,246,51
T45,64,180,29.74,-88.59,246,51
T45,64,180,30.19,-88.58,246,51
T45,64,180,30.64,-88.58,217,51
T45,64,180,31.09,-88.58,187,51
T46,64,247,26.80,-82.15,159,35
T46,64,247,27.25,-82.20,159,35
T46,64,247,27.69,-82.25,159,35
T46,64,247,28.14,-82.29,140,35
T46,64,247,28.59,-82.34,121,35
T47,64,296,28.77,-91.36,238,33
T47,64,296,29.20,-91.22,238,33
T47,64,296,29.63,-91.09,238,33
T47,64,296,30.06,-90.96,209,33
T47,64,296,30.49,-90.82,181,33
T48,65,214,28.24,-96.24,222,27
T48,65,214,28.65,-96.06,222,27
T48,65,214,29.06,-95.88,222,27
T48,65,214,29.47,-95.69,195,27
T48,65,214,29.88,-95.51,169,27
T49,66,267,27.15,-83.57,165,54
T49,66,267,27.60,-83.52,165,54
T49,66,267,28.04,-83.47,165,54
T49,66,267,28.49,-83.42,145,54
T49,66,267,28.94,-83.37,126,54
T50,71,176,27.01,-82.66,264,30
T50,71,176,27.43,-82.81,264,30
T50,71,176,27.86,-82.96,264,30
T50,71,176,28.28,-83.12,232,30
T50,71,176,28.70,-83.27,201,30
T51,72,194,27.14,-82.76,143,49
T51,72,194,27.58,-82.70,143,49
T51,72,194,28.03,-82.63,143,49
T51,72,194,28.47,-82.57,126,49
T51,72,194,28.92,-82.51,109,49
T52,73,175,29.38,-85.86,146,25
T52,73,175,29.81,-85.72,146,25
T52,73,175,30.24,-85.59,146,25
T52,73,175,30.67,-85.45,129,25
T52,73,175,31.10,-85.32,111,25
T53,73,191,27.04,-82.68,290,41
T53,73,191,27.49,-82.72,290,41
T53,73,191,27.94,-82.76,290,41
T53,73,191,28.39,-82.81,255,41
T53,73,191,28.83,-82.85,220,41
T54,74,208,24.94,-78.98,178,46
T54,74,208,25.37,-79.10,178,46
T54,74,208,25.81,-79.23,178,46
T54,74,208,26.24,-79.35,156,46
T54,74,208,26.67,-79.48,135,46
T55,74,240,24.69,-80.02,143,31
T55,74,240,25.04,-80.30,143,31
T55,74,240,25.40,-80.58,143,31
T55,74,240,25.75,-80.85,126,31
T55,74,240,26.11,-81.13,109,31
T56,74,309,29.24,-84.94,176,37
T56,74,309,29.67,-85.09,176,37
T56,74,309,30.09,-85.24,176,37
T56,74,309,30.52,-85.39,154,37
T56,74,309,30.94,-85.54,133,37
T57,75,174,25.59,-82.41,174,53
T57,75,174,25.98,-82.19,174,53
T57,75,174,26.38,-81.97,174,53
T57,75,174,26.77,-81.75,153,53
T57,75,174,27.17,-81.54,132,53
T58,75,175,26.98,-82.43,149,41
T58,75,175,27.41,-82.56,149,41
T58,75,175,27.84,-82.69,149,41
T58,75,175,28.27,-82.81,131,41
T58,75,175,28.70,-82.94,113,41
T59,75,276,26.85,-83.92,135,33
T59,75,276,27.25,-83.72,135,33
T59,75,276,27.65,-83.51,135,33
T59,75,276,28.05,-83.31,119,33
T59,75,276,28.45,-83.11,103,33
T60,77,287,25.10,-80.19,290,35
T60,77,287,25.54,-80.14,290,35
T60,77,287,25.99,-80.08,290,35
T60,77,287,26.44,-80.03,255,35
T60,77,287,26.88,-79.97,220,35
T61,79,189,29.83,-86.37,135,35
T61,79,189,30.27,-86.26,135,35
T61,79,189,30.70,-86.14,135,35
T61,79,189,31.14,-86.03,119,35
T61,79,189,31.57,-85.92,103,35
T62,80,212,23.97,-80.73,139,49
T62,80,212,24.41,-80.85,139,49
T62,80,212,24.84,-80.97,139,49
T62,80,212,25.27,-81.10,123,49
T62,80,212,25.71,-81.22,106,49
T63,83,307,28.76,-94.31,169,37
T63,83,307,29.19,-94.16,169,37
T63,83,307,29.61,-94.00,169,37
T63,83,307,30.03,-93.85,149,37
T63,83,307,30.46,-93.70,129,37
T64,86,179,28.39,-94.09,283,52
T64,86,179,28.80,-93.91,283,52
T64,86,179,29.21,-93.73,283,52
T64,86,179,29.62,-93.54,249,52
T64,86,179,30.04,-93.36,215,52
T65,86,248,29.26,-89.59,150,35
T65,86,248,29.64,-89.83,150,35
T65,86,248,30.03,-90.06,150,35
T65,86,248,30.41,-90.30,132,35
T65,86,248,30.79,-90.53,114,35
T66,88,206,25.12,-78.83,127,51
T66,88,206,25.55,-78.95,127,51
T66,88,206,25.99,-79.06,127,51
T66,88,206,26.42,-79.18,112,51
T66,88,206,26.86,-79.30,97,51
T67,88,274,23.82,-83.07,162,41
T67,88,274,24.24,-82.91,162,41
T67,88,274,24.66,-82.76,162,41
T67,88,274,25.09,-82.60,143,41
T67,88,274,25.51,-82.44,123,41
T68,90,176,28.66,-95.26,182,47
T68,90,176,29.04,-95.50,182,47
T68,90,176,29.42,-95.74,182,47
T68,90,176,29.80,-95.98,161,47
T68,90,176,30.18,-96.22,139,47
T69,94,274,29.48,-86.15,285,37
T69,94,274,29.91,-86.27,285,37
T69,94,274,30.35,-86.38,285,37
T69,94,274,30.79,-86.49,251,37
T69,94,274,31.22,-86.61,217,37
T70,98,302,24.66,-80.29,182,40
T70,98,302,25.10,-80.40,182,40
T70,98,302,25.54,-80.50,182,40
T70,98,302,25.97,-80.61,160,40
T70,98,302,26.41,-80.72,138,40
