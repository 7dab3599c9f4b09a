upper,lower
100,101
101,102
102,103
103,104
104,105
104,106
105,107
107,108
106,108
108,109
109,110
110,111
111,112
200,201
201,202
201,204
202,203
203,205
204,205
205,108
300,301
301,302
302,303
303,304
304,305
303,301
