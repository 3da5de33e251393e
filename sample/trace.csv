start_ms,end_ms,component,app,task
0,4000,screen,Watch face,raise to wake
3349,4434,radio,Mail,poll
4234,4510,cpu,Mail,poll
10000,20000,heart sensor,Health,resting pulse
18153,18246,radio,Chat,keep alive
20000,20234,cpu,Health,resting pulse
27000,30000,gps,Weather,locate
30000,32441,radio,Weather,forecast
30040,32421,radio,Watch face,weather widget
52331,56139,screen,Watch face,raise to wake
63297,64781,radio,Mail,poll
64581,64994,cpu,Mail,poll
94000,102000,screen,Workout,controls
100000,430000,gps,Workout,track route
100000,430000,heart sensor,Workout,pulse
103253,103369,radio,Chat,keep alive
114000,123000,screen,Music,pick a playlist
120109,128185,radio,Music,fetch audio
120509,125597,cpu,Music,decode
121997,124353,radio,Analytics,upload events
123096,124377,radio,Mail,poll
124177,124451,cpu,Mail,poll
130000,140000,heart sensor,Health,resting pulse
130048,130823,cpu,Workout,track route
131404,136237,screen,Watch face,raise to wake
140000,140260,cpu,Health,resting pulse
160009,160859,cpu,Workout,track route
160035,168527,radio,Music,fetch audio
160435,165527,cpu,Music,decode
162163,164532,radio,Analytics,upload events
183280,184909,radio,Mail,poll
184709,184975,cpu,Mail,poll
188175,188281,radio,Chat,keep alive
190026,190646,cpu,Workout,track route
200030,209188,radio,Music,fetch audio
200430,205556,cpu,Music,decode
202970,204927,radio,Analytics,upload events
212500,213200,radio,Chat,receive
213200,221200,screen,Chat,notify
214049,217697,screen,Watch face,raise to wake
220042,220681,cpu,Workout,track route
240298,248424,radio,Music,fetch audio
240698,246288,cpu,Music,decode
242497,244809,radio,Analytics,upload events
243288,244249,radio,Mail,poll
244049,244457,cpu,Mail,poll
244500,247868,radio,Mail,fetch message
247500,252500,screen,Mail,notify
250000,260000,heart sensor,Health,resting pulse
250048,250933,cpu,Workout,track route
260000,260289,cpu,Health,resting pulse
273229,273307,radio,Chat,keep alive
280025,288477,radio,Music,fetch audio
280036,280796,cpu,Workout,track route
280425,285472,cpu,Music,decode
282165,285423,radio,Analytics,upload events
303105,304513,radio,Mail,poll
304313,304737,cpu,Mail,poll
305840,310437,screen,Watch face,raise to wake
310021,310800,cpu,Workout,track route
320068,328661,radio,Music,fetch audio
320468,325897,cpu,Music,decode
321363,323970,radio,Analytics,upload events
327000,330000,gps,Weather,locate
330000,332694,radio,Weather,forecast
330040,332674,radio,Watch face,weather widget
340038,340892,cpu,Workout,track route
358311,358375,radio,Chat,keep alive
360060,369229,radio,Music,fetch audio
360460,365775,cpu,Music,decode
362207,365378,radio,Analytics,upload events
363272,364609,radio,Mail,poll
364409,364857,cpu,Mail,poll
370000,380000,heart sensor,Health,resting pulse
370037,370870,cpu,Workout,track route
380000,380285,cpu,Health,resting pulse
398096,402344,screen,Watch face,raise to wake
400004,400651,cpu,Workout,track route
423160,424536,radio,Mail,poll
424336,424735,cpu,Mail,poll
426000,438000,screen,Workout,controls
431000,437500,radio,Workout,upload run
443060,443152,radio,Chat,keep alive
471596,475214,screen,Watch face,raise to wake
483472,484836,radio,Mail,poll
484200,487699,radio,Mail,fetch message
484636,484978,cpu,Mail,poll
487200,492200,screen,Mail,notify
490000,500000,heart sensor,Health,resting pulse
500000,500208,cpu,Health,resting pulse
528214,528284,radio,Chat,keep alive
543153,544307,radio,Mail,poll
544107,544560,cpu,Mail,poll
566931,571470,screen,Watch face,raise to wake
